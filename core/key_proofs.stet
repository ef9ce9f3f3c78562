// Shows that a record gets its keys once each of its children has, and when it needs none.
part of keys

proof fn record_adds_keys(
  tree: Tree,
  children: [Tree],
  wanted: Tree,
  excluded: Tree,
  layout: Layout,
  scope: Scope,
) {
  require wanted is not :nothing, every slot, child in children { child == child_of(tree, slot) }
  require children_add_keys(children, layout.fields_in(scope).size, wanted, excluded, layout, scope)
  claim adds_keys(tree, wanted, excluded, layout, scope)

  prove every path: FieldPath {
    if is_plain_path(path.steps, layout, scope) and has_room(path.steps, scope) {
      contains(tree, path.steps, layout, scope)
        == is_due(path.steps, wanted, excluded, layout, scope)
    }
  } by {
    spec step = path.steps[0]
    spec rest = FieldPath { steps: path.steps[1..] }
    spec slot = layout.slots_before(scope, step.at)
    prove child_adds_keys(child_of(tree, slot), step.at, wanted, excluded, layout, scope)
    if step.field.record is not none { prove record_of(path.steps)[1..] == record_of(rest.steps) }
  }
}

proof fn whole_trees_need_no_keys(wanted: Tree, excluded: Tree, layout: Layout, scope: Scope) {
  require wanted is not :mixed(_)
  claim adds_keys(wanted, wanted, excluded, layout, scope)

  prove every path: FieldPath {
    if has_room(path.steps, scope) and contains(wanted, record_of(path.steps), layout, scope) {
      contains(wanted, path.steps, layout, scope)
    }
  } by {
    paths.whole_tree(wanted, record_of(path.steps), layout, scope)
  }
}

proof fn key_is_declared(path: [Step], layout: Layout, scope: Scope) {
  require paths.is_path(path, layout, scope), ends_in_key(path)
  claim layout.has_keys

  if path.size > 1 { key_is_declared(path[1..], layout, below(scope, path[0])) }
}

pub proof fn no_path_ends_in_key(layout: Layout) {
  require not layout.has_keys
  claim every path: FieldPath {
    if is_plain_path(path.steps, layout, layout.root) { not ends_in_key(path.steps) }
  } by {
    if ends_in_key(path.steps) { key_is_declared(path.steps, layout, layout.root) }
  }
}
