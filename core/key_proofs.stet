// Says what adding keys does to a tree, one path at a time. None of this is compiled.
part of keys

// Whether `tree` is `wanted` with the keys of its records, apart from those in `excluded`.
pub spec fn adds_keys(
  tree: Tree,
  wanted: Tree,
  excluded: Tree,
  layout: Layout,
  scope: Scope,
) -> Bool {
  every path: FieldPath {
    if is_plain_path(path.steps, layout, scope) and has_room(path.steps, scope) {
      contains(tree, path.steps, layout, scope)
        == is_due(path.steps, wanted, excluded, layout, scope)
    }
  }
}

pub spec fn is_due(
  path: [Step],
  wanted: Tree,
  excluded: Tree,
  layout: Layout,
  scope: Scope,
) -> Bool {
  contains(wanted, path, layout, scope)
    or (ends_in_key(path)
      and contains(wanted, record_of(path), layout, scope)
      and not contains(excluded, path, layout, scope))
}

// The same as `adds_keys`, for the child of the field at one position.
spec fn child_adds_keys(
  child: Tree,
  at: Int,
  wanted: Tree,
  excluded: Tree,
  layout: Layout,
  scope: Scope,
) -> Bool {
  field = layout.fields_in(scope).get(at) else return false
  slot = layout.slots_before(scope, at)
  if scope.inside(field) is some(inside) {
    return adds_keys(child, child_of(wanted, slot), child_of(excluded, slot), layout, inside)
  }

  (child is not :nothing)
    == (child_of(wanted, slot) is not :nothing
      or (field.is_key and child_of(excluded, slot) is :nothing))
}

// The same, for the children of all the fields before position `end`.
spec fn children_add_keys(
  children: [Tree],
  end: Int,
  wanted: Tree,
  excluded: Tree,
  layout: Layout,
  scope: Scope,
) -> Bool {
  every at, field in layout.fields_in(scope) {
    if at < end and scope.has_room_for(field) {
      slot = layout.slots_before(scope, at)
      slot < children.size and child_adds_keys(children[slot], at, wanted, excluded, layout, scope)
    }
  }
}

proof fn record_adds_keys(
  tree: Tree,
  children: [Tree],
  wanted: Tree,
  excluded: Tree,
  layout: Layout,
  scope: Scope,
) {
  require wanted is not :nothing, every slot, child in children { child == child_of(tree, slot) }
  require children_add_keys(children, layout.fields_in(scope).size, wanted, excluded, layout, scope)
  claim adds_keys(tree, wanted, excluded, layout, scope)

  prove every path: FieldPath {
    if is_plain_path(path.steps, layout, scope) and has_room(path.steps, scope) {
      contains(tree, path.steps, layout, scope)
        == is_due(path.steps, wanted, excluded, layout, scope)
    }
  } by {
    spec step = path.steps[0]
    spec rest = FieldPath { steps: path.steps[1..] }
    spec slot = layout.slots_before(scope, step.at)
    prove child_adds_keys(child_of(tree, slot), step.at, wanted, excluded, layout, scope)
    if step.field.record is not none { prove record_of(path.steps)[1..] == record_of(rest.steps) }
  }
}

proof fn whole_trees_need_no_keys(wanted: Tree, excluded: Tree, layout: Layout, scope: Scope) {
  require wanted is not :mixed(_)
  claim adds_keys(wanted, wanted, excluded, layout, scope)

  prove every path: FieldPath {
    if has_room(path.steps, scope) and contains(wanted, record_of(path.steps), layout, scope) {
      contains(wanted, path.steps, layout, scope)
    }
  } by {
    paths.whole_tree(wanted, record_of(path.steps), layout, scope)
  }
}

proof fn key_is_declared(path: [Step], layout: Layout, scope: Scope) {
  require paths.is_path(path, layout, scope), ends_in_key(path)
  claim layout.has_keys

  if path.size > 1 { key_is_declared(path[1..], layout, below(scope, path[0])) }
}

pub proof fn no_path_ends_in_key(layout: Layout) {
  require not layout.has_keys
  claim every path: FieldPath {
    if is_plain_path(path.steps, layout, layout.root) { not ends_in_key(path.steps) }
  } by {
    if ends_in_key(path.steps) { key_is_declared(path.steps, layout, layout.root) }
  }
}
