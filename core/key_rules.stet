// Says what adding keys does to a tree, one path at a time. None of this is compiled.
part of keys

// Whether `tree` is `wanted` with the keys of its records, apart from those in `excluded`.
pub spec fn adds_keys(
  tree: Tree,
  wanted: Tree,
  excluded: Tree,
  layout: Layout,
  scope: Scope,
) -> Bool {
  every path: FieldPath {
    if is_plain_path(path.steps, layout, scope) and has_room(path.steps, scope) {
      contains(tree, path.steps, layout, scope)
        == is_due(path.steps, wanted, excluded, layout, scope)
    }
  }
}

pub spec fn is_due(
  path: [Step],
  wanted: Tree,
  excluded: Tree,
  layout: Layout,
  scope: Scope,
) -> Bool {
  contains(wanted, path, layout, scope)
    or (ends_in_key(path)
      and contains(wanted, record_of(path), layout, scope)
      and not contains(excluded, path, layout, scope))
}

// The same as `adds_keys`, for the child of the field at one position.
spec fn child_adds_keys(
  child: Tree,
  at: Int,
  wanted: Tree,
  excluded: Tree,
  layout: Layout,
  scope: Scope,
) -> Bool {
  field = layout.fields_in(scope).get(at) else return false
  slot = layout.slots_before(scope, at)
  if scope.inside(field) is some(inside) {
    return adds_keys(child, child_of(wanted, slot), child_of(excluded, slot), layout, inside)
  }

  (child is not :nothing)
    == (child_of(wanted, slot) is not :nothing
      or (field.is_key and child_of(excluded, slot) is :nothing))
}

// The same, for the children of all the fields before position `end`.
spec fn children_add_keys(
  children: [Tree],
  end: Int,
  wanted: Tree,
  excluded: Tree,
  layout: Layout,
  scope: Scope,
) -> Bool {
  every at, field in layout.fields_in(scope) {
    if at < end and scope.has_room_for(field) {
      slot = layout.slots_before(scope, at)
      slot < children.size and child_adds_keys(children[slot], at, wanted, excluded, layout, scope)
    }
  }
}
