// Shows that resolving a Selection gives a tree of just the fields that it stands for.
part of selection

// Whether a field is part of what its record's extent stands for.
spec fn is_in_extent(picks: Picks, has_defaults: Bool, field: LinkedField) -> Bool {
  picks.extent is :each_field
    or (field.is_default and (picks.extent is :defaults or picks.fields.is_empty() or has_defaults))
}

proof fn included_child(
  child: Tree,
  at: Size,
  picks: Picks,
  has_defaults: Bool,
  layout: Layout,
  scope: Scope,
) {
  require at < layout.fields_in(scope).size, picks.extent is not :everything

  spec field = layout.fields_in(scope)[at]
  spec is_covered = is_in_extent(picks, has_defaults, field)

  require if not is_covered and not picks.fields.has(at) {
    child is :nothing
  } else if scope.inside(field) is some(inside) {
    stands_for(child, picks.fields.get(at) else no_picks, :inclusion(is_covered), layout, inside)
  } else {
    child is :everything
  }

  claim child_stands_for(child, at, picks, :inclusion(has_defaults), layout, scope)

  prove every path: FieldPath {
    if is_plain_path(path.steps, layout, scope)
        and has_room(path.steps, scope)
        and path.steps[0].at == at {
      contains(child, path.steps[1..], layout, below(scope, path.steps[0]))
        == picks.has(path.steps, :inclusion(has_defaults))
    }
  } by {
    spec rest = FieldPath { steps: path.steps[1..] }
    spec inside = below(scope, path.steps[0])
    whole_tree(:nothing, rest.steps, layout, inside)
  }
}

proof fn excluded_child(child: Tree, at: Size, picks: Picks, layout: Layout, scope: Scope) {
  require at < layout.fields_in(scope).size, picks.extent is :unnamed

  spec field = layout.fields_in(scope)[at]

  require if picks.fields.get(at) is some(inner) {
    if scope.inside(field) is some(inside) {
      stands_for(child, inner, :exclusion, layout, inside)
    } else {
      child is :everything
    }
  } else {
    child is :nothing
  }

  claim child_stands_for(child, at, picks, :exclusion, layout, scope)

  prove every path: FieldPath {
    if is_plain_path(path.steps, layout, scope)
        and has_room(path.steps, scope)
        and path.steps[0].at == at {
      contains(child, path.steps[1..], layout, below(scope, path.steps[0]))
        == picks.has(path.steps, :exclusion)
    }
  } by {
    spec rest = FieldPath { steps: path.steps[1..] }
    spec inside = below(scope, path.steps[0])
    whole_tree(:nothing, rest.steps, layout, inside)
  }
}

proof fn record_of_children(
  children: [Tree],
  picks: Picks,
  side: Side,
  layout: Layout,
  scope: Scope,
) {
  require children_stand_for(children, layout.fields_in(scope).size, picks, side, layout, scope)
  claim every tree: Tree {
    if every slot, child in children { child == child_of(tree, slot) } {
      stands_for(tree, picks, side, layout, scope)
    }
  }
}

proof fn keys_are_given(
  keyed: Tree,
  selected: Tree,
  excluded: Tree,
  selection: Selection,
  layout: Layout,
) {
  spec root = layout.root

  require fits(keyed, shape_of(layout, root)), fits(selected, shape_of(layout, root))
  require keys.adds_keys(keyed, selected, excluded, layout, root)
  require stands_for(excluded, selection.excluded, :exclusion, layout, root)
  require every path: FieldPath {
    if is_plain_path(path.steps, layout, root) {
      contains(selected, path.steps, layout, root)
        == (path.steps.size <= root.levels and selection.selects(path.steps))
    }
  }

  claim every path: FieldPath {
    if is_plain_path(path.steps, layout, root) {
      contains(keyed, path.steps, layout, root)
        == (path.steps.size <= root.levels and selection.gives(path.steps, layout))
    }
  } by {
    spec record = record_of(path.steps)
    paths.room_goes_by_length(path.steps, layout, root)
    paths.path_follows_route(keyed, path.steps, layout, root)
    paths.start_of_path(path.steps, path.steps.size - 1, layout, root)
    paths.records_go_by_fields(selected, record, layout)
    prove contains(selected, record, layout, root) == selection.selects_in(record, layout)
  }
}
