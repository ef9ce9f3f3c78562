// Says which fields a Selection stands for, one path at a time. None of this is compiled.
part of selection

// Whether a selection's mask has the plain field at this path, if the depth limit allows the path.
pub spec fn Selection.gives(self, path: [Step], layout: Layout) -> Bool {
  @selects(path)
    or (ends_in_key(path) and @selects_in(record_of(path), layout) and not @excluded.covers(path))
}

spec fn Selection.selects_in(self, record: [Step], layout: Layout) -> Bool {
  any inner: FieldPath {
    is_plain_path(inner.steps, layout, layout.root)
      and record.is_prefix_of(inner.steps)
      and inner.steps.size <= layout.root.levels
      and @selects(inner.steps)
  }
}

// The same as `gives`, before keys are added.
pub spec fn Selection.selects(self, path: [Step]) -> Bool {
  (@included.asks_for(path) or @included.falls_back_on(path)) and not @excluded.covers(path)
}

// Whether the picks name the field, or anything around it.
pub spec fn Picks.covers(self, path: [Step]) -> Bool {
  step = path.first() else return true
  @extent is not :unnamed or (@fields.get(step.at) is some(inner) and inner.covers(path[1..]))
}

// Whether the picks name the field, or something around it that stands for it.
pub spec fn Picks.asks_for(self, path: [Step]) -> Bool {
  step = path.first() else return true
  @extent is :everything
    or (@extent is :each_field and are_defaults(path[1..]))
    or (@extent is :defaults and are_defaults(path))
    or (@fields.get(step.at) is some(inner) and inner.asks_for(path[1..]))
}

// Whether the field is among the defaults of a record in which nothing was chosen.
pub spec fn Picks.falls_back_on(self, path: [Step]) -> Bool {
  step = path.first() else return false
  (@is_empty() and are_defaults(path))
    or (@fields.get(step.at) is some(inner) and inner.falls_back_on(path[1..]))
}

// How picks are being turned into a tree. An inclusion may inherit its record's defaults.
spec type Side = inclusion(Bool) | exclusion

spec fn Picks.has(self, path: [Step], side: Side) -> Bool {
  :inclusion(has_defaults) = side else return @covers(path)
  @asks_for(path) or @falls_back_on(path) or (has_defaults and are_defaults(path))
}

spec fn stands_for(tree: Tree, picks: Picks, side: Side, layout: Layout, scope: Scope) -> Bool {
  every path: FieldPath {
    if is_plain_path(path.steps, layout, scope) and has_room(path.steps, scope) {
      contains(tree, path.steps, layout, scope) == picks.has(path.steps, side)
    }
  }
}

// The same, for the child of the field at one position.
spec fn child_stands_for(
  child: Tree,
  at: Int,
  picks: Picks,
  side: Side,
  layout: Layout,
  scope: Scope,
) -> Bool {
  opaque

  every path: FieldPath {
    if is_plain_path(path.steps, layout, scope)
        and has_room(path.steps, scope)
        and path.steps[0].at == at {
      contains(child, path.steps[1..], layout, below(scope, path.steps[0]))
        == picks.has(path.steps, side)
    }
  }
}

// The same, for the children of all the fields before position `end`.
spec fn children_stand_for(
  children: [Tree],
  end: Int,
  picks: Picks,
  side: Side,
  layout: Layout,
  scope: Scope,
) -> Bool {
  every at, field in layout.fields_in(scope) {
    if at < end and scope.has_room_for(field) {
      layout.slots_before(scope, at) < children.size
        and child_stands_for(
          children[layout.slots_before(scope, at)],
          at,
          picks,
          side,
          layout,
          scope,
        )
    }
  }
}

proof fn whole_trees(layout: Layout, scope: Scope) {
  claim every path: FieldPath {
    contains(:everything, path.steps, layout, scope) == has_room(path.steps, scope)
      and not contains(:nothing, path.steps, layout, scope)
  } by {
    whole_tree(:nothing, path.steps, layout, scope)
  }
}

proof fn whole_default_path(path: [Step], layout: Layout, scope: Scope) {
  require layout.has(scope),
    layout.record(scope).has_whole_defaults,
    paths.is_path(path, layout, scope)
  claim are_defaults(path)

  if path.size > 1 { whole_default_path(path[1..], layout, below(scope, path[0])) }
}

proof fn whole_defaults(layout: Layout, scope: Scope) {
  require layout.has(scope), layout.record(scope).has_whole_defaults
  claim every path: FieldPath {
    if is_plain_path(path.steps, layout, scope) { are_defaults(path.steps) }
  } by {
    whole_default_path(path.steps, layout, scope)
  }
}

// Whether a field is part of what its record's extent stands for.
spec fn is_in_extent(picks: Picks, has_defaults: Bool, field: LinkedField) -> Bool {
  picks.extent is :each_field
    or (field.is_default and (picks.extent is :defaults or picks.fields.is_empty() or has_defaults))
}

proof fn included_child(
  child: Tree,
  at: Size,
  picks: Picks,
  has_defaults: Bool,
  layout: Layout,
  scope: Scope,
) {
  require at < layout.fields_in(scope).size, picks.extent is not :everything

  spec field = layout.fields_in(scope)[at]
  spec is_covered = is_in_extent(picks, has_defaults, field)

  require if not is_covered and not picks.fields.has(at) {
    child is :nothing
  } else if scope.inside(field) is some(inside) {
    stands_for(child, picks.fields.get(at) else no_picks, :inclusion(is_covered), layout, inside)
  } else {
    child is :everything
  }

  claim child_stands_for(child, at, picks, :inclusion(has_defaults), layout, scope)

  prove every path: FieldPath {
    if is_plain_path(path.steps, layout, scope)
        and has_room(path.steps, scope)
        and path.steps[0].at == at {
      contains(child, path.steps[1..], layout, below(scope, path.steps[0]))
        == picks.has(path.steps, :inclusion(has_defaults))
    }
  } by {
    spec rest = FieldPath { steps: path.steps[1..] }
    spec inside = below(scope, path.steps[0])
    whole_tree(:nothing, rest.steps, layout, inside)
  }
}

proof fn excluded_child(child: Tree, at: Size, picks: Picks, layout: Layout, scope: Scope) {
  require at < layout.fields_in(scope).size, picks.extent is :unnamed

  spec field = layout.fields_in(scope)[at]

  require if picks.fields.get(at) is some(inner) {
    if scope.inside(field) is some(inside) {
      stands_for(child, inner, :exclusion, layout, inside)
    } else {
      child is :everything
    }
  } else {
    child is :nothing
  }

  claim child_stands_for(child, at, picks, :exclusion, layout, scope)

  prove every path: FieldPath {
    if is_plain_path(path.steps, layout, scope)
        and has_room(path.steps, scope)
        and path.steps[0].at == at {
      contains(child, path.steps[1..], layout, below(scope, path.steps[0]))
        == picks.has(path.steps, :exclusion)
    }
  } by {
    spec rest = FieldPath { steps: path.steps[1..] }
    spec inside = below(scope, path.steps[0])
    whole_tree(:nothing, rest.steps, layout, inside)
  }
}

proof fn record_of_children(
  children: [Tree],
  picks: Picks,
  side: Side,
  layout: Layout,
  scope: Scope,
) {
  require children_stand_for(children, layout.fields_in(scope).size, picks, side, layout, scope)
  claim every tree: Tree {
    if every slot, child in children { child == child_of(tree, slot) } {
      stands_for(tree, picks, side, layout, scope)
    }
  }
}

proof fn keys_are_given(
  keyed: Tree,
  selected: Tree,
  excluded: Tree,
  selection: Selection,
  layout: Layout,
) {
  spec root = layout.root

  require fits(keyed, shape_of(layout, root)), fits(selected, shape_of(layout, root))
  require keys.adds_keys(keyed, selected, excluded, layout, root)
  require stands_for(excluded, selection.excluded, :exclusion, layout, root)
  require every path: FieldPath {
    if is_plain_path(path.steps, layout, root) {
      contains(selected, path.steps, layout, root)
        == (path.steps.size <= root.levels and selection.selects(path.steps))
    }
  }

  claim every path: FieldPath {
    if is_plain_path(path.steps, layout, root) {
      contains(keyed, path.steps, layout, root)
        == (path.steps.size <= root.levels and selection.gives(path.steps, layout))
    }
  } by {
    spec record = record_of(path.steps)
    paths.room_goes_by_length(path.steps, layout, root)
    paths.path_follows_route(keyed, path.steps, layout, root)
    start_of_path(path.steps, path.steps.size - 1, layout, root)
    paths.records_go_by_fields(selected, record, layout)
    prove contains(selected, record, layout, root) == selection.selects_in(record, layout)
  }
}
