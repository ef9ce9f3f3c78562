// Shows that no record which a text names is lost to the depth limit. None of this is compiled.
part of selection

// Whether there's an offset for each name on a path.
spec fn Picks.is_named(self, record: [Step]) -> Bool {
  step = record.first() else return true
  @fields.get(step.at) is some(inner) and inner.named_at is not none and inner.is_named(record[1..])
}

// Whether a record's defaults have room, or else `first_lost` will look at it.
spec fn Picks.watches(self, record: [Step], levels: Int) -> Bool {
  has_room_for_defaults(record, levels) or (record.size < levels and @is_named(record))
}

// The same, for each record that a term names outside of its presets and exclusions.
pub spec fn Selection.watches_names(self, term: Term, layout: Layout, scope: Scope) -> Bool {
  opaque

  scope.levels > 0 and every path: FieldPath {
    if paths.is_path(path.steps, layout, scope) and meaning.opens(term, path.steps) {
      @included.watches(path.steps, scope.levels)
    }
  }
}

// Whether a record that's watched has room for its defaults, or doesn't start from them.
spec fn Picks.keeps(self, record: [Step], levels: Int) -> Bool {
  if @watches(record, levels) {
    has_room_for_defaults(record, levels) or @includes_in(record)
  }
}

// The same, for each record at or under the fields before position `end`.
pub spec fn Picks.loses_nothing(self, end: Int, layout: Layout, scope: Scope) -> Bool {
  every path: FieldPath {
    if paths.is_path(path.steps, layout, scope) and path.steps.size > 0 and path.steps[0].at < end {
      @keeps(path.steps, scope.levels)
    }
  }
}

pub proof fn sum_watches(
  sum: Selection,
  a: Selection,
  b: Selection,
  left: Term,
  right: Term,
  layout: Layout,
  scope: Scope,
) {
  require is_merger(sum.included, a.included, b.included, scope.levels)
  require a.watches_names(left, layout, scope), b.watches_names(right, layout, scope)
  claim sum.watches_names(:both(left, right), layout, scope)

  prove every path: FieldPath {
    if a.included.watches(path.steps, scope.levels)
        or b.included.watches(path.steps, scope.levels) {
      sum.included.watches(path.steps, scope.levels)
    }
  } by {
    if path.steps.size < scope.levels {
      merger_on(path.steps, sum.included, a.included, b.included, scope.levels)
    }
  }
}

pub proof fn nothing_to_watch(selection: Selection, term: Term, layout: Layout, scope: Scope) {
  require scope.levels > 0, term is :star | :stars | :minus(_)
  claim selection.watches_names(term, layout, scope)
}

pub proof fn field_watches(outer: Selection, at: Size, layout: Layout, scope: Scope) {
  require at < layout.fields_in(scope).size

  spec field = layout.fields_in(scope)[at]

  claim if field.default_depth <= scope.levels {
    outer.watches_names(:field(field.name), layout, scope)
  }

  layout.names_are_unique(scope, at)
}

pub proof fn inside_watches(
  outer: Selection,
  at: Size,
  offset: Size,
  inner: Selection,
  term: Term,
  layout: Layout,
  scope: Scope,
) {
  require at < layout.fields_in(scope).size, outer.is_under(at, offset, inner)

  spec field = layout.fields_in(scope)[at]

  require scope.inside(field) is some(inside) and inner.watches_names(term, layout, inside)

  claim outer.watches_names(:inside(field.name, term), layout, scope)

  layout.names_are_unique(scope, at)
}
