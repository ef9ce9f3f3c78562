// Shows that no record which a text names is lost to the depth limit. None of this is compiled.
part of selection

pub proof fn sum_watches(
  sum: Selection,
  a: Selection,
  b: Selection,
  left: Term,
  right: Term,
  layout: Layout,
  scope: Scope,
) {
  require is_merger(sum.included, a.included, b.included, scope.levels)
  require a.watches_names(left, layout, scope), b.watches_names(right, layout, scope)
  claim sum.watches_names(:both(left, right), layout, scope)

  prove every path: FieldPath {
    if a.included.watches(path.steps, scope.levels)
        or b.included.watches(path.steps, scope.levels) {
      sum.included.watches(path.steps, scope.levels)
    }
  } by {
    if path.steps.size < scope.levels {
      merger_on(path.steps, sum.included, a.included, b.included, scope.levels)
    }
  }
}

pub proof fn nothing_to_watch(selection: Selection, term: Term, layout: Layout, scope: Scope) {
  require scope.levels > 0, term is :star | :stars | :minus(_)
  claim selection.watches_names(term, layout, scope)
}

pub proof fn field_watches(outer: Selection, at: Size, layout: Layout, scope: Scope) {
  require at < layout.fields_in(scope).size

  spec field = layout.fields_in(scope)[at]

  claim if field.default_depth <= scope.levels {
    outer.watches_names(:field(field.name), layout, scope)
  }

  layout.names_are_unique(scope, at)
}

pub proof fn inside_watches(
  outer: Selection,
  at: Size,
  offset: Size,
  inner: Selection,
  term: Term,
  layout: Layout,
  scope: Scope,
) {
  require at < layout.fields_in(scope).size, outer.is_under(at, offset, inner)

  spec field = layout.fields_in(scope)[at]

  require scope.inside(field) is some(inside) and inner.watches_names(term, layout, inside)

  claim outer.watches_names(:inside(field.name, term), layout, scope)

  layout.names_are_unique(scope, at)
}
