// Shows that each way of building a Selection keeps the meaning of the text that it was read from.
part of selection

proof fn merger_on(path: [Step], merged: Picks, a: Picks, b: Picks, levels: Int) {
  require is_merger(merged, a, b, levels), path.size <= levels
  decreases path.size
  claim merged.covers(path) == (a.covers(path) or b.covers(path))
  claim merged.asks_for(path) == (a.asks_for(path) or b.asks_for(path))
  claim merged.opens(path) == (a.opens(path) or b.opens(path))
  claim if a.is_named(path) or b.is_named(path) { merged.is_named(path) }
  claim if path.size < levels {
    merged.chooses_in(path) == (a.chooses_in(path) or b.chooses_in(path))
      and merged.includes_in(path) == (a.includes_in(path) or b.includes_in(path))
  }

  if path.first() is some(step) {
    prove is_merger_at(
      merged.fields.get(step.at),
      a.fields.get(step.at),
      b.fields.get(step.at),
      levels,
    )
    if merged.fields.get(step.at) is some(both)
        and a.fields.get(step.at) is some(left)
        and b.fields.get(step.at) is some(right) {
      merger_on(path[1..], both, left, right, levels - 1)
    }
  }
}

proof fn cut_on(path: [Step], kept: Picks, whole: Picks, levels: Int) {
  require is_cut(kept, whole, levels), path.size <= levels
  decreases path.size
  claim kept.covers(path) == whole.covers(path) and kept.asks_for(path) == whole.asks_for(path)
  claim kept.opens(path) == whole.opens(path)
  claim if path.size < levels {
    kept.chooses_in(path) == whole.chooses_in(path)
      and kept.includes_in(path) == whole.includes_in(path)
  }

  if path.first() is some(step) {
    if kept.fields.get(step.at) is some(part) and whole.fields.get(step.at) is some(inner) {
      cut_on(path[1..], part, inner, levels - 1)
    }
  }
}

pub proof fn sum_means(
  sum: Selection,
  a: Selection,
  b: Selection,
  left: Term,
  right: Term,
  layout: Layout,
  scope: Scope,
) {
  require is_merger(sum.included, a.included, b.included, scope.levels),
    is_merger(sum.excluded, a.excluded, b.excluded, scope.levels)
  require a.means(left, layout, scope), b.means(right, layout, scope)
  claim sum.means(:both(left, right), layout, scope)

  prove every path: FieldPath {
    if paths.is_path(path.steps, layout, scope) and path.steps.size <= scope.levels {
      sum.agrees_on(path.steps, :both(left, right), scope.levels)
    }
  } by {
    merger_on(path.steps, sum.included, a.included, b.included, scope.levels)
    merger_on(path.steps, sum.excluded, a.excluded, b.excluded, scope.levels)
  }
}

pub proof fn cut_means(
  kept: Selection,
  whole: Selection,
  term: Term,
  layout: Layout,
  declared: Scope,
  scope: Scope,
) {
  require declared.record == scope.record, scope.levels <= declared.levels
  require kept.is_cut_from(whole, scope.levels), whole.means(term, layout, declared)
  claim kept.means(term, layout, scope)

  prove every path: FieldPath {
    if paths.is_path(path.steps, layout, scope) and path.steps.size <= scope.levels {
      kept.agrees_on(path.steps, term, scope.levels)
    }
  } by {
    paths.paths_ignore_levels(path.steps, layout, declared, scope)
    cut_on(path.steps, kept.included, whole.included, scope.levels)
    cut_on(path.steps, kept.excluded, whole.excluded, scope.levels)
  }
}

pub proof fn wildcards_mean(layout: Layout, scope: Scope) {
  claim Selection {}.means(:blank, layout, scope)
  claim Selection.of(:each_field).means(:star, layout, scope)
  claim Selection.of(:everything).means(:stars, layout, scope)
}

pub proof fn exclusion_means(inner: Selection, term: Term, layout: Layout, scope: Scope) {
  require inner.means(term, layout, scope)
  claim inner.negated().means(:minus(term), layout, scope)
}

pub proof fn field_means(outer: Selection, at: Size, offset: Size, layout: Layout, scope: Scope) {
  require at < layout.fields_in(scope).size, outer.is_under(at, offset, Selection.of(:defaults))

  spec term = Term.field(layout.fields_in(scope)[at].name)
  claim outer.means(term, layout, scope)

  layout.names_are_unique(scope, at)
  prove outer.included.fields.has(at)
}

pub proof fn inside_means(
  outer: Selection,
  at: Size,
  offset: Size,
  inner: Selection,
  term: Term,
  layout: Layout,
  scope: Scope,
) {
  require at < layout.fields_in(scope).size, outer.is_under(at, offset, inner)

  spec field = layout.fields_in(scope)[at]

  require scope.inside(field) is some(inside) and inner.means(term, layout, inside)

  claim outer.means(:inside(field.name, term), layout, scope)

  layout.names_are_unique(scope, at)
  prove outer.included.fields.has(at)
  prove every path: FieldPath {
    if paths.is_path(path.steps, layout, scope) and path.steps.size <= scope.levels {
      outer.agrees_on(path.steps, :inside(field.name, term), scope.levels)
    }
  }
}

// Returns how many steps lead to the record whose defaults have this field.
spec fn Picks.fallback_depth(self, path: [Step]) -> Int {
  require @falls_back_on(path)
  claim 0 <= result < path.size
    and @opens(path[..result])
    and not @chooses_in(path[..result])
    and are_defaults(path[result..])

  if @is_empty() { return 0 }
  inner = @fields.get(path[0].at) else return 0
  size = inner.fallback_depth(path[1..])
  prove path[..size + 1][1..] == path[1..][..size] and path[size + 1..] == path[1..][size..]
  size + 1
}

proof fn falls_back_at(picks: Picks, path: [Step], size: Int) {
  require 0 <= size < path.size,
    picks.opens(path[..size]),
    not picks.chooses_in(path[..size]),
    are_defaults(path[size..])
  decreases size
  claim picks.falls_back_on(path)

  if size > 0 and picks.fields.get(path[0].at) is some(inner) {
    falls_back_at(inner, path[1..], size - 1)
  }
}

// A selection that means a term has just the fields that the term selects.
proof fn same_fields_as_term(
  selection: Selection,
  term: Term,
  path: FieldPath,
  layout: Layout,
  scope: Scope,
) {
  require selection.means(term, layout, scope),
    is_plain_path(path.steps, layout, scope),
    path.steps.size <= scope.levels
  claim selection.selects(path.steps) == meaning.selects(term, path.steps)

  spec steps = path.steps
  spec included = selection.included
  prove every size in 0..steps.size {
    included.opens(steps[..size]) == meaning.opens(term, steps[..size])
      and included.chooses_in(steps[..size]) == meaning.chooses_in(term, steps[..size])
  } by {
    paths.start_of_path(steps, size, layout, scope)
    spec record = FieldPath { steps: steps[..size] }
    prove selection.agrees_on(record.steps, term, scope.levels)
  }

  if included.falls_back_on(steps) {
    spec size = included.fallback_depth(steps)
    prove meaning.opens(term, steps[..size])
      and not meaning.chooses_in(term, steps[..size])
      and are_defaults(steps[size..])
  }

  prove every size in 0..steps.size {
    if meaning.opens(term, steps[..size])
        and not meaning.chooses_in(term, steps[..size])
        and are_defaults(steps[size..]) {
      included.falls_back_on(steps)
    }
  } by {
    falls_back_at(included, steps, size)
  }

  prove included.falls_back_on(steps) == meaning.falls_back_on(term, steps)
}

// It gets the same keys too.
pub proof fn same_mask_as_term(selection: Selection, term: Term, layout: Layout) {
  spec root = layout.root

  require selection.means(term, layout, root)

  claim every path: FieldPath {
    if is_plain_path(path.steps, layout, root) and path.steps.size <= root.levels {
      selection.gives(path.steps, layout) == meaning.gives(term, path.steps, layout)
    }
  }

  prove every path: FieldPath {
    if is_plain_path(path.steps, layout, root) and path.steps.size <= root.levels {
      selection.selects(path.steps) == meaning.selects(term, path.steps)
        and selection.excluded.covers(path.steps) == meaning.excludes(term, path.steps)
    }
  } by {
    same_fields_as_term(selection, term, path, layout, root)
  }
}
