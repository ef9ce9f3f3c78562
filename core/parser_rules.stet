// The terms in which the parser's claims are written. None of this is compiled.
part of parser

// Whether each stored preset has only known names, and means what its text says.
pub spec fn Presets.are_true(self, layout: Layout) -> Bool {
  every key, selection in @selections {
    definition_of(Int(key.0), key.1, @definitions) is some(term)
      and is_known(term, Int(key.0), layout)
      and selection.means(term, layout, Scope { record: key.0, levels: layout.root.levels })
  }
}

// Whether a term has only known names, and a selection means what it does, once these presets are
// written out in it.
pub spec fn Presets.reads_as(
  self,
  selection: Selection,
  term: Term,
  layout: Layout,
  scope: Scope,
) -> Bool {
  written = expanded(term, Int(scope.record), @definitions, layout)
  is_known(written, Int(scope.record), layout) and selection.means(written, layout, scope)
}

// Whether this is the field of a path's last step.
pub spec fn Target.is_end_of(self, path: [Step], layout: Layout, root: Scope) -> Bool {
  path.last() is some(last)
    and layout.fields_in(@scope).get(@at) == some(last.field)
    and scope_after(path, root) == (@scope.inside(last.field) else @scope)
}

// A term with this sign before it.
pub spec fn Sign.before(self, term: Term) -> Term {
  if self is :minus { :minus(term) } else { term }
}

spec fn Parser.can_read(self, scope: Scope) -> Bool {
  @layout.has(scope) and scope.levels <= @layout.root.levels and @presets.are_true(@layout)
}

// Whether the parser has stopped where the grammar does, with a selection that means what it read.
// The "-" that stands before it is applied later, but already says that no record can be lost.
spec fn Parser.has_read(
  self,
  reading: Reading?,
  selection: Selection,
  scope: Scope,
  sign: Sign,
) -> Bool {
  reading is some(found)
    and @input.rest == found.rest
    and @presets.reads_as(selection, found.term, @layout, scope)
    and scope.levels > 0
    and selection.watches_names(sign.before(found.term), @layout, scope)
}

spec fn Parser.expanded(self, term: Term, scope: Scope) -> Term {
  expanded(term, Int(scope.record), @presets.definitions, @layout)
}

spec fn term_of(reading: Reading?) -> Term {
  if reading is some(found) { found.term } else { :blank }
}
