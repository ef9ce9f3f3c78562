// The grammar of paths and selections, for the parser's claims. None of this is compiled.
part notation_proofs

import ./declaration { name_enders, whitespace }
import ./layout { Layout, Scope }
import ./paths { Step, below, is_path }

pub spec fn after_space(text: [u8]) -> [u8] {
  claim result.size <= text.size

  text[text.find_where(byte => not whitespace.has(byte)) else text.size..]
}

// The name that a text starts with, which may be empty.
pub spec fn first_name(text: [u8]) -> [u8] {
  claim result.size <= text.size

  text[..text.find_where(byte => name_enders.has(byte)) else text.size]
}

pub spec fn after_name(text: [u8]) -> [u8] { text[first_name(text).size..] }

// The path that a text such as `author.name` spells, if the layout has it.
pub spec fn path_in(text: [u8], layout: Layout, scope: Scope) -> [Step]? {
  decreases text.size
  claim if result is some(path) {
    is_path(path, layout, scope) and path.size == text.count_of('.') + 1
  }

  name = first_name(after_space(text))
  rest = after_space(after_name(after_space(text)))
  at = try layout.fields_in(scope).find_where(field => field.name == name)
  step = Step { at: Size(at), field: layout.fields_in(scope)[at] }
  prove text.count_of('.') == rest.count_of('.') by { no_dots_before(text) }
  if rest.is_empty() { return [step] }
  if rest[0] != '.' or step.field.record is none { return none }
  [step] + try path_in(rest[1..], layout, below(scope, step))
}

// The same for the path of a record, which is empty for the root.
pub spec fn record_path_in(text: [u8], layout: Layout) -> [Step]? {
  if text.is_empty() { return [] }
  path = try path_in(text, layout, layout.root)
  if path[path.size - 1].field.record is none { none } else { path }
}

// A selection, as it's written. `a.b` and `a(b)` are both `inside`, and a comma is `both`.
pub spec type Term =
  | blank
  | field(List<u8>)
  | star
  | stars
  | preset(List<u8>)
  | inside(List<u8>, Term)
  | minus(Term)
  | both(Term, Term)

// A term that a text starts with, and the text that's left after it.
pub spec data Reading { term: Term, rest: List<u8> }

// Returns what a whole text says, or none if it doesn't follow the grammar.
pub spec fn term_in(text: [u8]) -> Term? {
  if after_space(text).is_empty() { return Term.blank }
  list = try read_list(text)
  if after_space(list.rest).is_empty() { list.term } else { none }
}

// list = item ("," item)*
pub spec fn read_list(text: [u8]) -> Reading? {
  decreases (text.size, 2)
  claim if result is some(list) { list.rest.size <= text.size }

  first = try read_item(text)
  read_more(first.term, first.rest)
}

pub spec fn read_more(so_far: Term, text: [u8]) -> Reading? {
  decreases (text.size, 0)
  claim if result is some(list) { list.rest.size <= text.size }

  rest = after_space(text)
  if not rest.starts_with(",") { return Reading { term: so_far, rest } }
  next = try read_item(rest[1..])
  read_more(:both(so_far, next.term), next.rest)
}

// item = term | "-" term
pub spec fn read_item(text: [u8]) -> Reading? {
  decreases (text.size, 1)
  claim if result is some(item) { item.rest.size <= text.size }

  start = after_space(text)
  if not start.starts_with("-") { return read_term(start) }
  excluded = try read_term(start[1..])
  Reading { term: :minus(excluded.term), rest: excluded.rest }
}

// term = "*" | "**" | "@" name | name | name "." term | name "(" list ")"
pub spec fn read_term(text: [u8]) -> Reading? {
  decreases (text.size, 0)
  claim if result is some(term) { term.rest.size <= text.size }

  start = after_space(text)
  if start.starts_with("@") {
    return Reading { term: :preset(first_name(start[1..])), rest: after_name(start[1..]) }
  }

  if start.starts_with("**") { return Reading { term: :stars, rest: start[2..] } }
  if start.starts_with("*") { return Reading { term: :star, rest: start[1..] } }

  name = first_name(start)
  rest = after_space(after_name(start))
  if name.is_empty() { return none }
  if not rest.starts_with(".") and not rest.starts_with("(") {
    return Reading { term: :field(name), rest }
  }

  inner = try if rest.starts_with(".") { read_term(rest[1..]) } else { read_group(rest[1..]) }
  Reading { term: :inside(name, inner.term), rest: inner.rest }
}

pub spec fn read_group(text: [u8]) -> Reading? {
  decreases (text.size, 3)
  claim if result is some(group) { group.rest.size <= text.size }

  list = try read_list(text)
  rest = after_space(list.rest)
  if rest.starts_with(")") { Reading { term: list.term, rest: rest[1..] } } else { none }
}
