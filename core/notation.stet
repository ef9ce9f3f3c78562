// Says what a text means, for the parser's claims. None of this is compiled.
import ./declaration { name_enders, whitespace }
import ./layout { Layout, Scope }
import ./paths { Step, below, is_path }

pub spec fn after_space(text: [u8]) -> [u8] {
  claim result.size <= text.size

  text[text.find_where(byte => not whitespace.has(byte)) else text.size..]
}

// The name that a text starts with, which may be empty.
pub spec fn first_name(text: [u8]) -> [u8] {
  claim result.size <= text.size

  text[..text.find_where(byte => name_enders.has(byte)) else text.size]
}

pub spec fn after_name(text: [u8]) -> [u8] { text[first_name(text).size..] }

// The path that a text such as `author.name` spells, if the layout has it.
pub spec fn path_in(text: [u8], layout: Layout, scope: Scope) -> [Step]? {
  decreases text.size
  claim if result is some(path) {
    is_path(path, layout, scope) and path.size == text.count_of('.') + 1
  }

  name = first_name(after_space(text))
  rest = after_space(after_name(after_space(text)))
  at = try layout.fields_in(scope).find_where(field => field.name == name)
  step = Step { at: Size(at), field: layout.fields_in(scope)[at] }
  prove text.count_of('.') == rest.count_of('.') by { no_dots_before(text) }
  if rest.is_empty() { return [step] }
  if rest[0] != '.' or step.field.record is none { return none }
  [step] + try path_in(rest[1..], layout, below(scope, step))
}

proof fn no_dots_before(text: [u8]) {
  claim text.count_of('.') == after_space(after_name(after_space(text))).count_of('.')

  prove text.count_of('.') == after_space(text).count_of('.')
  prove after_space(text).count_of('.') == after_name(after_space(text)).count_of('.')
}

pub spec fn dotted(path: [Step]) -> [u8] {
  step = path.first() else return []
  if path.size == 1 { step.field.name } else { step.field.name + ['.'] + dotted(path[1..]) }
}

// Any path of a layout can be asked about, by joining its names with dots.
pub proof fn dotted_path_reads_back(path: [Step], layout: Layout, scope: Scope) {
  require path.size > 0, is_path(path, layout, scope)
  claim path_in(dotted(path), layout, scope) == some(path)

  spec name = path[0].field.name
  spec text = dotted(path)
  prove declaration.is_name(name)
  prove after_space(text) == text
  prove first_name(text) == name
  prove after_name(text) == if path.size == 1 { [] } else { ['.'] + dotted(path[1..]) }
  prove after_space(after_name(text)) == after_name(text)
  layout.names_are_unique(scope, path[0].at)
  if path.size > 1 {
    dotted_path_reads_back(path[1..], layout, below(scope, path[0]))
  }
}

pub proof fn same_layouts_read_alike(text: [u8], a: Layout, b: Layout, scope: Scope) {
  require a.is_same_as(b)
  decreases text.size
  claim path_in(text, a, scope) == path_in(text, b, scope)

  prove a.fields_in(scope) == b.fields_in(scope)

  spec rest = after_space(after_name(after_space(text)))
  if a.fields_in(scope).find_where(field => field.name == first_name(after_space(text))) is some(at)
      and rest.size > 0 {
    same_layouts_read_alike(rest[1..], a, b, below(scope, Step {
      at: Size(at),
      field: a.fields_in(scope)[at],
    }))
  }
}
