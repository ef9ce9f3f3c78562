// Shows what follows from the grammar of paths.
part of notation

proof fn no_dots_before(text: [u8]) {
  claim text.count_of('.') == after_space(after_name(after_space(text))).count_of('.')

  prove text.count_of('.') == after_space(text).count_of('.')
  prove after_space(text).count_of('.') == after_name(after_space(text)).count_of('.')
}

pub spec fn dotted(path: [Step]) -> [u8] {
  step = path.first() else return []
  if path.size == 1 { step.field.name } else { step.field.name + ['.'] + dotted(path[1..]) }
}

// Any path of a layout can be asked about, by joining its names with dots.
pub proof fn dotted_path_reads_back(path: [Step], layout: Layout, scope: Scope) {
  require path.size > 0, is_path(path, layout, scope)
  claim path_in(dotted(path), layout, scope) == some(path)

  spec name = path[0].field.name
  spec text = dotted(path)
  prove declaration.is_name(name)
  prove after_space(text) == text
  prove first_name(text) == name
  prove after_name(text) == if path.size == 1 { [] } else { ['.'] + dotted(path[1..]) }
  prove after_space(after_name(text)) == after_name(text)
  layout.names_are_unique(scope, path[0].at)
  if path.size > 1 {
    dotted_path_reads_back(path[1..], layout, below(scope, path[0]))
  }
}

pub proof fn same_layouts_read_alike(text: [u8], a: Layout, b: Layout, scope: Scope) {
  require a.is_same_as(b)
  decreases text.size
  claim path_in(text, a, scope) == path_in(text, b, scope)

  prove a.fields_in(scope) == b.fields_in(scope)

  spec rest = after_space(after_name(after_space(text)))
  if a.fields_in(scope).find_where(field => field.name == first_name(after_space(text))) is some(at)
      and rest.size > 0 {
    same_layouts_read_alike(rest[1..], a, b, below(scope, Step {
      at: Size(at),
      field: a.fields_in(scope)[at],
    }))
  }
}
