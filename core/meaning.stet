// Says which fields a selection's text names, for the claims on parsing. None of this is compiled.
// Keep it apart from the parser and from Selection, or one slip would change both.
import ./declaration { Preset }
import ./layout { Layout }
import ./notation { Term, term_in }
import ./paths { FieldPath, Step, are_defaults, ends_in_key, is_plain_path, record_of }

// A preset of one record type, with the presets that it uses written out.
pub spec data Definition { record: Int, name: List<u8>, term: Term }

// What the declared presets say. Each may use those before it.
pub spec fn definitions_of(presets: [Preset], layout: Layout) -> [Definition] {
  preset = presets.last() else return []
  with_preset(definitions_of(presets[..presets.size - 1], layout), preset, layout)
}

pub spec fn with_preset(earlier: [Definition], preset: Preset, layout: Layout) -> [Definition] {
  record = layout.records.find_where(it => it.name == preset.record) else return earlier
  term = term_in(preset.selection) else return earlier
  earlier
    + [Definition { record, name: preset.name, term: expanded(term, record, earlier, layout) }]
}

pub spec fn definition_of(record: Int, name: [u8], definitions: [Definition]) -> Term? {
  last = definitions.last() else return none
  if last.record == record and last.name == name { return last.term }
  definition_of(record, name, definitions[..definitions.size - 1])
}

// Writes out the presets in a term, which is in the record type at this position.
pub spec fn expanded(term: Term, record: Int, definitions: [Definition], layout: Layout) -> Term {
  match term {
    :preset(name) => definition_of(record, name, definitions) else term
    :minus(inner) => :minus(expanded(inner, record, definitions, layout))
    :both(left, right) => :both(
      expanded(left, record, definitions, layout),
      expanded(right, record, definitions, layout),
    )
    :inside(name, inner) => {
      inside = type_of(name, record, layout) else return term
      :inside(name, expanded(inner, inside, definitions, layout))
    }
    else => term
  }
}

pub spec fn type_of(name: [u8], record: Int, layout: Layout) -> Int? {
  fields = (try layout.records.get(record)).fields
  Int(try fields[try fields.find_where(field => field.name == name)].record)
}

// Whether a term, with its presets written out, names only fields that their types have and goes
// inside only records. A preset that's still there wasn't declared.
pub spec fn is_known(term: Term, record: Int, layout: Layout) -> Bool {
  match term {
    :blank | :star | :stars => true
    :preset(_) => false
    :field(name) => layout.records.get(record) is some(declared)
      and any field in declared.fields { field.name == name }
    :inside(name, inner) =>
      type_of(name, record, layout) is some(inside) and is_known(inner, inside, layout)
    :minus(inner) => is_known(inner, record, layout)
    :both(left, right) => is_known(left, record, layout) and is_known(right, record, layout)
  }
}

// Whether a selection's mask has the plain field at this path, if the depth limit allows the path.
pub spec fn gives(term: Term, path: [Step], layout: Layout) -> Bool {
  selects(term, path)
    or (ends_in_key(path)
      and selects_in(term, record_of(path), layout)
      and not excludes(term, path))
}

// Whether a selection has any plain field inside a record, however far down, before keys are added.
pub spec fn selects_in(term: Term, record: [Step], layout: Layout) -> Bool {
  any inner: FieldPath {
    is_plain_path(inner.steps, layout, layout.root)
      and record.is_prefix_of(inner.steps)
      and inner.steps.size <= layout.root.levels
      and selects(term, inner.steps)
  }
}

// The same as `gives`, before keys are added.
pub spec fn selects(term: Term, path: [Step]) -> Bool {
  (asks_for(term, path) or falls_back_on(term, path)) and not excludes(term, path)
}

// Whether a "-" anywhere in the selection is followed by the field, or by something around it.
pub spec fn excludes(term: Term, path: [Step]) -> Bool {
  match term {
    :minus(excluded) => covers(excluded, path)
    :both(left, right) => excludes(left, path) or excludes(right, path)
    :inside(name, inner) => starts_at(name, path) and excludes(inner, path[1..])
    else => false
  }
}

// Whether a term names the field, a record that it's in, or a wildcard above it.
pub spec fn covers(term: Term, path: [Step]) -> Bool {
  match term {
    :field(name) => starts_at(name, path)
    :star | :stars => true
    :both(left, right) => covers(left, path) or covers(right, path)
    :inside(name, inner) => starts_at(name, path) and covers(inner, path[1..])
    else => false
  }
}

// Whether an inclusion names the field. Under a name or a "*", that's only the defaults.
pub spec fn asks_for(term: Term, path: [Step]) -> Bool {
  match term {
    :field(name) => starts_at(name, path) and are_defaults(path[1..])
    :star => path.size > 0 and are_defaults(path[1..])
    :stars => true
    :both(left, right) => asks_for(left, path) or asks_for(right, path)
    :inside(name, inner) => starts_at(name, path) and asks_for(inner, path[1..])
    else => false
  }
}

// Whether the field is among the defaults of a record that's opened with nothing but exclusions.
pub spec fn falls_back_on(term: Term, path: [Step]) -> Bool {
  any size in 0..path.size {
    opens(term, path[..size]) and not chooses_in(term, path[..size]) and are_defaults(path[size..])
  }
}

// Whether a record is named outside of any exclusion. The root always is.
pub spec fn opens(term: Term, record: [Step]) -> Bool {
  record.is_empty() or match term {
    :field(name) => starts_at(name, record) and record.size == 1
    :both(left, right) => opens(left, record) or opens(right, record)
    :inside(name, inner) => starts_at(name, record) and opens(inner, record[1..])
    else => false
  }
}

// Whether an inclusion says what to take from a record. Its bare name chooses its defaults.
pub spec fn chooses_in(term: Term, record: [Step]) -> Bool {
  match term {
    :field(name) => record.is_empty() or (starts_at(name, record) and record.size == 1)
    :star | :stars => record.is_empty()
    :both(left, right) => chooses_in(left, record) or chooses_in(right, record)
    :inside(name, inner) =>
      record.is_empty() or (starts_at(name, record) and chooses_in(inner, record[1..]))
    else => false
  }
}

// Whether a record has anything but exclusions inside it. Its bare name puts nothing there.
pub spec fn includes_in(term: Term, record: [Step]) -> Bool {
  match term {
    :field(_) | :star | :stars => record.is_empty()
    :both(left, right) => includes_in(left, record) or includes_in(right, record)
    :inside(name, inner) =>
      record.is_empty() or (starts_at(name, record) and includes_in(inner, record[1..]))
    else => false
  }
}

pub spec fn starts_at(name: [u8], path: [Step]) -> Bool {
  path.size > 0 and path[0].field.name == name
}
