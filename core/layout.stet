// A service's record types, checked and linked to each other.
import ./declaration { RecordType, SchemaError, highest_max_depth, is_name }
import ./problem { Member }

pub type RecordId = index of Layout.records

pub type Layout {
  records: List<Record>,
  ids: Map<Text, RecordId>,
  signature: Text,
  pub readonly root: Scope,
}

// Layouts are compared each time that two masks are. Comparing one text is far quicker than
// walking every field of a large schema.
Layout is Equal {
  fn equals(self, other: Layout) -> Bool { @root == other.root and @signature == other.signature }
}

pub data Record { name: Text, fields: List<Field>, positions: Map<Text, Size> }

pub data Field {
  name: Text,
  record: RecordId?,
  is_default: Bool,
  // The fewest names in a path that starts with this field and ends at a plain one.
  depth: Int = 1,
  // The same, for a path that follows only default fields after this one.
  default_depth: Int = 1,
}

// A position inside a record. `levels` is how many more names the depth limit allows from there.
pub data Scope { record: RecordId, levels: Int }

pub fn Layout.new(types: [RecordType], root: Str, max_depth: Int) -> Layout fails SchemaError {
  if not 1 <= max_depth <= highest_max_depth { fail :max_depth_out_of_range(max_depth) }

  var ids = Map<Text, RecordId>()
  for at, declared in types {
    if ids.has(declared.name) { fail :duplicate_type(declared.name) }
    ids[declared.name] = RecordId(at)
  }

  root_id = ids.get(root) else fail :unknown_type(root)
  var records = types.map(declared => link(declared, ids))
  depths = least_depths(records, _ => true)
  default_depths = least_depths(records, field => field.is_default)
  if default_depths[Int(root_id)] > max_depth { fail :empty_defaults(root) }

  for edit record in records {
    for edit field in record.fields {
      inner = field.record else continue
      field.depth = 1 + depths[Int(inner)]
      field.default_depth = 1 + default_depths[Int(inner)]
    }
  }

  signature = signature_of(records)
  Layout { records, ids, signature, root: Scope { record: root_id, levels: max_depth } }
}

fn link(declared: RecordType, ids: Map<Text, RecordId>) -> Record fails SchemaError {
  var record = Record { name: declared.name, fields: [], positions: Map() }
  for at, field in declared.fields {
    member = Member { record: declared.name, name: field.name }
    if not is_name(field.name) { fail :invalid_name(member) }
    if record.positions.has(field.name) { fail :duplicate_name(member) }

    var inner: RecordId? = none
    if field.record is some(name) { inner = ids.get(name) else fail :unknown_type(name) }
    is_default = declared.defaults is none and inner is none
    record.positions[field.name] = at
    record.fields.push(Field { name: field.name, record: inner, is_default })
  }

  for name in (declared.defaults else []) {
    at = record.positions.get(name)
      else fail :unknown_default(Member { record: declared.name, name })

    record.fields[at].is_default = true
  }

  record
}

// Returns, for each record, the fewest names in a path to a plain field through fields that
// `follows` accepts. A record that has no such path is refused, since a client who named it would
// silently get nothing.
fn least_depths(records: [Record], follows: fn(Field) -> Bool) -> List<Int> fails SchemaError {
  var depths = List<Int?>.filled(records.size, none)
  for depth in 1..=records.size {
    reached = List.filled_by(records.size, at => at).filter(at => {
      depths[at] is none and records[at].fields.any(field => {
        follows(field) and (field.record is not some(inner) or depths[Int(inner)] is not none)
      })
    })

    if reached.is_empty() { break }
    for at in reached { depths[at] = depth }
  }

  List.filled_by(
    records.size,
    at => depths[at] else fail SchemaError.empty_defaults(records[at].name),
  )
}

// Spells out all that was declared. A field's name can't hold the punctuation that's used here. A
// type's name can, so its size comes first.
fn signature_of(records: [Record]) -> Text {
  var out = ""
  for record in records {
    out.add("({record.name.size} {record.name}")
    for field in record.fields {
      out.add(",{field.name}")
      if field.record is some(inner) { out.add(".{Int(inner)}") }
      if field.is_default { out.push('*') }
    }
  }

  out
}

// Returns the scope of a selection that starts at the named type.
pub fn Layout.scope_of(self, record: Str) -> Scope? {
  Scope { record: try @ids.get(record), levels: @root.levels }
}

pub fn Layout.record(self, scope: Scope) -> read Record { @records[scope.record] }

// Whether a field has anything to select here. A Tree has a child for just the fields that do.
pub fn Scope.has_room_for(self, field: Field) -> Bool { field.depth <= @levels }

// Returns which of a Tree's children stands for the field that was declared at this position.
pub fn Layout.slot(self, scope: Scope, at: Size) -> Size? {
  fields = @record(scope).fields
  if not scope.has_room_for(fields[at]) { return none }
  fields[..at].count(field => scope.has_room_for(field))
}

// Returns the scope inside one of this scope's fields, or none if that's a plain field.
pub fn Scope.inside(self, field: Field) -> Scope? {
  Scope { record: try field.record, levels: @levels - 1 }
}
