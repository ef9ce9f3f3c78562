// Checks a service's record types, and looks up each name that they use.
import ./declaration { Field, RecordType, SchemaError, is_name }
import ./layout { RecordId }
import ./problem { Member }
import ./record { LinkedField, Record, finds_fields, is_linked }

pub fn ids_of(types: [RecordType]) -> Map<Text, RecordId> fails SchemaError {
  claim if succeeds { finds_types(result, types) }

  var ids = Map<Text, RecordId>()
  for at, declared in types {
    if ids.has(declared.name) { fail :duplicate_type(declared.name) }
    ids[declared.name] = RecordId(at)
  }

  ids
}

pub fn link_all(types: [RecordType], ids: Map<Text, RecordId>) -> List<Record> fails SchemaError {
  proved require finds_types(ids, types)
  claim if succeeds {
    result.size == types.size and every at, record in result {
      is_linked(record, types.size) and is_declared_as(record, types[at], types)
    }
  }

  var records = List<Record>()
  for declared in types { records.push(link(declared, ids, proof_only(types))) }
  records
}

fn link(
  declared: RecordType,
  ids: Map<Text, RecordId>,
  types: ProofOnly<List<RecordType>>,
) -> Record fails SchemaError {
  proved require finds_types(ids, types)
  claim if succeeds {
    is_linked(result, types.size) and is_declared_as(result, declared, types)
  }

  var record = link_fields(declared, ids, types)
  if declared.key is some(name) and not record.positions.has(name) {
    fail :unknown_key(Member { record: declared.name, name })
  }

  if declared.defaults is some(names) {
    mark_defaults(edit record, names)
  } else {
    mark_plain_defaults(edit record)
  }

  record
}

// Returns the record with no defaults yet.
fn link_fields(
  declared: RecordType,
  ids: Map<Text, RecordId>,
  types: ProofOnly<List<RecordType>>,
) -> Record fails SchemaError {
  proved require finds_types(ids, types)
  claim if succeeds {
    is_linked(result, types.size)
      and result.name == declared.name
      and result.fields.size == declared.fields.size
      and starts_as_declared(result.fields, declared, types)
  }

  var record = Record { name: declared.name, fields: [], positions: Map() }
  for at, field in declared.fields {
    invariant record.fields.size == at and is_linked(record, types.size)
    invariant starts_as_declared(record.fields, declared, types)

    member = Member { record: declared.name, name: field.name }
    if not is_name(field.name) { fail :invalid_name(member) }
    if record.positions.has(field.name) { fail :duplicate_name(member) }

    var inner: RecordId? = none
    if field.record is some(name) { inner = ids.get(name) else fail :unknown_type(name) }

    record.positions[field.name] = at
    record.fields.push(LinkedField {
      name: field.name,
      record: inner,
      is_key: is_key(field, declared),
    })
  }

  record
}

// Fails for a key that isn't a plain field. That's reported in the field's turn, ahead of any
// mistake in a later one.
fn is_key(field: Field, declared: RecordType) -> Bool fails SchemaError {
  if declared.key != some(field.name) { return false }
  if field.record is none { return true }
  fail :key_holds_records(Member { record: declared.name, name: field.name })
}

fn mark_defaults(edit record: Record, names: [Text]) fails SchemaError {
  proved require finds_fields(record) and every field in record.fields { not field.is_default }
  claim if succeeds { marks_defaults(record, old record, names) }

  for name in names {
    at = record.positions.get(name) else fail :unknown_default(Member { record: record.name, name })

    record.fields[at].is_default = true
  }
}

// A type that lists no defaults has its plain fields as defaults.
fn mark_plain_defaults(edit record: Record) {
  for edit field in record.fields { field.is_default = field.record is none }
}

// The claims are written in terms of these definitions, which are never compiled.

pub spec fn finds_types(ids: Map<Text, RecordId>, types: [RecordType]) -> Bool {
  ids.size == types.size and every at, entry in ids.entry_list() {
    entry.key == types[at].name and Int(entry.value) == at
  }
}

pub spec fn is_declared_as(record: Record, declared: RecordType, types: [RecordType]) -> Bool {
  record.name == declared.name
    and record.fields.size == declared.fields.size
    and (declared.key is not some(key) or any field in declared.fields { field.name == key })
    and every at, field in record.fields {
      is_field_declared_as(field, declared.fields[at], types)
        and is_key_declared_as(field, declared)
        and field.is_default
          == if declared.defaults is some(names) {
            names.has(field.name)
          } else {
            field.record is none
          }
    }
}

// Whether these are a type's first fields, before any is marked as a default.
spec fn starts_as_declared(
  fields: [LinkedField],
  declared: RecordType,
  types: [RecordType],
) -> Bool {
  fields.size <= declared.fields.size and every at, field in fields {
    is_field_declared_as(field, declared.fields[at], types)
      and is_key_declared_as(field, declared)
      and not field.is_default
  }
}

// Whether `record` is `unmarked` with just these fields as its defaults.
spec fn marks_defaults(record: Record, unmarked: Record, names: [Text]) -> Bool {
  record.name == unmarked.name
    and identical(record.positions, unmarked.positions)
    and record.fields.size == unmarked.fields.size
    and every at, field in unmarked.fields {
      record.fields[at] == LinkedField { ..field, is_default: names.has(field.name) }
    }
}

spec fn is_key_declared_as(field: LinkedField, declared: RecordType) -> Bool {
  field.is_key == (declared.key == some(field.name)) and (not field.is_key or field.record is none)
}

spec fn is_field_declared_as(field: LinkedField, declared: Field, types: [RecordType]) -> Bool {
  field.name == declared.name
    and if field.record is some(id) {
      Int(id) < types.size and declared.record == some(types[Int(id)].name)
    } else {
      declared.record is none
    }
}
