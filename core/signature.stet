// Writes a layout's record types as one text, so that two layouts are quick to compare.
part signature_proofs

import ./declaration
import ./depths { has_true_depths, is_followed }
import ./record { LinkedField, Record, is_linked }

// Spells out all that was declared. A field's name can't hold the punctuation that's used here. A
// type's name can, so its size comes first.
pub fn signature_of(records: [Record]) -> Text {
  claim result == spelling(records)

  var out = ""
  for record in records {
    out.add("({record.name.size} {record.name}")
    spec start = out
    for at, field in record.fields {
      invariant out == start + fields_spelling(record.fields[..at])

      out.add(",{field.name}")
      if field.record is some(inner) { out.add(".{Int(inner)}") }
      if field.is_default { out.push('*') }
      if field.is_key { out.push('@') }
    }
  }

  out
}

// The claims are written in terms of these definitions, which are never compiled.

// What `signature_of` writes, part by part.
pub spec fn spelling(records: [Record]) -> [u8] {
  records.flat_map(record => record_spelling(record))
}

spec fn record_spelling(record: Record) -> [u8] {
  ['('] + signed_decimal(record.name.size) + [' '] + record.name + fields_spelling(record.fields)
}

spec fn fields_spelling(fields: [LinkedField]) -> [u8] {
  fields.flat_map(field => field_spelling(field))
}

spec fn field_spelling(field: LinkedField) -> [u8] {
  [','] + field.name + link_spelling(field) + default_spelling(field) + key_spelling(field)
}

spec fn link_spelling(field: LinkedField) -> [u8] {
  if field.record is some(id) { ['.'] + signed_decimal(Int(id)) } else { [] }
}

spec fn default_spelling(field: LinkedField) -> [u8] {
  if field.is_default { ['*'] } else { [] }
}

spec fn key_spelling(field: LinkedField) -> [u8] {
  if field.is_key { ['@'] } else { [] }
}

pub spec fn have_same_fields(a: [Record], b: [Record]) -> Bool {
  a.size == b.size
    and every at, record in a { record.name == b[at].name and record.fields == b[at].fields }
}
