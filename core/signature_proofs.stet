// Shows that a signature can be read in only one way, so equal signatures have the same records.
part of signature

spec fn is_word(text: [u8]) -> Bool {
  every byte in text { not declaration.name_enders.has(byte) }
}

spec fn ends_word(rest: [u8]) -> Bool { rest.is_empty() or declaration.name_enders.has(rest[0]) }

spec fn ends_record(rest: [u8]) -> Bool { rest.is_empty() or rest[0] == '(' }

spec fn ends_field(rest: [u8]) -> Bool { ends_record(rest) or rest[0] == ',' }

spec fn is_same_field(a: LinkedField, b: LinkedField) -> Bool {
  a.name == b.name
    and a.record == b.record
    and a.is_default == b.is_default
    and a.is_key == b.is_key
}

spec fn are_same_fields(a: [LinkedField], b: [LinkedField]) -> Bool {
  a.size == b.size and every at, field in a { is_same_field(field, b[at]) }
}

spec fn are_same_records(a: [Record], b: [Record]) -> Bool {
  a.size == b.size and every at, record in a {
    record.name == b[at].name and are_same_fields(record.fields, b[at].fields)
  }
}

spec fn has_words(fields: [LinkedField]) -> Bool {
  every field in fields { is_word(field.name) }
}

// Whether these are records as a layout has them.
spec fn are_finished(records: [Record]) -> Bool {
  has_true_depths(records, false)
    and has_true_depths(records, true)
    and every record in records { is_linked(record, records.size) }
}

// Each lemma named `one_…` says that if two equal texts start with that part, then the parts are
// the same, and so is what follows them.
proof fn one_word(a: [u8], after_a: [u8], b: [u8], after_b: [u8]) {
  require a + after_a == b + after_b, is_word(a), is_word(b), ends_word(after_a), ends_word(after_b)
  claim a == b and after_a == after_b
}

proof fn one_number(a: Int, after_a: [u8], b: Int, after_b: [u8]) {
  require signed_decimal(a) + after_a == signed_decimal(b) + after_b,
    ends_word(after_a),
    ends_word(after_b)
  claim a == b and after_a == after_b
}

proof fn one_field(a: LinkedField, after_a: [u8], b: LinkedField, after_b: [u8]) {
  require field_spelling(a) + after_a == field_spelling(b) + after_b
  require is_word(a.name), is_word(b.name), ends_field(after_a), ends_field(after_b)
  claim is_same_field(a, b) and after_a == after_b

  spec tail_a = default_spelling(a) + key_spelling(a) + after_a
  spec tail_b = default_spelling(b) + key_spelling(b) + after_b
  one_word(a.name, link_spelling(a) + tail_a, b.name, link_spelling(b) + tail_b)

  // After the name comes the position of the field's type, if it holds records.
  if a.record is some(x) and b.record is some(y) { one_number(Int(x), tail_a, Int(y), tail_b) }
}

proof fn fields_start(fields: [LinkedField], after: [u8]) {
  require ends_record(after)
  claim ends_field(fields_spelling(fields) + after)
  claim ends_record(fields_spelling(fields) + after) == fields.is_empty()
  claim if not fields.is_empty() {
    fields_spelling(fields) == field_spelling(fields[0]) + fields_spelling(fields[1..])
  }
}

proof fn one_field_list(a: [LinkedField], after_a: [u8], b: [LinkedField], after_b: [u8]) {
  require fields_spelling(a) + after_a == fields_spelling(b) + after_b
  require has_words(a), has_words(b), ends_record(after_a), ends_record(after_b)
  claim are_same_fields(a, b) and after_a == after_b

  fields_start(a, after_a)
  fields_start(b, after_b)
  if not a.is_empty() {
    fields_start(a[1..], after_a)
    one_field(a[0], fields_spelling(a[1..]) + after_a, b[0], fields_spelling(b[1..]) + after_b)
    one_field_list(a[1..], after_a, b[1..], after_b)
  }
}

proof fn one_record(a: Record, after_a: [u8], b: Record, after_b: [u8]) {
  require record_spelling(a) + after_a == record_spelling(b) + after_b
  require has_words(a.fields), has_words(b.fields), ends_record(after_a), ends_record(after_b)
  claim a.name == b.name and are_same_fields(a.fields, b.fields) and after_a == after_b

  one_field_list(a.fields, after_a, b.fields, after_b)
}

proof fn records_start(records: [Record]) {
  claim ends_record(spelling(records)) and spelling(records).is_empty() == records.is_empty()
  claim if not records.is_empty() {
    spelling(records) == record_spelling(records[0]) + spelling(records[1..])
  }
}

proof fn one_record_list(a: [Record], b: [Record]) {
  require spelling(a) == spelling(b)
  require every record in a { has_words(record.fields) },
    every record in b { has_words(record.fields) }
  claim are_same_records(a, b)

  records_start(a)
  if not a.is_empty() {
    records_start(a[1..])
    records_start(b[1..])
    one_record(a[0], spelling(a[1..]), b[0], spelling(b[1..]))
    one_record_list(a[1..], b[1..])
  }
}

// Depths aren't in the signature, since the links settle them.
proof fn no_deeper(a: [Record], b: [Record], id: Int, at: Int, only_defaults: Bool) {
  require are_same_records(a, b),
    has_true_depths(a, only_defaults),
    has_true_depths(b, only_defaults)
  require 0 <= id < a.size, 0 <= at < a[id].fields.size
  decreases b[id].fields[at].least_depth(only_defaults)
  claim a[id].fields[at].least_depth(only_defaults) <= b[id].fields[at].least_depth(only_defaults)

  spec field = b[id].fields[at]
  if field.record is some(inner)
      and b[Int(inner)].fields.find_where(
        it => is_followed(it, only_defaults)
          and field.least_depth(only_defaults) == 1 + it.least_depth(only_defaults)
      ) is some(next) {
    no_deeper(a, b, Int(inner), next, only_defaults)
  }
}

proof fn same_record(a: [Record], b: [Record], id: Int) {
  require are_finished(a), are_finished(b)
  require are_same_records(a, b), 0 <= id < a.size
  claim a[id].fields == b[id].fields

  prove every at in 0..a[id].fields.size { a[id].fields[at] == b[id].fields[at] } by {
    // Each depth is no greater than the other's, so they're equal.
    no_deeper(a, b, id, at, false)
    no_deeper(b, a, id, at, false)

    // The same goes for the depths that follow only defaults.
    no_deeper(a, b, id, at, true)
    no_deeper(b, a, id, at, true)
  }
}

proof fn same_spelling(a: [Record], b: [Record]) {
  require have_same_fields(a, b)
  claim spelling(a) == spelling(b)

  records_start(a)
  records_start(b)
  if not a.is_empty() { same_spelling(a[1..], b[1..]) }
}

pub proof fn signature_is_enough(a: [Record], b: [Record]) {
  require are_finished(a), are_finished(b)
  claim (spelling(a) == spelling(b)) == have_same_fields(a, b)

  if have_same_fields(a, b) { same_spelling(a, b) }
  if spelling(a) == spelling(b) {
    one_record_list(a, b)
    prove every id in 0..a.size { a[id].fields == b[id].fields } by { same_record(a, b, id) }
  }
}
