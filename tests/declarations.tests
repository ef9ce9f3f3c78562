// What a service is told about a mistake in its record types.
import fieldmask { RecordType, Schema, nested, plain }
import ./helpers { refusal }

test "a mistake in the types is named in full" {
  a = RecordType { name: "A", fields: [plain("id")] }
  expect refusal(() => Schema.new([a], "A", 0)) == "max_depth is 0, and has to be from 1 to 100"
  expect refusal(() => Schema.new([a, a], "A", 3)) == "the type A is declared twice"

  long = "x".repeat(70)
  expect refusal(() => Schema.new([RecordType { ..a, defaults: [long] }], "A", 3))
    == "the default '{long}' isn't a field of A"

  endless = RecordType { name: "A", fields: [plain("id"), nested("next", "A")], defaults: ["next"] }
  expect refusal(() => Schema.new([endless], "A", 3))
    == "the defaults of A reach no plain field within max_depth"
}

test "a type's fields are checked in order, and then its key, and then its defaults" {
  (next, bad) = (nested("next", "A"), plain("a b"))
  a = RecordType { name: "A", fields: [next, bad], defaults: ["x"], key: "next" }
  expect Schema.new([a], "A", 3) fails :key_holds_records(_)
  expect Schema.new([RecordType { ..a, fields: [bad, next] }], "A", 3) fails :invalid_name(_)
  expect Schema.new([RecordType { ..a, fields: [plain("id")] }], "A", 3) fails :unknown_key(_)
}
