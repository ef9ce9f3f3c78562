// Schemas whose presets double in size at each step.
import fieldmask { Field, Preset, RecordType, Schema, SchemaError, nested, plain }

pub fn node(more_fields: [Field] = []) -> RecordType {
  fields: List<Field> = [plain("x"), nested("l", "Node"), nested("r", "Node")]
  RecordType { name: "Node", fields: fields + more_fields }
}

// `p0` has the given text, `p1` is `l.@p0,r.@p0`, and so on.
pub fn doubling_presets(first: Str, last: Size) -> List<Preset> {
  List.filled_by(last + 1, n => {
    selection: Text = if n == 0 { first } else { "l.@p{n - 1},r.@p{n - 1}" }
    Preset { record: "Node", name: "p{n}", selection }
  })
}

// Each of the 2,048 nodes at the ends of `@p11` has 100 whole records of 1,000 fields.
pub fn wide() -> Schema {
  types = [
    node(List.filled_by(100, n => nested("w{n}", "Row"))),
    RecordType { name: "Row", fields: List.filled_by(1000, n => plain("f{n}")) },
  ]

  Schema.new(types, "Node", 15, doubling_presets("*", 11))
}

fn doubling(last: Size) -> Schema {
  Schema.new([node()], "Node", 100, doubling_presets("x", last))
}

fn limited(presets: [Preset], max_expansion: Size, max_work: Size = 1_000_000) -> Schema {
  Schema.new([node()], "Node", 100, presets, max_expansion, max_work)
}

fn refusal(make: fn() -> Schema fails SchemaError) -> Text {
  _ = make() catch e { return "{e}" }
  "accepted"
}

test "presets may double until one's uses of others count for more than 100,000" {
  expect doubling(15).parse("@p2").text() == "l(l(x),r(x)),r(l(x),r(x))"
  expect refusal(() => doubling(each(16, 60)))
    == "the presets in @p16 of Node expand past max_expansion, 100000 fields"
}

test "the limit on a preset's uses is max_expansion, and not max_work" {
  presets = doubling_presets("x", 3)
  expect limited(presets, 20, max_work: each(0, 1_000_000)) succeeds
  expect refusal(() => limited(presets, 19))
    == "the presets in @p3 of Node expand past max_expansion, 19 fields"
}

test "names that a preset spells out count nothing" {
  expect limited(doubling_presets("{"l.".repeat(49)}x", 0), 19) succeeds
}
