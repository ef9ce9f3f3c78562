// Schemas whose presets double in size at each step.
import fieldmask { Field, Preset, RecordType, Schema, nested, plain }

pub fn node(more_fields: [Field] = []) -> RecordType {
  fields: List<Field> = [plain("x"), nested("l", "Node"), nested("r", "Node")]
  RecordType { name: "Node", fields: fields + more_fields }
}

// `p0` has the given text, `p1` is `l.@p0,r.@p0`, and so on.
pub fn doubling_presets(first: Str, last: Size) -> List<Preset> {
  List.filled_by(last + 1, n => {
    selection: Text = if n == 0 { first } else { "l.@p{n - 1},r.@p{n - 1}" }
    Preset { record: "Node", name: "p{n}", selection }
  })
}

// Each of the 2,048 nodes at the ends of `@p11` has 100 whole records of 1,000 fields.
pub fn wide() -> Schema {
  types = [
    node(List.filled_by(100, n => nested("w{n}", "Row"))),
    RecordType { name: "Row", fields: List.filled_by(1000, n => plain("f{n}")) },
  ]

  Schema.new(types, "Node", 15, doubling_presets("*", 11))
}
