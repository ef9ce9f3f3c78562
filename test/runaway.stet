// Times the refusal of things that are short to write, and would take gigabytes to write out.
import fieldmask { Field, Mask, Preset, RecordType, Schema, nested, plain }

fn check(is_right: Bool, what: Str) {
  if not is_right { panic("wrong answer for {what}") }
}

fn node(more_fields: [Field] = []) -> RecordType {
  fields: List<Field> = [plain("x"), nested("l", "Node"), nested("r", "Node")]
  RecordType { name: "Node", fields: fields + more_fields }
}

// `p0` has the given text, `p1` is `l.@p0,r.@p0`, and so on.
fn doubling_presets(first: Str, last: Size) -> List<Preset> {
  List.filled_by(last + 1, n => {
    selection: Text = if n == 0 { first } else { "l.@p{n - 1},r.@p{n - 1}" }
    Preset { record: "Node", name: "p{n}", selection }
  })
}

fn plain_fields(count: Size) -> List<Field> { List.filled_by(count, n => plain("f{n}")) }

// Each of the 2,048 nodes at the ends of `@p11` has 100 rows.
fn wide(take row: List<Field>, first_preset: Str, max_depth: Int) -> Schema {
  types = [
    node(List.filled_by(100, n => nested("w{n}", "Row"))),
    RecordType { name: "Row", fields: row },
  ]

  Schema.new(types, "Node", max_depth, doubling_presets(first_preset, 11))
}

fn is_refused(mask: Mask, max_bytes: Size) -> Bool {
  _ = mask.text_within(max_bytes) catch _ { return true }
  false
}

fn refuse_to_print(schema: Schema, what: Str) {
  start = Clock.monotonic()
  check(is_refused(schema.parse("@p11"), 1_000_000), what)
  check(Clock.monotonic() - start < 1s, "the time to refuse {what}")
}

// A whole record takes one place in a mask. These are the ways in which it can cost far more than
// that to print: by the text that it has, or by the fields that add nothing to its text.
fn long_texts() {
  refuse_to_print(wide(plain_fields(1000), "*", 15), "rows of 1,000 fields")
  refuse_to_print(wide([plain("f".repeat(5000))], "*", 15), "rows with one long name")

  too_deep = List.filled_by(50_000, n => nested("n{n}", "Node"))
  refuse_to_print(wide(too_deep + [plain("f")], "**,-x", 13), "rows of records that have no room")

  deep = plain_fields(50_000) + [nested("n", "Node")]
  refuse_to_print(wide(deep, "**,-x", 15), "wide rows that print as **")
}

fn doubling(last: Size) {
  start = Clock.monotonic()
  _ = Schema.new([node()], "Node", 100, doubling_presets("x", last)) catch e {
    check(e is :preset_too_large(it, 100_000) and it.name == "p16", "presets up to p{last}")
    return check(Clock.monotonic() - start < 1s, "the time to refuse presets up to p{last}")
  }

  check(false, "presets up to p{last}")
}

fn main() {
  long_texts()
  doubling(16)
  doubling(60)
}
