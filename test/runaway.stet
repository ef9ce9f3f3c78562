// Times the refusal of things that are short to write, and would take gigabytes to write out.
import fieldmask { Mask, Schema, nested, plain }
import /tests/schemas { doubling, plain_fields, wide }
import ./checks { check }

fn is_refused(mask: Mask, max_bytes: Size) -> Bool {
  _ = mask.text_within(max_bytes) catch _ { return true }
  false
}

fn refuse_to_print(schema: Schema, what: Str) {
  start = Clock.monotonic()
  check(is_refused(schema.parse("@p11"), 1_000_000), what)
  check(Clock.monotonic() - start < 1s, "the time to refuse {what}")
}

// A whole record takes one place in a mask. These are the ways in which it can cost far more than
// that to print: by the text that it has, or by the fields that add nothing to its text.
fn long_texts() {
  refuse_to_print(wide(plain_fields(1000), "*", 15), "rows of 1,000 fields")
  refuse_to_print(wide([plain("f".repeat(5000))], "*", 15), "rows with one long name")

  too_deep = List.filled_by(50_000, n => nested("n{n}", "Node"))
  refuse_to_print(wide(too_deep + [plain("f")], "**,-x", 13), "rows of records that have no room")

  deep = plain_fields(50_000) + [nested("n", "Node")]
  refuse_to_print(wide(deep, "**,-x", 15), "wide rows that print as **")
}

fn refuse_doubling(last: Size) {
  start = Clock.monotonic()
  _ = doubling(last) catch e {
    check(e is :preset_too_large(it, 100_000) and it.name == "p16", "presets up to p{last}")
    return check(Clock.monotonic() - start < 1s, "the time to refuse presets up to p{last}")
  }

  check(false, "presets up to p{last}")
}

fn main() {
  long_texts()
  refuse_doubling(16)
  refuse_doubling(60)
}
