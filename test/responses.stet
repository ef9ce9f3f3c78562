// Lists and trims through the built package at real sizes: megabytes of JSON, the highest depth
// limit, the deepest nesting, and records with many thousands of fields.
import fieldmask { Mask, RecordType, ResponseError, Schema, nested, plain }
import /tests/schemas { all_nodes, sample_mask, sample_post }
import ./checks { check_quickly }

fn list_of(count: Size, item: Str) -> Text { "[{"{item},".repeat(max(count - 1, 0))}{item}]" }

fn many_posts() {
  mask = sample_mask()
  kept = `{"id":7,"author":{"name":"Ann"},"comments":[{"text":"Hi","replies":[{"text":"Yo"}]},{}]}`
  response = list_of(20_000, sample_post)
  check_quickly("20,000 posts", () => mask.trim(response) == list_of(20_000, kept))

  halves = list_of(200_000, `{"id":"\ud83d"}`)
  check_quickly("200,000 halves of surrogate pairs", () => mask.trim(halves) == halves)
}

fn response_error(mask: Mask, response: Str) -> ResponseError? {
  _ = mask.trim(response) catch ResponseError(e) { return e }
  none
}

fn deepest() {
  fields = [plain("id"), nested("l", "Node"), nested("r", "Node")]
  mask = all_nodes()
  check_quickly("listing **", () => mask.wanted_fields() == fields)

  opener = `{"id":1,"l":[`
  check_quickly("120 nodes in lists", () => {
    mask.trim(opener.repeat(120) + `]}`.repeat(120))
      == opener.repeat(99) + `{"id":1}` + `]}`.repeat(99)
  })

  mistake = "[".repeat(157) + `{"l":`.repeat(99) + "0" + `}`.repeat(99) + "]".repeat(157)
  check_quickly("a mistake under 256 levels", () => {
    response_error(mask, mistake)
      == ResponseError.expected_record("[0]".repeat(157) + ".l".repeat(99))
  })

  check_quickly("a million levels", () => {
    response_error(mask, "[".repeat(1_000_000) + "]".repeat(1_000_000))
      == ResponseError.nested_too_deeply
  })
}

// There's no room for `next` inside the root's, so those fields' slots aren't their positions.
fn widest() {
  names = List.filled_by(20_000, n => "f{n}")
  fields = [nested("next", "Row")] + names.map(name => plain(name))
  mask = Schema.new([RecordType { name: "Row", fields }], "Row", max_depth: 2).parse("next(*,-f0)")
  check_quickly("listing 20,000 fields", () => mask.wanted_fields("next") == fields[2..])

  members = names.map(name => "\"{name}\":0")
  (rows, kept) =
    (list_of(20, "\{{members.join(",")}\}"), list_of(20, "\{{members[1..].join(",")}\}"))
  check_quickly("20 rows of 20,000 fields", () => mask.trim(rows, "next") == kept)

  sparse = list_of(400_000, `{"f19999":0}`)
  check_quickly("400,000 rows of one of those fields", () => mask.trim(sparse, "next") == sparse)
}

fn main() {
  many_posts()
  deepest()
  widest()
}
