// Lists and trims through the built package at real sizes: megabytes of JSON, the highest depth
// limit, the deepest nesting, and records with many thousands of fields.
import fieldmask { Mask, RecordType, ResponseError, Schema, nested, plain }

fn check_quickly<E>(what: Str, is_right: fn() -> Bool fails E) fails E {
  start = Clock.monotonic()
  if not is_right() { panic("wrong answer for {what}") }
  taken = Clock.monotonic() - start
  Console.print("{what}: {taken}")
  if taken >= 1s { panic("{what} should take under a second") }
}

fn list_of(count: Size, item: Str) -> Text { "[{"{item},".repeat(max(count - 1, 0))}{item}]" }

fn many_posts() {
  post_fields = ["id", "title", "meta"].map(name => plain(name))
    + [nested("author", "User"), nested("comments", "Comment")]
  types = [
    RecordType { name: "Post", fields: post_fields },
    RecordType {
      name: "User",
      fields: [plain("id"), plain("name"), plain("email"), nested("manager", "User")],
      defaults: ["id", "name"],
    },
    RecordType {
      name: "Comment",
      fields: [plain("text"), plain("email"), nested("replies", "Comment")],
      defaults: ["text"],
    },
  ]

  mask = Schema.new(types, "Post", max_depth: 3).parse("id,author(name),comments(*,-email)")
  post = `{"title":"Tides","id":7,"token":"s3",`
    + `"author":{"id":1,"name":"Ann","email":"a@x","manager":null},"comments":[`
    + `{"text":"Hi","email":"b@x","replies":[{"text":"Yo","replies":[{"text":"Deep"}]}]},`
    + `{"email":"c@x"}]}`
  kept = `{"id":7,"author":{"name":"Ann"},"comments":[{"text":"Hi","replies":[{"text":"Yo"}]},{}]}`
  response = list_of(20_000, post)
  check_quickly("20,000 posts", () => mask.trim(response) == list_of(20_000, kept))

  halves = list_of(200_000, `{"id":"\ud83d"}`)
  check_quickly("200,000 halves of surrogate pairs", () => mask.trim(halves) == halves)
}

fn refusal(mask: Mask, response: Str) -> ResponseError? {
  _ = mask.trim(response) catch ResponseError(e) { return e }
  none
}

// Each node has two children, so `**` stands for about 2^100 paths.
fn deepest() {
  fields = [plain("id"), nested("l", "Node"), nested("r", "Node")]
  mask = Schema.new([RecordType { name: "Node", fields }], "Node", max_depth: 100).parse("**")
  check_quickly("listing **", () => mask.wanted_fields() == fields)

  opener = `{"id":1,"l":[`
  check_quickly("120 nodes in lists", () => {
    mask.trim(opener.repeat(120) + `]}`.repeat(120))
      == opener.repeat(99) + `{"id":1}` + `]}`.repeat(99)
  })

  mistake = "[".repeat(157) + `{"l":`.repeat(99) + "0" + `}`.repeat(99) + "]".repeat(157)
  check_quickly("a mistake under 256 levels", () => {
    refusal(mask, mistake) == ResponseError.expected_record("[0]".repeat(157) + ".l".repeat(99))
  })

  check_quickly("a million levels", () => {
    refusal(mask, "[".repeat(1_000_000) + "]".repeat(1_000_000)) == ResponseError.nested_too_deeply
  })
}

// There's no room for `next` inside the root's, so those fields' slots aren't their positions.
fn widest() {
  names = List.filled_by(20_000, n => "f{n}")
  fields = [nested("next", "Row")] + names.map(name => plain(name))
  mask = Schema.new([RecordType { name: "Row", fields }], "Row", max_depth: 2).parse("next(*,-f0)")
  check_quickly("listing 20,000 fields", () => mask.wanted_fields("next") == fields[2..])

  members = names.map(name => "\"{name}\":0")
  (rows, kept) =
    (list_of(20, "\{{members.join(",")}\}"), list_of(20, "\{{members[1..].join(",")}\}"))
  check_quickly("20 rows of 20,000 fields", () => mask.trim(rows, "next") == kept)

  sparse = list_of(400_000, `{"f19999":0}`)
  check_quickly("400,000 rows of one of those fields", () => mask.trim(sparse, "next") == sparse)
}

fn main() {
  many_posts()
  deepest()
  widest()
}
