import fieldmask { Mask, RecordType, ResponseError, Schema, SelectionError, nested, plain }
import ./schemas { all_nodes, posts, sample_mask, sample_post }

// Returns the trimmed response, or else the error's message.
fn trimmed(mask: Mask, response: Str, path: Str = "") -> Text {
  mask.trim(response, path) catch e { "{e}" }
}

fn trimmed_by(selection: Str, response: Str) -> Text { trimmed(posts().parse(selection), response) }

fn in_lists(levels: Int, inner: Str) -> Text { "[".repeat(levels) + inner + "]".repeat(levels) }

test "an object keeps just its wanted members, in the order they came" {
  expect sample_mask().trim(sample_post)
    == `{"id":7,"author":{"name":"Ann"},"comments":[{"text":"Hi","replies":[{"text":"Yo"}]},{}]}`
  expect trimmed_by("", sample_post) == `{"title":"Tides","id":7}`
  expect trimmed_by("id,comments(text,-text)", sample_post) == `{"id":7}`
  expect trimmed_by("-*", sample_post) == `{}`
}

test "** drops what's undeclared or past the depth limit" {
  expect trimmed_by("**", sample_post)
    == `{"title":"Tides","id":7,`
      + `"author":{"id":1,"name":"Ann","email":"a@x","manager":null},`
      + `"comments":[{"text":"Hi","email":"b@x","replies":[{"text":"Yo"}]},{"email":"c@x"}]}`
  expect trimmed_by("**", `{"author":{"manager":{"manager":5,"id":2}}}`)
    == `{"author":{"manager":{"id":2}}}`
}

test "a combined mask trims the original and a trimmed response alike" {
  mask = posts().parse("title,author(*)").intersect(posts().parse("**,-author.email"))
  expected = `{"title":"Tides","author":{"id":1,"name":"Ann","manager":null}}`
  expect mask.trim(each(sample_post, trimmed_by("**", sample_post), expected)) == expected
}

test "lists, nulls and plain values are kept as they are, without whitespace" {
  response = `[ {"id": 9007199254740993, "meta": {"token": [1.50, 1E400, "a b"]}}, null, `
    + `[{"id":2,"Id":3," id":4,"author.name":"x"}], [] ]`
  expect trimmed_by("**", response)
    == `[{"id":9007199254740993,"meta":{"token":[1.50,1E400,"a b"]}},null,[{"id":2}],[]]`
  expect trimmed_by("id", "\r\n\t null ") == "null"
}

test "a string keeps its characters, and even half a surrogate pair" {
  kept = each(`"\"\\\n\u0000é😀"`, `"a\ud83d"`, `{"\udc00":"\ude00\ud83d"}`, `-0.0e-0`)
  expect trimmed_by("meta", `{"meta":` + kept + `}`) == `{"meta":` + kept + `}`
  expect trimmed_by("meta", `{"meta":"\u00e9\/\ud83d\ude00"}`) == `{"meta":"é/😀"}`
}

test "names are matched once their escapes are read" {
  expect sample_mask().trim(`{"author":{"n\u0061me":"Ann","\u0065mail":"a@x"}}`)
    == `{"author":{"name":"Ann"}}`
}

test "a declared name may look like JSON, or like a place in a list" {
  fields = [plain(`a"\`), nested("[0]", "Odd")]
  mask = Schema.new([RecordType { name: "Odd", fields }], "Odd", 3).parse("**")
  expect mask.trim(`{"[0]":{"a\"\\":1,"a":2}}`) == `{"[0]":{"a\"\\":1}}`
  expect trimmed(mask, `{"[0]":{"[0]":[1]}}`) == "[0].[0][0]: expected a record"
}

test "a plain value in place of a wanted record is an error at the first such place" {
  response = `{"author":"Ann <a@x>","comments":true}`
  expect trimmed(sample_mask(), response) == "author: expected a record"
  expect trimmed_by("id", response) == `{}`
  expect trimmed(sample_mask(), `{"comments":true,"author":1}`) == "comments: expected a record"
  expect trimmed(sample_mask(), `[{"id":1},{"comments":[{},null,5]}]`)
    == "[1].comments[2]: expected a record"
  expect trimmed_by(each("id", "-*"), each("7", `"a"`, "false")) == "expected a record"
}

test "text that isn't JSON is refused, even in a part that isn't wanted" {
  response = each(
    "",
    `{"author":5,}`,
    `{"id":1,"token":{"a":1,"a":2}}`,
    `{"id":1,"\u0069d":1}`,
    `{"meta":{"\ud800":1,"\ud801":2}}`,
    `{"token":01}`,
    `{"token":"\x"}`,
    `{"token":NaN}`,
    `{} {}`,
    "\u{feff}\{\}",
    in_lists(255, `{"a":1,"a":2}`),
  )

  expect trimmed(sample_mask(), response) == "the response isn't valid JSON"
}

test "a response may have 256 levels, anywhere, and no more" {
  mask = sample_mask()
  deepest = each(in_lists(256, ""), in_lists(256, "null"), `{"id":` + in_lists(255, "1") + `}`)
  expect mask.trim(deepest) == deepest
  expect mask.trim(`{"token":` + in_lists(255, "") + `}`) == `{}`

  for response in [
    in_lists(257, ""),
    in_lists(256, `{}`),
    `{"id":` + in_lists(256, "") + `}`,
    `{"author":5,"token":` + in_lists(256, "") + `}`,
  ] {
    expect trimmed(mask, response) == "the response is nested too deeply"
  }
}

test "trimming can start at a record's path" {
  mask = sample_mask()
  expect mask.trim(`[{"text":"Hi","email":"b@x","id":7}]`, "comments") == `[{"text":"Hi"}]`
  expect trimmed(mask, `[{"replies":[0]}]`, "comments") == "[0].replies[0]: expected a record"

  for path in ["author.manager", "comments.replies.replies"] {
    expect mask.trim(`{"name":"Bo","text":"Hi","replies":0}`, path) == `{}`
    expect trimmed(mask, `[null,0]`, path) == "[1]: expected a record"
  }
}

test "a bad response and a bad path fail with different types" {
  mask = sample_mask()
  expect mask.trim("") fails ResponseError.invalid_json
  expect mask.trim(`{"author":1}`) fails ResponseError.expected_record("author")
  expect mask.trim("", "author.nmae") fails SelectionError { column: 8, .. }
  expect trimmed(mask, `{}`, "author.name") == "column 8: 'name' in User has no fields inside it"
}

test "lists don't count toward the depth limit, and ** isn't written out" {
  opener = `{"id":1,"l":[`
  expect all_nodes().trim(opener.repeat(120) + `]}`.repeat(120))
    == opener.repeat(99) + `{"id":1}` + `]}`.repeat(99)
}
