import fieldmask { Member, Preset, Schema, SelectionError }
import ./helpers { answer, refusal }
import ./schemas { blog_types }

fn with_presets(presets: [(Str, Str, Str)], max_depth: Int = 4) -> Schema {
  declared = presets.map(((record, name, selection)) => Preset { record, name, selection })
  Schema.new(blog_types(), "Post", max_depth, declared)
}

fn cards() -> Schema {
  with_presets([
    ("User", "card", "name,email"),
    ("User", "private", "email,posts"),
    ("User", "safe", "-@private"),
    ("Post", "card", "title,author(@card)"),
    ("Post", "thread", "id,comments(text,replies(text,replies.text))"),
  ])
}

test "a preset stands for its selection, in the type that declares it" {
  expect answer(cards(), "@card") == "title,author(name,email)"
  expect answer(cards(), each("id,author(@card)", "author.@card,id")) == "id,author(name,email)"
  expect answer(cards(), "@card,-author.email,body") == "title,body,author(name)"
}

test "an exclusion in a preset wins too" {
  expect answer(cards(), each("author(email,name,@safe)", "author.@safe,author(name,email)"))
    == "author(name)"
  expect answer(cards(), "author(@safe)") == "author(id,name)"
}

test "a preset can be excluded, unless it has exclusions" {
  expect answer(cards(), "author(**,-@private)") == "author(id,name)"
  expect cards().parse("id,-author(@safe)") fails SelectionError {
    problem: :nested_exclusion,
    offset: 11,
    ..,
  }
}

test "a preset stops at the depth limit" {
  expect answer(cards(), "author.posts.@thread") == "author(posts(id,comments(text)))"
  expect cards().parse("author.posts.author.posts.@card") fails SelectionError {
    problem: :too_deep(4),
    offset: 26,
    ..,
  }
}

test "an unknown preset is an error at its sign" {
  expect cards().parse("author(id, @thread)") fails SelectionError {
    problem: :unknown_preset(Member { record: "User", name: "thread" }),
    offset: 11,
    ..,
  }

  expect cards().parse(each("@", "@ card")) fails SelectionError {
    problem: :unknown_preset(_),
    offset: 0,
    ..,
  }

  expect cards().parse("@card(id)") fails SelectionError { problem: :expected_comma, offset: 5, .. }
}

test "presets are checked when they're declared" {
  expect refusal(() => with_presets([("Page", "a", "id")])) == "the type Page isn't declared"
  expect refusal(() => with_presets([("Post", "@a", "id")]))
    == "'@a' in Post can't be written in a selection"
  expect refusal(() => with_presets([("Post", "a", "id"), ("Post", "a", "id")]))
    == "'a' is declared twice in Post"
  expect refusal(() => with_presets([("Post", "a", "")]))
    == "in the preset @a of Post, column 1: expected a field"
  expect refusal(() => with_presets([("User", "a", "id,title")]))
    == "in the preset @a of User, column 4: User has no field 'title'"

  expect refusal(() => with_presets([("Post", "a", "@a")]))
    == "in the preset @a of Post, column 1: Post has no preset '@a'"
}

test "presets that double at each step stay within the depth limit" {
  var presets: List<Preset> = [Preset { record: "Comment", name: "0", selection: "text" }]
  for n in 1..=200 {
    selection = "@{n - 1},@{n - 1},replies(@{n - 1})"
    presets.push(Preset { record: "Comment", name: "{n}", selection })
  }

  mask = Schema.new(blog_types(), "Comment", 3, presets).parse("@200")
  expect mask.text() == "text,replies(text,replies(text))"
}
