// The calls together, on a schema that has both keys and a recursive type.
import fieldmask { Preset, RecordType, Schema, nested, plain }
import ./helpers { answer, refusal }

fn staff_types(take user_key: Text? = "login") -> List<RecordType> {
  [
    RecordType {
      name: "Post",
      fields: [plain("id"), plain("title"), nested("author", "User")],
      key: "id",
    },
    RecordType {
      name: "User",
      fields: [plain("name"), plain("email"), plain("login"), nested("manager", "User")],
      defaults: ["name"],
      key: user_key,
    },
  ]
}

fn staff() -> Schema { Schema.new(staff_types(), "Post", 3) }

test "hiding covers just the path that it names" {
  expect staff().parse_hidden("author").text() == "-id,author(**)"
  expect staff().parse("**").without(staff().parse_hidden("author.email")).text()
    == "id,title,author(name,login,manager(name,email,login))"
}

test "a record with no room can be hidden but not asked for, and a name past the limit can't" {
  expect staff().parse_hidden("author.manager.manager").is_empty()
  expect answer(staff(), "author.manager.manager")
    == "column 16: this goes past the depth limit of 3"
  expect refusal(() => staff().parse_hidden("author.manager.manager.name"))
    == "column 24: this goes past the depth limit of 3"
}

test "the standard form of hidden fields reads back as an ordinary selection" {
  hidden = staff().parse_hidden("author.email")
  expect hidden.text() == "-id,author(email,-login)"
  expect staff().parse(hidden.text()) == hidden
  expect refusal(() => staff().parse_hidden(hidden.text()))
    == "column 1: an exclusion can't be inside another"
}

test "hidden fields, and what's left without them, list and trim as any mask does" {
  response = `{"title":"T","id":7,"author":{"email":"a@x","login":"ann","manager":{"email":"b@x"}}}`
  hidden = staff().parse_hidden("author.email")
  expect hidden.trim(response) == `{"author":{"email":"a@x"}}`
  expect hidden.wanted_fields() == [nested("author", "User")]

  rest = staff().parse("**").without(hidden)
  expect rest.trim(response)
    == `{"title":"T","id":7,"author":{"login":"ann","manager":{"email":"b@x"}}}`
  expect rest.wanted_fields("author") == [plain("name"), plain("login"), nested("manager", "User")]
}

test "a text that was printed before a key was declared gets that key" {
  expect answer(Schema.new(staff_types(user_key: none), "Post", 3), "author.name")
    == "id,author(name)"
  expect answer(staff(), each("author.name", "id,author(name)")) == "id,author(name,login)"
}

test "presets and max_expansion don't make another schema" {
  presets = [Preset { record: "User", name: "contact", selection: "email" }]
  other = Schema.new(staff_types(), "Post", 3, presets, max_expansion: 50)
  expect other.parse("title") == staff().parse("title")
  expect staff().parse("title").union(other.parse("author.@contact")).text()
    == "id,title,author(email,login)"
}

test "the order of the types does make another schema" {
  title = Schema.new(staff_types().reversed(), "Post", 3).parse("title")
  expect title != staff().parse("title")
  expect refusal(() => staff().parse("title").union(title))
    == "the masks come from different schemas"
}
