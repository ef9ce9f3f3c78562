// A record's key comes along with its other fields.
import fieldmask { DifferentSchemas, Member, RecordType, Schema, SchemaError, nested, plain }
import ./helpers { answer }
import ./schemas { keyed_blog, small_blog }

test "a key has to be a field of its own type" {
  name = each("uid", "id", "Login", "manager.login", "")
  refusal = SchemaError.unknown_key(Member { record: "User", name })
  expect keyed_blog(user_key: name) fails refusal
  expect "{refusal}" == "the key '{name}' isn't a field of User"
}

test "a key can't hold records" {
  refusal = SchemaError.key_holds_records(Member { record: "User", name: "manager" })
  expect keyed_blog(user_key: "manager") fails refusal
  expect "{refusal}" == "the key 'manager' of User has to be a plain field"
}

test "schemas whose keys differ are different schemas" {
  mask = keyed_blog().parse("**")
  expect mask == keyed_blog().parse("**")

  other = each(keyed_blog(none, none), keyed_blog(post_key: none), keyed_blog(user_key: "email"))
  expect mask != other.parse("**")
  expect mask.union(other.parse("**")) fails DifferentSchemas {}
}

test "the root and each record on the way down get their keys" {
  mask = keyed_blog().parse("author.name")
  expect mask.text() == "id,author(name,login)"
  expect mask == keyed_blog().parse("id,author(name,login)")
  expect mask.wants("author.login") and not mask.wants("author.email")
  expect answer(keyed_blog(), "author.manager.name") == "id,author(login,manager(name,login))"
  expect answer(keyed_blog(), "comments.author.email") == "id,comments(author(email,login))"
}

test "keys come with defaults, wildcards and presets" {
  expect answer(keyed_blog(), "") == "id,title"
  expect answer(keyed_blog(), "*") == "id,title,author(name,email,login),comments(text)"
  expect answer(keyed_blog(), "author(@contact)") == "id,author(email,login)"
  expect answer(keyed_blog(), "author(-email)") == "id,author(name,login)"
}

test "a key doesn't bring in a record that has no wanted fields" {
  expect answer(keyed_blog(), "title,author(name,-name)") == "id,title"
  expect not keyed_blog().parse("title,author(name,-name)").wants("author")
  expect keyed_blog().parse("title,-title").is_empty()
  expect answer(keyed_blog(), each("title,-title", "-title", "author(-name,-email)")) == "-*"
}

test "a key that's asked for is a choice like any other" {
  expect answer(keyed_blog(), "id") == "id"
  expect answer(keyed_blog(), each("author.login", "author(*,-name,-email,-manager)"))
    == "id,author(login)"
}

test "a key is listed, and kept by trimming if the response has it" {
  mask = keyed_blog().parse("author.name")
  expect mask.wanted_fields() == [plain("id"), nested("author", "User")]
  expect mask.wanted_fields("author") == [plain("name"), plain("login")]

  response = `[{"title":"Tides","id":7,"author":{"login":"ann","name":"Ann","email":"a@x"}},`
    + `{"author":{"name":"Bo"}}]`
  expect mask.trim(response)
    == `[{"id":7,"author":{"login":"ann","name":"Ann"}},{"author":{"name":"Bo"}}]`
}

test "keys combine as other fields do" {
  (a, b) = (keyed_blog().parse("author.name"), keyed_blog().parse("title,author.email"))
  expect a.intersect(b).text() == "id,author(login)"
  expect a.union(b).text() == "id,title,author(name,email,login)"
}

test "a schema with no keys adds none" {
  mask = keyed_blog(none, none).parse("author.name")
  expect mask.text() == "author(name)"
  expect mask.intersect(keyed_blog().parse("author.name")) fails DifferentSchemas {}
  expect "{DifferentSchemas {}}" == "the masks come from different schemas"
}

test "an exclusion wins over a key, at its own path alone" {
  text = each("author(name,-login)", "-author.login,author.name", "author(-login,-email)")
  expect not keyed_blog().parse(text).wants("author.login")
  expect answer(keyed_blog(), text) == "id,author(name,-login)"
  expect answer(keyed_blog(), "author(-login,manager.name)")
    == "id,author(-login,manager(name,login))"
  expect answer(keyed_blog(), each("title,-id", "-id", "-id,title")) == "-id,title"
  expect small_blog().parse("title,-id").text() == "-id,title"
}

test "a client can't get a key that the service has excluded" {
  allowed = keyed_blog().parse("**,-author.login")
  mask = keyed_blog().parse(each("author.name", "author(name,login)")).intersect(allowed)
  expect mask.trim(`{"author":{"login":"ann","name":"Ann"}}`) == `{"author":{"name":"Ann"}}`
  expect not keyed_blog().parse(mask.text()).wants("author.login")
}

test "a mask whose keys were taken out reads back without them" {
  mask = keyed_blog().parse("author.name").without(keyed_blog().parse("author.email"))
  expect mask.text() == "-id,author(name,-login)"
  expect keyed_blog().parse(mask.text()) == mask
}

fn nodes(max_depth: Int) -> Schema {
  fields = [plain("id"), plain("x"), nested("l", "Node"), nested("r", "Node")]
  Schema.new([RecordType { name: "Node", fields, key: "id" }], "Node", max_depth, max_work: 10)
}

test "keys count no work, even at the highest depth limit" {
  expect nodes(100).parse("**").text() == "**"
  expect nodes(100).parse("l.r(**)").text() == "id,l(id,r(**))"
  expect nodes(100).parse("l.r.x").text() == "id,l(id,r(id,x))"
  expect nodes(100).parse("{"l.".repeat(99)}x").text() == "{"id,l(".repeat(99)}id,x{")".repeat(99)}"
}

test "a record that its keys make whole is the same as any whole one" {
  expect nodes(2).parse("x,l.x,r.x") == nodes(2).parse("**")
}
