// What a saved rule means once the schema has grown. README.md's advice rests on these.
import fieldmask { Schema }
import ./schemas { small_blog }

fn with_password() -> Schema { small_blog(more_user_fields: ["password"]) }

test "a standard form is good only for the schema that printed it" {
  printed = small_blog().parse("title,author(name,email)").text()
  expect printed == "**"
  expect with_password().parse(printed).wants("author.password")
}

test "a rule that spells out its plain fields doesn't get a new one" {
  expect with_password().parse("title,author(name,email)").text()
    == "id,title,author(name,email,login)"
}

test "a record that's hidden by its own name has its new fields hidden too" {
  expect with_password().parse_hidden("author").wants("author.password")
}
