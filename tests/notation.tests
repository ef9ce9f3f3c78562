import fieldmask { RecordType, Schema, SelectionError, nested, plain }
import ./helpers { answer }
import ./schemas { blog }

test "paths and groups name the same fields, in any order and any number of times" {
  text = each(
    "id,author(name,posts(title))",
    "author.posts.title,author.name,id",
    "author(posts.title),id,id,author(name),author.posts(title)",
    " id ,\n\tauthor ( name , posts . title ) ",
  )

  expect answer(blog(), text) == "id,author(name,posts(title))"
  expect blog().parse(text) == blog().parse("id,author(name,posts(title))")
}

test "a record with no group means its defaults" {
  expect answer(blog(), each("", " \n")) == "id,title"
  expect answer(blog(), "author") == "author(id,name)"
  expect answer(blog(), "author,author.email") == "author(id,name,email)"
  expect answer(blog(), "comments") == "comments(text,author(id,name))"
  expect answer(blog(), "comments.author.email,comments") == "comments(text,author(id,name,email))"
}

test "a type that lists no defaults has its plain fields as defaults" {
  fields = [plain("first-name"), nested("$parent", "Person"), plain("größe")]
  people = Schema.new([RecordType { name: "Person", fields }], "Person", 3)
  expect people.parse("").text() == "first-name,größe"
  expect people.parse("$parent,größe").text() == "$parent(first-name,größe),größe"
}

test "defaults stop at the depth limit" {
  expect answer(blog(max_depth: 2), "comments") == "comments(text)"

  fields = [plain("id"), plain("note"), nested("next", "Link")]
  links = Schema.new([RecordType { name: "Link", fields, defaults: ["id", "next"] }], "Link", 3)
  expect links.parse("").text() == "id,next(id,next(id))"
}

test "one star names each field, so nested records get their defaults" {
  expect answer(blog(), "*") == "id,title,body,author(id,name),comments(text,author(id,name))"
  expect answer(blog(), each("author(*)", "author.*")) == "author(id,name,email,posts(id,title))"
  expect answer(blog(), "author(posts.body,*)") == "author(id,name,email,posts(id,title,body))"
}

test "two stars name everything, down to the depth limit" {
  mask = blog().parse("comments.**")
  expect mask.wants("comments.replies.author.email")
  expect not mask.wants(each("id", "comments.replies.author.posts"))
  expect mask.text() == "comments(**)"
  expect answer(blog(max_depth: 100), "**,id,author.name") == "**"
}

test "wildcards pass over records that the depth limit leaves no room for" {
  expect answer(blog(max_depth: 1), each("*", "**")) == "id,title,body"
  expect answer(blog(max_depth: 2), each("author.*", "author.**")) == "author(id,name,email)"
}

test "a wildcard and the fields that it stands for print identically" {
  text =
    each("**", "*,author.*,comments.*", "id,title,body,author(id,name,email),comments(email,text)")
  expect answer(blog(max_depth: 2), text) == "**"
}

test "only the whitespace that's skipped between names makes a selection blank" {
  expect answer(blog(), " \t\n\u{c}\r") == "id,title"
  expect blog().parse("\u{b}") fails SelectionError { problem: :expected_field, offset: 0, .. }

  // These look blank, but a field can have any of them as its name.
  name = each("\u{a0}", "\u{200b}", "\u{feff}")
  expect blog().parse(name) fails SelectionError { problem: :unknown_field(_), offset: 0, .. }

  fields = [plain("id"), plain(name)]
  odd = Schema.new([RecordType { name: "Odd", fields, defaults: ["id"] }], "Odd", 1)
  expect odd.parse(name).text() == name
}
