import fieldmask { SelectionError }
import ./helpers { answer }
import ./schemas { blog }
import ./world { boxes }

test "the spec's example" {
  expect answer(blog(), "id,author(name),comments(*,-email)")
    == "id,author(name),comments(text,author(id,name),replies(text,author(id,name)))"
}

test "an exclusion wins wherever it's written" {
  text = each(
    "author(name,email,-email)",
    "author(-email,name,email)",
    "-author.email,author(name,email)",
    "author(name,email),-author(email)",
    "author(-email),author.email,author.name",
    "author.name,author(-email)",
  )

  expect answer(blog(), text) == "author(name)"
}

test "excluding a record removes all of it, and not just its defaults" {
  expect answer(blog(), "id,author(email,posts.body),{each("-author", "-author.*", "-author(**)")}")
    == "id"
  expect answer(blog(), "id,author(email,posts.body,-*)") == "id"
}

test "an exclusion applies only at its own path" {
  mask = blog().parse("**,-author.email")
  expect not mask.wants("author.email")
  expect mask.wants(each("comments.author.email", "author.posts.author.email"))
  expect mask.text() == "id,title,body,author(id,name,posts(**)),comments(**)"
}

test "a record with nothing but exclusions starts from its defaults" {
  expect answer(blog(), "-title") == "id"
  expect answer(blog(), "author(-id)") == "author(name)"
  expect answer(blog(), "comments(author(-id))") == "comments(author(name))"
  expect answer(blog(), "comments(-author.id)") == "comments(text,author(name))"
}

test "excluding part of a record doesn't ask for the rest of it" {
  expect answer(blog(), each("-author.id", "-author(id)")) == "id,title"
}

test "a record with no room under the depth limit can still be excluded" {
  expect answer(blog(max_depth: 2), "author(*,-posts)") == "author(id,name,email)"
}

test "a record with only exclusions needs as much room as its bare name does" {
  text = each("a,box", "a,box(-node)")
  expect boxes(3).schema().parse(text) fails SelectionError { problem: :too_deep(3), offset: 2, .. }
  expect boxes(4).schema().parse(text).text() == "box(lid(pair(y))),a"
}

test "a selection that leaves nothing prints as one that reads back as nothing" {
  expect answer(blog(), each("id,-id", "-*", "**,-**", "author(name,-name)")) == "-*"
  expect not blog().parse("author(name,-name)").wants("author")
}
