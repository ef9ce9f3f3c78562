import fieldmask { SelectionError }
import ./blog { blog, standard }
import ./world { boxes }

test "the spec's example" {
  expect standard("id,author(name),comments(*,-email)")
    == "id,author(name),comments(text,author(id,name),replies(text,author(id,name)))"
}

test "an exclusion wins wherever it's written" {
  text = each(
    "author(name,email,-email)",
    "author(-email,name,email)",
    "-author.email,author(name,email)",
    "author(name,email),-author(email)",
    "author(-email),author.email,author.name",
    "author.name,author(-email)",
  )

  expect standard(text) == "author(name)"
}

test "excluding a record removes all of it, and not just its defaults" {
  expect standard("id,author(email,posts.body),{each("-author", "-author.*", "-author(**)")}")
    == "id"
  expect standard("id,author(email,posts.body,-*)") == "id"
}

test "an exclusion applies only at its own path" {
  mask = blog().parse("**,-author.email")
  expect not mask.wants("author.email")
  expect mask.wants(each("comments.author.email", "author.posts.author.email"))
  expect mask.text() == "id,title,body,author(id,name,posts(**)),comments(**)"
}

test "a record with nothing but exclusions starts from its defaults" {
  expect standard("-title") == "id"
  expect standard("author(-id)") == "author(name)"
  expect standard("comments(author(-id))") == "comments(author(name))"
  expect standard("comments(-author.id)") == "comments(text,author(name))"
}

test "excluding part of a record doesn't ask for the rest of it" {
  expect standard(each("-author.id", "-author(id)")) == "id,title"
}

test "a record with no room under the depth limit can still be excluded" {
  expect standard("author(*,-posts)", max_depth: 2) == "author(id,name,email)"
}

test "a record with only exclusions needs as much room as its bare name does" {
  text = each("a,box", "a,box(-node)")
  expect boxes(3).schema().parse(text) fails SelectionError { problem: :too_deep(3), offset: 2, .. }
  expect boxes(4).schema().parse(text).text() == "box(lid(pair(y))),a"
}

test "a selection that leaves nothing prints as one that reads back as nothing" {
  expect standard(each("id,-id", "-*", "**,-**", "author(name,-name)")) == "-*"
  expect not blog().parse("author(name,-name)").wants("author")
}
