import fieldmask { Member, RecordType, Schema, SelectionError, nested, plain }
import ./blog { blog }

test "a mask wants its plain fields and the records around them" {
  mask = blog().parse("id,author.posts.title")
  expect mask.wants(each("id", "author", "author.posts", "author.posts.title"))
  expect not mask.wants(each("title", "author.id", "author.posts.author", "comments.text"))
}

test "nothing past the depth limit is wanted" {
  mask = blog(2).parse("id,title,body,author(id,name,email),comments(text,email)")
  expect mask.wants("author.email")
  expect not mask.wants(each("author.posts", "author.posts.id", "comments.replies.replies.text"))
}

test "a field that's too deep doesn't shift the ones that are declared after it" {
  fields = [nested("next", "Link"), plain("a"), plain("b")]
  mask = Schema.new([RecordType { name: "Link", fields }], "Link", 2).parse("next.a")
  expect mask.wants("next.a") and not mask.wants("next.b") and not mask.wants("next.next")
}

test "asking about a path that isn't in the schema is an error" {
  mask = blog(2).parse("id")
  expect mask.wants("author.posts.titel") fails SelectionError {
    problem: :unknown_field(Member { record: "Post", name: "titel" }),
    offset: 13,
    ..,
  }

  expect mask.wants("id.x") fails SelectionError { problem: :no_children(_), offset: 2, .. }
  expect mask.wants("") fails SelectionError { problem: :expected_field, offset: 0, .. }
  expect mask.wants("id,title") fails SelectionError { problem: :expected_dot, offset: 2, .. }
}
