import fieldmask {
  DifferentSchemas, Mask, Member, RecordType, Schema, SelectionError, nested, plain,
}
import ./schemas { blog, blog_types }

fn mask_of(text: Str) -> Mask { blog().parse(text) }

test "a mask wants its plain fields and the records around them" {
  mask = blog().parse("id,author.posts.title")
  expect mask.wants(each("id", "author", "author.posts", "author.posts.title"))
  expect not mask.wants(each("title", "author.id", "author.posts.author", "comments.text"))
}

test "nothing past the depth limit is wanted" {
  mask = blog(2).parse("id,title,body,author(id,name,email),comments(text,email)")
  expect mask.wants("author.email")
  expect not mask.wants(each("author.posts", "author.posts.id", "comments.replies.replies.text"))
}

test "a field that's too deep doesn't shift the ones that are declared after it" {
  fields = [nested("next", "Link"), plain("a"), plain("b")]
  mask = Schema.new([RecordType { name: "Link", fields }], "Link", 2).parse("next.a")
  expect mask.wants("next.a") and not mask.wants("next.b") and not mask.wants("next.next")
}

test "asking about a path that isn't in the schema is an error" {
  mask = blog(2).parse("id")
  expect mask.wants("author.posts.titel") fails SelectionError {
    problem: :unknown_field(Member { record: "Post", name: "titel" }),
    offset: 13,
    ..,
  }

  expect mask.wants("id.x") fails SelectionError { problem: :no_children(_), offset: 2, .. }
  expect mask.wants("") fails SelectionError { problem: :expected_field, offset: 0, .. }
  expect mask.wants("id,title") fails SelectionError { problem: :expected_dot, offset: 2, .. }
}

test "masks combine as sets of fields" {
  asked = mask_of("id,author(name,email)")
  allowed = mask_of("id,title,author(**,-email,-posts)")
  expect asked.intersect(allowed).text() == "id,author(name)"
  expect asked.union(allowed).text() == "id,title,author(id,name,email)"
  expect asked.without(allowed).text() == "author(email)"
  expect not asked.is_subset_of(allowed) and asked.intersect(allowed).is_subset_of(allowed)
}

test "a record that's left with no fields isn't wanted" {
  common = mask_of("author.id").intersect(mask_of("author.name"))
  expect common.is_empty() and not common.wants("author") and common == mask_of("-*")
}

test "two halves make the whole" {
  expect mask_of("**,-comments.author.id").union(mask_of("comments.author.id")) == mask_of("**")
}

test "masks of different schemas aren't equal, and can't be combined" {
  other = each(blog(3), Schema.new(blog_types(), "User", 4)).parse("id")
  expect mask_of("id") != other
  expect mask_of("id").intersect(other) fails DifferentSchemas {}
  expect mask_of("id").union(other) fails DifferentSchemas {}
  expect mask_of("id").without(other) fails DifferentSchemas {}
  expect mask_of("id").is_subset_of(other) fails DifferentSchemas {}
}
