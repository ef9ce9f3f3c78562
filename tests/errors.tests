import fieldmask { Member, RecordType, Schema, SelectionError, plain }
import ./helpers { answer }
import ./schemas { blog, small_blog }

test "an unknown field is an error at its name" {
  expect blog().parse("id,author(nmae)") fails SelectionError {
    problem: :unknown_field(Member { record: "User", name: "nmae" }),
    offset: 10,
    line: 1,
    column: 11,
  }

  expect answer(blog(), "name") == "column 1: Post has no field 'name'"
  expect answer(blog(), "ID") == "column 1: Post has no field 'ID'"
  expect answer(blog(), "comments.author. title") == "column 18: User has no field 'title'"
  expect answer(blog(), "id,\n  titel,(") == "line 2, column 3: Post has no field 'titel'"
}

test "a group or a path under a plain field is an error where it opens" {
  expect answer(blog(), "id,title(x)") == "column 9: 'title' in Post has no fields inside it"
  expect answer(blog(), "author.name ()") == "column 13: 'name' in User has no fields inside it"
  expect answer(blog(), "id.id") == "column 3: 'id' in Post has no fields inside it"
}

test "a name past the depth limit is an error" {
  expect answer(blog(max_depth: 3), "author.posts.id") == "author(posts(id))"
  expect answer(blog(max_depth: 2), "author.posts.id")
    == "column 14: this goes past the depth limit of 2"
  expect answer(blog(max_depth: 1), "author.*") == "column 8: this goes past the depth limit of 1"
  expect answer(blog(max_depth: 2), "author(posts)")
    == "column 8: this goes past the depth limit of 2"
}

test answer {
  blog(), "-"                 => "column 2: expected a field"
  blog(), "--id"              => "column 2: expected a field"
  blog(), "author.-name"      => "column 8: expected a field"
  blog(), "-titel"            => "column 2: Post has no field 'titel'"
  blog(), "-id(x)"            => "column 4: 'id' in Post has no fields inside it"
  blog(2), "-author.posts.id" => "column 15: this goes past the depth limit of 2"
  blog(), "-author(*,-name)"  => "column 11: an exclusion can't be inside another"
  blog(), "*(id)"             => "column 2: expected a comma"
  blog(), "***"               => "column 3: expected a comma"
  blog(), "ti*"               => "column 1: Post has no field 'ti'"
  blog(), ",id"               => "column 1: expected a field"
  blog(), "id,"               => "column 4: expected a field"
  blog(), "id,,title"         => "column 4: expected a field"
  blog(), "author()"          => "column 8: expected a field"
  blog(), "author."           => "column 8: expected a field"
  blog(), "author.(id)"       => "column 8: expected a field"
  blog(), "id title"          => "column 4: expected a comma"
  blog(), "id\0"              => "column 3: expected a comma"
  blog(), "author(id name)"   => "column 11: expected a comma"
  blog(), "author(id).name"   => "column 11: expected a comma"
  blog(), "author(posts(id)"  => "column 7: this '(' is never closed"
  blog(), "author(id))"       => "column 11: this ')' closes nothing"
}

test "a missing field is reported ahead of the group that it leaves unclosed" {
  expect answer(small_blog(), "author(name,") == "column 13: expected a field"
  expect answer(small_blog(), "author(name") == "column 7: this '(' is never closed"
}

test "an offset counts bytes, and a column counts characters" {
  sizes = Schema.new([RecordType { name: "Shoe", fields: [plain("größe")] }], "Shoe", 1)
  expect sizes.parse("größe,x") fails SelectionError { offset: 8, column: 7, .. }
}
