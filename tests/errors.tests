import fieldmask { Member, RecordType, Schema, SelectionError, plain }
import ./schemas { blog, small_blog }
import ./depth { answer }

fn message(text: Str, max_depth: Int = 4) -> Text {
  mask = blog(max_depth).parse(text) catch e { return "{e}" }
  "accepted as {mask}"
}

test "an unknown field is an error at its name" {
  expect blog().parse("id,author(nmae)") fails SelectionError {
    problem: :unknown_field(Member { record: "User", name: "nmae" }),
    offset: 10,
    line: 1,
    column: 11,
  }

  expect message("name") == "column 1: Post has no field 'name'"
  expect message("ID") == "column 1: Post has no field 'ID'"
  expect message("comments.author. title") == "column 18: User has no field 'title'"
  expect message("id,\n  titel,(") == "line 2, column 3: Post has no field 'titel'"
}

test "a group or a path under a plain field is an error where it opens" {
  expect message("id,title(x)") == "column 9: 'title' in Post has no fields inside it"
  expect message("author.name ()") == "column 13: 'name' in User has no fields inside it"
  expect message("id.id") == "column 3: 'id' in Post has no fields inside it"
}

test "a name past the depth limit is an error" {
  expect message("author.posts.id", 3) == "accepted as author(posts(id))"
  expect message("author.posts.id", 2) == "column 14: this goes past the depth limit of 2"
  expect message("author.*", 1) == "column 8: this goes past the depth limit of 1"
  expect message("author(posts)", 2) == "column 8: this goes past the depth limit of 2"
}

test message {
  "-", 4                => "column 2: expected a field"
  "--id", 4             => "column 2: expected a field"
  "author.-name", 4     => "column 8: expected a field"
  "-titel", 4           => "column 2: Post has no field 'titel'"
  "-id(x)", 4           => "column 4: 'id' in Post has no fields inside it"
  "-author.posts.id", 2 => "column 15: this goes past the depth limit of 2"
  "-author(*,-name)", 4 => "column 11: an exclusion can't be inside another"
  "*(id)", 4            => "column 2: expected a comma"
  "***", 4              => "column 3: expected a comma"
  "ti*", 4              => "column 1: Post has no field 'ti'"
  ",id", 4              => "column 1: expected a field"
  "id,", 4              => "column 4: expected a field"
  "id,,title", 4        => "column 4: expected a field"
  "author()", 4         => "column 8: expected a field"
  "author.", 4          => "column 8: expected a field"
  "author.(id)", 4      => "column 8: expected a field"
  "id title", 4         => "column 4: expected a comma"
  "id\0", 4             => "column 3: expected a comma"
  "author(id name)", 4  => "column 11: expected a comma"
  "author(id).name", 4  => "column 11: expected a comma"
  "author(posts(id)", 4 => "column 7: this '(' is never closed"
  "author(id))", 4      => "column 11: this ')' closes nothing"
}

test "a missing field is reported ahead of the group that it leaves unclosed" {
  expect answer(small_blog(), "author(name,") == "column 13: expected a field"
  expect answer(small_blog(), "author(name") == "column 7: this '(' is never closed"
}

test "an offset counts bytes, and a column counts characters" {
  sizes = Schema.new([RecordType { name: "Shoe", fields: [plain("größe")] }], "Shoe", 1)
  expect sizes.parse("größe,x") fails SelectionError { offset: 8, column: 7, .. }
}
