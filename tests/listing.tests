import fieldmask { nested, plain }
import ./helpers { refusal }
import ./schemas { all_nodes, posts, sample_mask }
import ./world { boxes }

test "a record's wanted fields are listed in declared order, with their types" {
  root = [plain("id"), nested("author", "User"), nested("comments", "Comment")]
  expect sample_mask().wanted_fields() == root
  expect posts().parse("comments,author,id").wanted_fields("") == root
  expect sample_mask().wanted_fields(each("comments", " comments "))
    == [plain("text"), nested("replies", "Comment")]
}

test "a record that isn't wanted, or is past the depth limit, has no wanted fields" {
  expect sample_mask().wanted_fields(each("author.manager", "comments.replies.replies")).is_empty()
  expect posts().parse("**").wanted_fields("author{".manager".repeat(each(2, 3, 500))}").is_empty()
  expect posts().parse("-*").wanted_fields(each("", "author")).is_empty()
}

test "a record that the depth limit has no room for isn't listed" {
  expect posts().parse("**").wanted_fields("author.manager")
    == [plain("id"), plain("name"), plain("email")]

  // The box comes first, and needs three levels.
  expect boxes(2).schema().parse("b,pair.x").wanted_fields() == [plain("b"), nested("pair", "pair")]
}

test "a path that isn't a record's is an error at the name that's at fault" {
  mask = sample_mask()
  expect refusal(() => mask.wanted_fields("author.nmae")) == "column 8: User has no field 'nmae'"
  expect refusal(() => mask.wanted_fields("author.name"))
    == "column 8: 'name' in User has no fields inside it"
  expect refusal(() => mask.wanted_fields("author . name "))
    == "column 10: 'name' in User has no fields inside it"
  expect refusal(() => mask.wanted_fields("id")) == "column 1: 'id' in Post has no fields inside it"
  expect refusal(() => mask.wanted_fields("author.manager.manager.email"))
    == "column 24: 'email' in User has no fields inside it"
}

test "a bad path fails as it does for wants" {
  path = each(" ", "author.", ".author", "id.x", "id,title", "author(name)", "*", "-author", "x")
  mask = sample_mask()
  _ = mask.wants(path) catch e {
    expect mask.wanted_fields(path) fails e
    return
  }

  panic("each of those paths is bad")
}

test "listing doesn't write out what ** stands for" {
  expect all_nodes().wanted_fields(each("", "l{".r".repeat(97)}"))
    == [plain("id"), nested("l", "Node"), nested("r", "Node")]
  expect all_nodes().wanted_fields("l{".r".repeat(98)}") == [plain("id")]
}
