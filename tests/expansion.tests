// A few bytes of a selection can stand for a great many fields. A test that takes too many steps
// fails, so these also check that the answers come promptly.
import fieldmask { RecordType, Schema, nested, plain }

test "a tree whose fields are all defaults is wanted whole, at any depth limit" {
  fields = [plain("op"), nested("left", "Expr"), nested("right", "Expr")]
  types = [RecordType { name: "Expr", fields, defaults: ["op", "left", "right"] }]
  schema = Schema.new(types, "Expr", each(32, 100))
  expect schema.parse(each("", "*")).text() == "**"
  expect schema.parse("left").text() == "left(**)"
  expect schema.parse("-left").text() == "op,right(**)"
}
