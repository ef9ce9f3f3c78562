// A few bytes of a selection can stand for a great many fields. A test that takes too many steps
// fails, so these also check that the answers come promptly.
import fieldmask { RecordType, Schema, nested, plain }
import random
import ./world { World, draw_worlds }

test "a tree whose fields are all defaults is wanted whole, at any depth limit" {
  fields = [plain("op"), nested("left", "Expr"), nested("right", "Expr")]
  types = [RecordType { name: "Expr", fields, defaults: ["op", "left", "right"] }]
  schema = Schema.new(types, "Expr", each(32, 100))
  expect schema.parse(each("", "*")).text() == "**"
  expect schema.parse("left").text() == "left(**)"
  expect schema.parse("-left").text() == "op,right(**)"
}

test "where every field is a default, a name means all that's under it" (seed: u32) {
  var rng = random.new(seed)
  for drawn in draw_worlds(edit rng) {
    types = drawn.types.map(it => RecordType { ..it, defaults: it.fields.map(field => field.name) })
    world = World { ..drawn, types, max_depth: 10 + rng.below(91) }
    schema = world.schema()
    expect schema.parse("") == schema.parse("**") and schema.parse("*") == schema.parse("**")
    for field in world.record(world.root).fields {
      if field.record is none { continue }
      expect schema.parse(field.name) == schema.parse("{field.name}.**")
    }
  }
}

// A user's defaults lead back to a user in two ways, and leave out the e-mail address.
fn tracker_types() -> List<RecordType> {
  [
    RecordType { name: "Issue", fields: [plain("id"), nested("assignee", "User")] },
    RecordType {
      name: "User",
      fields: [plain("name"), plain("email"), nested("manager", "User"), nested("team", "Team")],
      defaults: ["name", "manager", "team"],
    },
    RecordType {
      name: "Team",
      fields: [plain("name"), nested("lead", "User")],
      defaults: ["name", "lead"],
    },
  ]
}

test "a schema is refused if naming one record would use up the memory" {
  expect Schema.new(tracker_types(), "Issue", 20).parse("assignee").wants("assignee.team.lead.name")
  expect Schema.new(tracker_types(), "Issue", each(35, 100)) fails _
}

test "under any schema that's accepted, one name or star gives a mask of a sane size" (seed: u32) {
  var rng = random.new(seed)
  for drawn in draw_worlds(edit rng) {
    world = World { ..drawn, max_depth: 10 + rng.below(91) }
    schema = world.schema() catch _ { continue }
    for text in ["", "*"] + world.record(world.root).fields.map(field => field.name) {
      expect schema.parse(text).text().size < 2_000_000
    }
  }
}
