// A few bytes of a selection can stand for a great many fields. A test that takes too many steps
// fails, so these also check that the answers come promptly.
import fieldmask { RecordType, Schema, SchemaError, nested, plain }
import random
import ./world { World, draw_worlds, is_default }

test "a tree whose fields are all defaults is wanted whole, at any depth limit" {
  fields = [plain("op"), nested("left", "Expr"), nested("right", "Expr")]
  types = [RecordType { name: "Expr", fields, defaults: ["op", "left", "right"] }]
  schema = Schema.new(types, "Expr", each(32, 100))
  expect schema.parse(each("", "*")).text() == "**"
  expect schema.parse("left").text() == "left(**)"
  expect schema.parse("-left").text() == "op,right(**)"
}

test "where every field is a default, a name means all that's under it" (seed: u32) {
  var rng = random.new(seed)
  for drawn in draw_worlds(edit rng) {
    types = drawn.types.map(it => RecordType { ..it, defaults: it.fields.map(field => field.name) })
    world = World { ..drawn, types, max_depth: 10 + rng.below(91) }
    schema = world.schema()
    expect schema.parse("") == schema.parse("**") and schema.parse("*") == schema.parse("**")
    for field in world.record(world.root).fields {
      if field.record is none { continue }
      expect schema.parse(field.name) == schema.parse("{field.name}.**")
    }
  }
}

// A user's defaults lead back to a user in two ways, and leave out the e-mail address.
fn tracker_types() -> List<RecordType> {
  [
    RecordType { name: "Issue", fields: [plain("id"), nested("assignee", "User")] },
    RecordType {
      name: "User",
      fields: [plain("name"), plain("email"), nested("manager", "User"), nested("team", "Team")],
      defaults: ["name", "manager", "team"],
    },
    RecordType {
      name: "Team",
      fields: [plain("name"), nested("lead", "User")],
      defaults: ["name", "lead"],
    },
  ]
}

test "a schema is refused if naming one record would use up the memory" {
  expect Schema.new(tracker_types(), "Issue", 20).parse("assignee").wants("assignee.team.lead.name")
  expect Schema.new(tracker_types(), "Issue", each(35, 100)) fails :defaults_too_large(
    "User",
    100_000,
  )
}

test "the limit on defaults can be changed, and the error names it" {
  expect Schema.new(tracker_types(), "Issue", 35, max_expansion: 1_000_000_000) succeeds

  // A user has room for 4 fields, its manager for 2 and its team for 1.
  expect Schema.new(tracker_types(), "Issue", 3, max_expansion: 7) succeeds
  refusal = SchemaError.defaults_too_large("User", 6)
  expect Schema.new(tracker_types(), "Issue", 3, max_expansion: 6) fails refusal
  expect "{refusal}" == "the defaults of User expand past max_expansion, 6 fields, within max_depth"
}

test "under any schema that's accepted, one name or star gives a mask of a sane size" (seed: u32) {
  var rng = random.new(seed)
  for drawn in draw_worlds(edit rng) {
    world = World { ..drawn, max_depth: 10 + rng.below(91) }
    schema = world.schema() catch :defaults_too_large(_, _) { continue }
    for text in ["", "*"] + world.record(world.root).fields.map(field => field.name) {
      expect schema.parse(text).text().size < 2_000_000
    }
  }
}

// Writes out the defaults of the record at `path`, and counts the fields of each record on the way.
fn expansion(world: World, record: Str, path: [Text]) -> Int {
  if world.has_only_defaults(record, steps: world.types.size) { return 0 }

  declared = world.record(record)
  declared.fields.sum(field => {
    if world.leaves_of(field, path, only_defaults: false).is_empty() { return 0 }
    if field.record is some(inner) and is_default(declared, field) {
      1 + expansion(world, inner, path + [field.name])
    } else {
      1
    }
  })
}

// Tries each record that a client could name, at or under `path`.
fn largest_expansion(world: World, record: Str, path: [Text]) -> Int {
  var largest = expansion(world, record, path)
  for field in world.record(record).fields {
    if field.record is some(inner) and path.size < world.max_depth {
      largest = max(largest, largest_expansion(world, inner, path + [field.name]))
    }
  }

  largest
}

test "a schema is refused only if a client could name defaults that are too large" (seed: u32) {
  var rng = random.new(seed)
  for world in draw_worlds(edit rng) {
    needed = largest_expansion(world, world.root, [])
    expect Schema.new(world.types, world.root, world.max_depth, max_expansion: needed) succeeds
    if needed == 0 { continue }
    expect Schema.new(
      world.types,
      world.root,
      world.max_depth,
      max_expansion: needed - 1,
    ) fails :defaults_too_large(_, _)
  }
}
