// Runs the largest inputs through the built package: megabytes of text, the highest depth limit,
// and records with a thousand fields.
import fieldmask { Preset, RecordType, Schema, nested, plain }
import ./checks { check }

// Returns 10,000 different paths of 99 names each.
fn deepest_records() -> List<Text> {
  List.filled_by(10_000, n => {
    turns =
      List.filled_by(99, bit => if bit < 14 and ((n >> bit) & 1) == 1 { "right" } else { "left" })
    turns.join(".")
  })
}

// Each node has two children, so `**` stands for about 2^100 paths.
fn deepest() {
  fields = [plain("id"), nested("left", "Node"), nested("right", "Node")]
  schema = Schema.new([RecordType { name: "Node", fields }], "Node", max_depth: 100)
  leftmost = "{"left.".repeat(99)}id"
  most = schema.parse("**,-{leftmost}")
  check(not most.wants(leftmost) and most.wants("{"right.".repeat(99)}id"), "the deepest paths")
  check(schema.parse(most.text()) == most, "the deepest standard form")
  check(most.union(schema.parse(leftmost)).text() == "**", "the deepest union")

  paths = deepest_records().map(record => Text("{record}.id"))
  many = schema.parse(paths.join(","))
  check(paths.all(path => many.wants(path)), "5 MB of deep paths")
  check(schema.parse(many.text()) == many, "their standard form")
  check(many.without(most) == schema.parse(leftmost), "their difference")

  _ = schema.parse("left(".repeat(1_000_000)) catch e {
    return check(e.problem == :too_deep(100) and e.offset == 500, "a million open groups")
  }

  check(false, "a million open groups")
}

// Some 870,000 records each get a key, though no work is allowed.
fn deepest_keys() {
  fields = [plain("id"), plain("x"), nested("left", "Node"), nested("right", "Node")]
  schema = Schema.new([RecordType { name: "Node", fields, key: "id" }], "Node", 100, max_work: 0)

  start = Clock.monotonic()
  check(schema.parse("**").text() == "**", "everything, with keys")
  check(schema.parse("left.right(**)").text() == "id,left(id,right(**))", "keys above a **")
  check(schema.parse("left.right.x").text() == "id,left(id,right(id,x))", "keys on a path")
  check(Clock.monotonic() - start < 1s, "the time that those took")

  records = deepest_records()
  many = schema.parse(records.map(record => Text("{record}.x")).join(","))
  check(records.all(record => many.wants("{record}.id")), "the keys of 5 MB of deep paths")

  keyless = many.without(schema.parse(records.map(record => Text("{record}.id")).join(",")))
  check(keyless.wants("left") and not keyless.wants("left.id"), "those paths without their keys")
  check(schema.parse(keyless.text()) == keyless, "a standard form that excludes each key")
}

// Each preset goes 99 records down and then uses the one before it, so their text is far too deep.
fn deepest_presets() {
  fields = [plain("id"), plain("secret"), nested("next", "Link")]
  var presets: List<Preset> = [Preset { record: "Link", name: "0", selection: "id" }]
  for n in 1..=1000 {
    selection = "{"*,-secret,next(".repeat(99)}@{n - 1}{")".repeat(99)}"
    presets.push(Preset { record: "Link", name: "{n}", selection })
  }

  schema = Schema.new([RecordType { name: "Link", fields }], "Link", 100, presets)
  mask = schema.parse("**,@1000,{"next.".repeat(50)}@1000")
  for depth in 0..=100 {
    record = "next.".repeat(depth)
    check(mask.wants("{record}id") == (depth < 100), "the fields of deep presets")
    check(not mask.wants("{record}secret"), "the exclusions of deep presets")
  }
}

fn widest() {
  names = List.filled_by(1000, n => "f{n}")
  fields = names.map(name => plain(name)) + [nested("next", "Row")]
  schema = Schema.new([RecordType { name: "Row", fields }], "Row", max_depth: 3)
  mask = schema.parse("{"next(*,-f7),".repeat(500_000)}f0")
  check(names.all(name => mask.wants("next.{name}") == (name != "f7")), "6 MB of repeated groups")
}

// The last preset has only 49,150 names, but they open 32,766 records of a thousand fields each.
fn widest_presets() {
  fields = List.filled_by(1000, n => plain("f{n}")) + [nested("l", "Row"), nested("r", "Row")]
  var presets: List<Preset> = [Preset { record: "Row", name: "0", selection: "f0" }]
  for n in 1..=14 {
    presets.push(Preset { record: "Row", name: "{n}", selection: "l.@{n - 1},r.@{n - 1}" })
  }

  schema = Schema.new([RecordType { name: "Row", fields }], "Row", 15, presets)
  check(schema.parse("@8").wants("{"r.".repeat(8)}f0"), "a preset that opens 510 wide records")
  for text in ["@14", "**,-@14"] {
    _ = schema.parse(text) catch e {
      check(e.problem == :too_large, text)
      continue
    }

    check(false, text)
  }
}

fn main() {
  deepest()
  deepest_keys()
  deepest_presets()
  widest()
  widest_presets()
}
