// A short request mustn't have more than `max_work` fields written out for it.
import fieldmask { Preset, RecordType, Schema, nested, plain }
import ./helpers { answer }

const too_large = "column 1: this selection is too large"

fn branching(name: Str, take defaults: List<Text>? = none) -> RecordType {
  RecordType {
    name,
    fields: [plain("id"), plain("x"), nested("l", name), nested("r", name)],
    defaults,
  }
}

fn node_names() -> List<Text> { List.filled_by(200, n => "n{n + 1}") }

// At a depth limit of 16, one node's defaults only just fit `max_expansion`.
fn node_types() -> List<RecordType> {
  fields = [plain("id")] + node_names().map(name => nested(name, "Node"))
  [RecordType { name: "Root", fields }, branching("Node", ["id", "l", "r"])]
}

// Lists every path of `size` names that are each `l` or `r`, with `last` after each.
fn all_turns(size: Int, last: Str) -> Text {
  var paths: List<Text> = [last]
  for _ in 0..size {
    paths = paths.map(path => "l.{path}") + paths.map(path => "r.{path}")
  }

  paths.join(",")
}

// The standard form of a mask that goes both ways for `levels` names, and ends in `id`.
fn both_ways(levels: Int, on_the_way: Str) -> Text {
  var text = "id"
  for _ in 0..levels { text = "{on_the_way}l({text}),r({text})" }
  text
}

test "large defaults can be asked for in a few records, but not in many" {
  nodes = Schema.new(node_types(), "Root", 16)
  for text in ["*", node_names().join(",")] { expect answer(nodes, text) == too_large }

  defaults = both_ways(14, "id,")
  expect answer(nodes, "**") == "**"
  expect answer(nodes, "n1,n2") == "n1({defaults}),n2({defaults})"
  expect nodes.parse("{"n1,".repeat(1999)}n1") == nodes.parse("n1")
}

test "a large preset can be used a few times, but not many" {
  preset = Preset { record: "Tree", name: "p", selection: all_turns(14, "id") }
  trees = Schema.new([branching("Tree")], "Tree", 30, [preset])
  expect answer(trees, "@p") == both_ways(14, "")
  expect answer(trees, "{"@p,".repeat(2699)}@p") == too_large
  expect answer(trees, all_turns(8, "@p")) == too_large
}

test "a low limit refuses no schema, and a standard form still reads back" {
  mask = Schema.new(node_types(), "Root", 16).parse("n1")
  strict = Schema.new(node_types(), "Root", 16, max_work: 10)
  expect answer(strict, "n1") == too_large
  expect strict.parse(mask.text()) == mask
  expect strict.parse("**").intersect(mask) == mask
}

test "the empty mask reads back even if the root's defaults are too large" {
  strict = Schema.new(node_types(), "Node", 15, max_work: 10)
  expect answer(strict, each("", "\n-id")) == too_large
  expect answer(strict, "-*") == "-*"
}

test "the limit is a million fields unless it's set" {
  names = List.filled_by(1000, n => "f{n}")
  types = [RecordType { name: "Row", fields: names.map(name => plain(name)) }]
  presets = [
    Preset { record: "Row", name: "all", selection: names.join(",") },
    Preset { record: "Row", name: "one", selection: "f0" },
  ]

  rows = Schema.new(types, "Row", 1, presets)
  expect rows.parse("{"@all,".repeat(1000)}f0") succeeds
  expect answer(rows, "{"@all,".repeat(1000)}@one") == too_large
}
