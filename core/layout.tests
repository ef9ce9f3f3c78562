import ./declaration { Field }
import ./problem { Member }

fn record(name: Str, fields: [(Str, Str?)], take defaults: List<Text>? = none) -> RecordType {
  RecordType {
    name,
    fields: fields.map(((field, inner)) => Field { name: field, record: inner }),
    defaults,
  }
}

test "a field's depth is that of its nearest plain field" {
  types = [
    record("Feed", [("id", none), ("page", "Page")]),
    record("Page", [("size", none), ("edges", "Edge")], ["edges"]),
    record("Edge", [("node", "Feed")], ["node"]),
  ]

  layout = Layout.new(types, "Feed", 3)
  fields = layout.record(layout.root).fields
  expect fields.map(field => field.depth) == [1, 2]
  expect fields.map(field => field.default_depth) == [1, 4]
  expect fields.map(field => field.is_default) == [true, false]
}

test "the depth limit has to be in range" {
  types = [record("A", [("id", none)])]
  expect Layout.new(types, "A", each(1, 100)) succeeds
  depth = each(Int.min_value(), 0, 101)
  expect Layout.new(types, "A", depth) fails :max_depth_out_of_range(depth)
}

test "every type is declared once" {
  a = record("A", [("id", none)])
  expect Layout.new([a, a], "A", 2) fails :duplicate_type("A")
  expect Layout.new([a], "B", 2) fails :unknown_type("B")
  expect Layout.new([], "A", 2) fails :unknown_type("A")
  expect Layout.new([record("A", [("id", none), ("b", "B")])], "A", 2) fails :unknown_type("B")
}

test "a field has a name of its own, which a selection can spell" {
  expect Layout.new(
    [record("A", [(each("first-name", "$ref", "größe", "2"), none)])],
    "A",
    1,
  ) succeeds
  expect Layout.new([record("A", [("id", none), ("id", "A")])], "A", 1) fails :duplicate_name(
    Member { record: "A", name: "id" }
  )

  name = each("", "-a", "a b", "a.b", "a,b", "a(", "a)", "*", "@a", "a\n")
  expect Layout.new([record("A", [(name, none)])], "A", 1) fails :invalid_name(Member {
    record: "A",
    name,
  })
}

test "defaults are fields, and lead to a plain one" {
  fields: List<(Str, Str?)> = [("id", none), ("next", "A")]
  expect Layout.new([record("A", fields, ["id", "next"])], "A", 2) succeeds
  expect Layout.new([record("A", fields, ["di"])], "A", 2) fails :unknown_default(Member {
    record: "A",
    name: "di",
  })

  expect Layout.new([record("A", fields, [])], "A", 2) fails :empty_defaults("A")
  expect Layout.new([record("A", fields, ["next"])], "A", 2) fails :empty_defaults("A")
  expect Layout.new([record("A", [])], "A", 2) fails :empty_defaults("A")

  wrapped = [record("A", fields), record("Wrapper", [("a", "A")], ["a"])]
  expect Layout.new(wrapped, "Wrapper", 1) fails :empty_defaults("Wrapper")
  expect Layout.new(wrapped, "A", 1) succeeds
}

test "layouts are equal only if all that was declared is the same" {
  a = record("A", [("id", none), ("x", "A")])
  b = record("B", [("id", none)])
  layout = Layout.new([a, b], "A", 2)
  expect layout == Layout.new([a, b], "A", 2)
  expect layout != Layout.new([a, b], "B", 2)
  expect layout != Layout.new([a, b], "A", 3)
  expect layout != Layout.new([a, record("C", [("id", none)])], "A", 2)

  changed = each(
    record("A", [("id", none)]),
    record("A", [("id", none), ("y", "A")]),
    record("A", [("id", none), ("x", "B")]),
    record("A", [("id", none), ("x", none)], ["id"]),
    record("A", [("id", none), ("x", "A")], ["id", "x"]),
    record("A", [("x", "A"), ("id", none)]),
  )

  expect layout != Layout.new([changed, b], "A", 2)
}
