// Schemas whose presets double in size at each step.
import fieldmask { Preset, Schema }
import ./helpers { refusal }
import ./schemas { doubling, doubling_presets, node }

fn limited(presets: [Preset], max_expansion: Size, max_work: Size = 1_000_000) -> Schema {
  Schema.new([node()], "Node", 100, presets, max_expansion, max_work)
}

test "presets may double until one's uses of others count for more than 100,000" {
  expect doubling(15).parse("@p2").text() == "l(l(x),r(x)),r(l(x),r(x))"
  expect refusal(() => doubling(each(16, 60)))
    == "the presets in @p16 of Node expand past max_expansion, 100000 fields"
}

test "the limit on a preset's uses is max_expansion, and not max_work" {
  presets = doubling_presets("x", 3)
  expect limited(presets, 20, max_work: each(0, 1_000_000)) succeeds
  expect refusal(() => limited(presets, 19))
    == "the presets in @p3 of Node expand past max_expansion, 19 fields"
}

test "names that a preset spells out count nothing" {
  expect limited(doubling_presets("{"l.".repeat(49)}x", 0), 19) succeeds
}

test "a preset counts for the uses in its own text, however large it comes out" {
  presets = doubling_presets("x", 3)
  schema = limited(presets + [Preset { record: "Node", name: "q", selection: "l.@p2,r.@p2" }], 20)
  expect schema.parse("@q") == schema.parse("@p3")
  expect refusal(
    () => limited(presets + [Preset { record: "Node", name: "q", selection: "@p3" }], 20)
  ) == "the presets in @q of Node expand past max_expansion, 20 fields"
}
