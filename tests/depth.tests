// A record that a client names mustn't be lost to the depth limit with no word of why.
import fieldmask { Preset }
import ./helpers { answer }
import ./schemas { pages }
import ./world { boxes }

test "a record with only exclusions is an error if its defaults have no room" {
  expect answer(pages(), each("id,page", "id,page(-total)"))
    == "column 4: this goes past the depth limit of 2"
  expect answer(pages(), each("page.@lean", "page(-items),page(-total)"))
    == "column 1: this goes past the depth limit of 2"
}

test "any other mistake is reported ahead of a record with no room" {
  expect answer(pages(), "page(-total),zz") == "column 14: Root has no field 'zz'"
}

test "a record needs no room for its defaults if something is chosen in it, or it isn't named" {
  expect answer(pages(), each("page(-items),page.total", "page.total,page(-items)"))
    == "page(total)"
  expect answer(pages(), each("*", "id,-page", "id,-page.total")) == "id"
  expect answer(pages(), "page(total,-total)") == "-*"
}

test "a wildcard or an exclusion above a record doesn't excuse naming it" {
  expect answer(pages(), "{each("* ", "**", "-*")},{each("page", "page(-items)")}")
    == "column 4: this goes past the depth limit of 2"
  expect answer(pages(), "-page,page(-total)") == "column 7: this goes past the depth limit of 2"
}

test "a preset's text stops silently at the limit, unless the client names the record too" {
  presets = [("lean", "a,next.box(-node)"), ("bare", "a,box"), ("near", "box.lid.c")]
  schema =
    boxes(4).schema(presets.map(((name, selection)) => Preset { record: "node", name, selection }))
  expect answer(schema, "@lean") == "a"
  expect answer(schema, "next.@bare") == "next(a)"
  expect answer(schema, each("next(box(-node),@bare)", "next.box(-node),@lean"))
    == "column 6: this goes past the depth limit of 4"

  // The preset chooses something in the box, so that no longer starts from its defaults.
  expect answer(schema, "a,next(box(-node),@near)") == "a,next(box(lid(c)))"
}
