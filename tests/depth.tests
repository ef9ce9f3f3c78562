// A record that a client names mustn't be lost to the depth limit with no word of why.
import fieldmask { Preset, RecordType, Schema, nested, plain }

// A page's defaults take three names from the root, and the limit is two.
pub fn pages() -> Schema {
  types = [
    RecordType { name: "Root", fields: [plain("id"), nested("page", "Page")] },
    RecordType {
      name: "Page",
      fields: [plain("total"), nested("items", "Item")],
      defaults: ["items"],
    },
    RecordType { name: "Item", fields: [plain("id")] },
  ]

  Schema.new(types, "Root", 2, [Preset { record: "Page", name: "lean", selection: "-total" }])
}

// Returns the standard form, or else the error's message.
pub fn answer(schema: Schema, text: Str) -> Text {
  mask = schema.parse(text) catch e { return "{e}" }
  mask.text()
}

test "a record with only exclusions is an error if its defaults have no room" {
  expect answer(pages(), each("id,page", "id,page(-total)"))
    == "column 4: this goes past the depth limit of 2"
  expect answer(pages(), each("page.@lean", "page(-items),page(-total)"))
    == "column 1: this goes past the depth limit of 2"
}

test "any other mistake is reported ahead of a record with no room" {
  expect answer(pages(), "page(-total),zz") == "column 14: Root has no field 'zz'"
}

test "a record needs no room for its defaults if something is chosen in it, or it isn't named" {
  expect answer(pages(), each("page(-items),page.total", "page.total,page(-items)"))
    == "page(total)"
  expect answer(pages(), each("*", "id,-page", "id,-page.total")) == "id"
  expect answer(pages(), "page(total,-total)") == "-*"
}
