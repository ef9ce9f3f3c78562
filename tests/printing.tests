// Printing within a limit. test/runaway.stet checks that a refusal comes promptly.
import fieldmask { Mask, RecordType, Schema, plain }
import ./blog { small_blog }
import ./doubling { wide }

fn within(mask: Mask, max_bytes: Size) -> Text {
  text = mask.text()
  if text.size <= max_bytes { text } else { "refused" }
}

test "a mask prints within as many bytes as its standard form has, and no fewer" {
  mask = small_blog().parse("author.name")
  expect within(mask, 21) == "id,author(name,login)"
  expect within(mask, 20) == "refused"
}

test "the empty mask takes two bytes" {
  expect within(small_blog().parse("-*"), 2) == "-*"
  expect within(small_blog().parse("-*"), each(1, 0)) == "refused"
}

test "the limit counts bytes, and not characters" {
  mask =
    Schema.new([RecordType { name: "Shoe", fields: [plain("größe")] }], "Shoe", 1).parse("größe")
  expect within(mask, 7) == "größe"
  expect within(mask, 6) == "refused"
}

test "a short request that would print as a gigabyte is refused" {
  schema = wide()
  expect within(schema.parse("@p11"), 1_000_000) == "refused"
  expect within(schema.parse("l.x"), 1_000_000) == "l(x)"
}
