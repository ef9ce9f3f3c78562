// Printing within a limit. test/runaway.stet checks that a refusal comes promptly.
import fieldmask { Mask, RecordType, Schema, TextTooLong, plain }
import random
import ./model { draw_sample }
import ./schemas { plain_fields, small_blog, wide }
import ./syntax { draw_services }

fn within(mask: Mask, max_bytes: Size) -> Text {
  mask.text_within(max_bytes) catch _ { "refused" }
}

test "a mask prints within as many bytes as its standard form has, and no fewer" {
  mask = small_blog().parse("author.name")
  expect within(mask, 21) == "id,author(name,login)"
  expect within(mask, 20) == "refused"
}

test "the empty mask takes two bytes" {
  expect within(small_blog().parse("-*"), 2) == "-*"
  expect within(small_blog().parse("-*"), each(1, 0)) == "refused"
}

test "the limit counts bytes, and not characters" {
  mask =
    Schema.new([RecordType { name: "Shoe", fields: [plain("größe")] }], "Shoe", 1).parse("größe")
  expect within(mask, 7) == "größe"
  expect within(mask, 6) == "refused"
}

test "a short request that would print as a gigabyte is refused" {
  schema = wide(plain_fields(1000), "*", 15)
  expect within(schema.parse("@p11"), 1_000_000) == "refused"
  expect within(schema.parse("l.x"), 1_000_000) == "l(x)"
}

test "a refusal names the limit" {
  refusal = TextTooLong { max_bytes: 3 }
  expect small_blog().parse("title").text_within(3) fails refusal
  expect "{refusal}" == "the mask's standard form is longer than max_bytes, 3"
}

test "at every limit, a mask gives its whole standard form exactly when that fits" (seed: u32) {
  var rng = random.new(seed)
  for service in draw_services(edit rng) {
    schema = service.schema()
    drawn = schema.parse(draw_sample(edit rng, service).text)
    for mask in [drawn, schema.parse("**").without(drawn)] {
      text = mask.text()
      for max_bytes in 0..text.size { expect mask.text_within(max_bytes) fails TextTooLong { .. } }
      for max_bytes in [text.size, text.size + 1, 1 << 56] {
        expect mask.text_within(Size(max_bytes)) == text
      }
    }
  }
}
