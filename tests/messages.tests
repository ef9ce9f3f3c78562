// Services log these messages and send them back, and a client chooses the names in them.
import fieldmask { Member, Preset, SelectionError }
import random
import ./helpers { answer }
import ./schemas { pages }
import ./world { boxes, pick }

test "an unknown name is cut after 64 characters, and its problem has it whole" {
  shown = "x".repeat(64)
  expect answer(pages(), shown) == "column 1: Root has no field '{shown}'"
  expect answer(pages(), "@{"é".repeat(70)}")
    == "column 1: Root has no preset '@{"é".repeat(64)}...'"

  name = "x".repeat(each(65, 5_000_000))
  member = Member { record: "Root", name }
  expect answer(pages(), name) == "column 1: Root has no field '{shown}...'"
  expect pages().parse(name) fails SelectionError { problem: :unknown_field(member), offset: 0, .. }
}

test "characters that would break or reverse a line are escaped" {
  expect answer(pages(), "x\u{202e}\u{85}y") == `column 1: Root has no field 'x\u{202e}\u{85}y'`
  expect answer(pages(), "id\u{a0}") == `column 1: Root has no field 'id\u{a0}'`
  expect answer(pages(), "naïve") == "column 1: Root has no field 'naïve'"
}

const escaped_ranges: List<(Int, Int)> = [
  (0x80, 0xa0),
  (0xad, 0xad),
  (0x61c, 0x61c),
  (0x2000, 0x200f),
  (0x2028, 0x202f),
  (0x2060, 0x206f),
  (0xfeff, 0xfeff),
]

fn expected_form(name: [Char]) -> Text {
  parts = name.first_items(64).map(c => {
    is_escaped = escaped_ranges.any(((low, high)) => low <= Int(c) <= high)
    if is_escaped { Text("\\u\{{Int(c).to_radix(16)}\}") } else { Text("{c}") }
  })

  parts.join("") + if name.size > 64 { "..." } else { "" }
}

// Tries each way that an unknown field or preset can get into a message.
fn expect_messages(chars: [Char]) {
  (name, shown) = (chars.map(c => Text("{c}")).join(""), expected_form(chars))
  expect answer(pages(), name) == "column 1: Root has no field '{shown}'"
  expect answer(pages(), "-page.@{name}") == "column 7: Page has no preset '@{shown}'"

  mask = pages().parse("")
  asked = ("{mask.wants("page.{name}")}") catch e { "{e}" }
  expect asked == "column 6: Page has no field '{shown}'"

  declared = {
    _ = boxes(2).schema([Preset { record: "node", name: "p", selection: name }])
    Text("accepted")
  } catch e {
    "{e}"
  }

  expect declared == "in the preset @p of node, column 1: node has no field '{shown}'"
}

test "any unknown name is cut and escaped, wherever it's reported" (seed: u32) {
  // These are the characters in each range and next to it, and some of other sizes.
  var alphabet: List<Char> = ['x', '\\', '\'', 'é', '\u{301}', '\u{1f600}', '\u{10ffff}']
  for (low, high) in escaped_ranges {
    for code in max(low - 1, 0x80)..=high + 1 {
      alphabet.push(Char.of(u32(code)) else panic("none of these is a surrogate"))
    }
  }

  var rng = random.new(seed)
  for size in [1 + rng.below(200), 63, 64, 65] {
    expect_messages(List.filled_by(size, _ => pick(edit rng, alphabet)))
  }
}
