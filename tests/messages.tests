// Services log these messages and send them back, and a client chooses the names in them.
import fieldmask { Member, SelectionError }
import ./depth { answer, pages }

test "an unknown name is cut after 64 characters, and its problem has it whole" {
  shown = "x".repeat(64)
  expect answer(pages(), shown) == "column 1: Root has no field '{shown}'"
  expect answer(pages(), "@{"é".repeat(70)}")
    == "column 1: Root has no preset '@{"é".repeat(64)}...'"

  name = "x".repeat(each(65, 5_000_000))
  member = Member { record: "Root", name }
  expect answer(pages(), name) == "column 1: Root has no field '{shown}...'"
  expect pages().parse(name) fails SelectionError { problem: :unknown_field(member), offset: 0, .. }
}

test "characters that would break or reverse a line are escaped" {
  expect answer(pages(), "x\u{202e}\u{85}y") == `column 1: Root has no field 'x\u{202e}\u{85}y'`
  expect answer(pages(), "id\u{a0}") == `column 1: Root has no field 'id\u{a0}'`
  expect answer(pages(), "naïve") == "column 1: Root has no field 'naïve'"
}
