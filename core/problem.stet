// What can be wrong with a selection or a path.
import scan

// A name within a record type.
pub data Member { record: Text, name: Text }

pub type Problem =
  | unknown_field(Member)
  | unknown_preset(Member)
  | no_children(Member)
  | too_deep(Int)
  | nested_exclusion
  | expected_field
  | expected_comma
  | expected_dot
  | unclosed_group
  | unopened_group
  | too_large

// `offset` counts bytes from 0. `line` and `column` count from 1, and the column is in characters.
pub data SelectionError { problem: Problem, offset: Size, line: Int, column: Int }

pub fn SelectionError.new(take problem: Problem, text: Str, offset: Size) -> SelectionError {
  position = scan.position(text, offset)
  SelectionError { problem, offset, line: position.line, column: position.column }
}

Problem is Shown {
  fn text(self) -> Text {
    match self {
      :unknown_field(it) => "{it.record} has no field '{printable(it.name)}'"
      :unknown_preset(it) => "{it.record} has no preset '@{printable(it.name)}'"
      :no_children(it) => "'{it.name}' in {it.record} has no fields inside it"
      :too_deep(limit) => "this goes past the depth limit of {limit}"
      :nested_exclusion => "an exclusion can't be inside another"
      :expected_field => "expected a field"
      :expected_comma => "expected a comma"
      :expected_dot => "expected a dot, since this has to be one path"
      :unclosed_group => "this '(' is never closed"
      :unopened_group => "this ')' closes nothing"
      :too_large => "this selection is too large"
    }
  }
}

SelectionError is Shown {
  fn text(self) -> Text {
    if @line == 1 { return "column {@column}: {@problem}" }
    "line {@line}, column {@column}: {@problem}"
  }
}

const max_shown_chars = 64

// A client chooses an unknown name, and mustn't be able to flood, break or reverse a line of a log.
fn printable(name: Str) -> Text {
  shown = name.first_chars(max_shown_chars)
  var out = ""
  for c in shown.chars {
    if is_escaped(c) { out.add("\\u\{{Int(c).hex(1)}\}") } else { out.push_char(c) }
  }

  if shown.size < name.size { out.add("...") }
  out
}

// ASCII control characters end a name, so they can't be in one.
fn is_escaped(c: Char) -> Bool {
  Int(c) is 0x80..=0xa0 | 0xad | 0x61c | 0x2000..=0x200f | 0x2028..=0x202f | 0x2060..=0x206f
    | 0xfeff
}
