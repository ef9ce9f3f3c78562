// What it takes to print a whole record. A mask may hold a great many of those, so printing
// mustn't look through the fields of each.
import ./declaration { Levels }
import ./record { Depth, LinkedField }

pub data Outline {
  // With commas between them.
  plain_names: Text = "",
  // The least depth of the fields that hold records, if any do.
  nested_depth: Depth? = none,
}

pub fn Outline.of(fields: [LinkedField]) -> Outline {
  Outline {
    plain_names: fields.filter(it => it.record is none).map(it => it.name).join(","),
    nested_depth: fields.filter(it => it.record is not none).map(it => it.depth).min(),
  }
}

// Returns the names of a record's plain fields, with commas between them. It's none if `levels`
// leaves room for a record inside this one.
pub fn Outline.flat_names(self, levels: Levels) -> Str? {
  if @nested_depth is some(depth) and depth <= levels { return none }
  @plain_names
}
