// Limits how many fields are written out for one request or preset. NOTES.md says what counts.
import ./problem { SelectionError }

pub data Budget { left: Size }

// Call this before writing the fields, so that the work stops at the limit.
pub fn Budget.spend(edit self, fields: Size) fails SelectionError {
  if fields > @left {
    fail SelectionError { problem: :too_large, offset: 0, line: 1, column: 1 }
  }

  @left -= fields
}
