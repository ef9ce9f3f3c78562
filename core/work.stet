// Limits how many fields are written out for one request. NOTES.md says what counts.
import ./problem { SelectionError }

// `left` is none if there's no limit, as for the service's own presets.
pub data Budget { left: Size? }

// Call this before writing the fields, so that the work stops at the limit.
pub fn Budget.spend(edit self, fields: Size) fails SelectionError {
  left = @left else return
  if fields > left {
    fail SelectionError { problem: :too_large, offset: 0, line: 1, column: 1 }
  }

  @left = left - fields
}
