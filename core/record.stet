// All that a layout knows about one record type.
import ./declaration { is_name }
import ./layout { RecordId }
import ./outline { Outline }

// Linking makes a record, and `Layout.new` then fills in what has a default value here.
pub data Record {
  name: Text,
  fields: List<LinkedField>,
  // Finds a field by its name.
  positions: Map<Text, Size>,
  // Whether its defaults are all that it has, however far down.
  has_whole_defaults: Bool = false,
  outline: Outline = Outline {},
}

// A declared field, with its record type looked up.
pub data LinkedField {
  name: Text,
  record: RecordId?,
  is_key: Bool,
  is_default: Bool = false,
  // The fewest names in a path that starts with this field and ends at a plain one.
  depth: Depth = 1,
  // The same, for a path that follows only default fields after this one.
  default_depth: Depth = 1,
}

pub type Depth = Int where it >= 1

// The claims are written in terms of these definitions, which are never compiled.

// Whether a record's fields can each be found by name, and refer only to types that exist.
pub spec fn is_linked(record: Record, type_count: Int) -> Bool {
  finds_fields(record) and every field in record.fields {
    is_name(field.name) and (field.record is not some(id) or Int(id) < type_count)
  }
}

pub spec fn finds_fields(record: Record) -> Bool {
  record.positions.size == record.fields.size and every at, entry in record.positions.entry_list() {
    entry.key == record.fields[at].name and entry.value == at
  }
}

pub spec fn LinkedField.least_depth(self, only_defaults: Bool) -> Int {
  if only_defaults { @default_depth } else { @depth }
}
