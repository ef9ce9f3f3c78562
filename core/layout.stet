// A service's record types, checked and linked to each other.
part slots, layout_rules, layout_proofs

import ./declaration { Levels, RecordType, SchemaError, highest_max_depth, is_name }
import ./depths {
  defaults_are_no_nearer, has_true_depth, has_true_depths, least_depths, set_depths,
  set_depths_are_true,
}
import ./linking { ids_of, is_declared_as, link_all }
import ./record { Depth, LinkedField, Record, is_linked }
import ./signature { signature_is_enough, signature_of, spelling }

pub type RecordId = index of Layout.records

pub type Layout {
  pub readonly records: List<Record>,
  ids: Map<Text, RecordId>,
  signature: Text,
  // For each record, whether its defaults are all that it has, however far down.
  is_whole: List<Bool>,
  outlines: List<Outline>,
  pub readonly has_keys: Bool,
  pub readonly root: Scope,
}
  // The root exists, and the depth limit leaves room for something in it.
  claim Int(@root.record) < @records.size and @root.levels >= 1
  claim any field in @records[Int(@root.record)].fields { field.depth <= @root.levels }
  // Each type and field can be found by its name, and all that's worked out from them is right.
  claim @ids.size == @records.size
  claim every at, entry in @ids.entry_list() {
    entry.key == @records[at].name and Int(entry.value) == at
  }
  claim every record in @records { is_linked(record, @records.size) }
  claim has_true_depths(@records, only_defaults: false)
  claim has_true_depths(@records, only_defaults: true)
  claim @signature == spelling(@records)
  claim marks_whole_defaults(@is_whole, @records)
  claim @outlines.size == @records.size
  claim @has_keys == any record in @records {
    any field in record.fields { field.is_key }
  }

// Layouts are compared each time that two masks are. Comparing one text is far quicker than
// walking every field of a large schema.
Layout is Equal {
  fn equals(self, other: Layout) -> Bool {
    claim result == @is_same_as(other) by { signature_is_enough(@records, other.records) }

    @root == other.root and @signature == other.signature
  }
}

// What it takes to print a whole record. A mask may hold a great many of those, so printing
// mustn't look through the fields of each.
data Outline {
  // With commas between them.
  plain_names: Text,
  // The least depth of the fields that hold records, if any do.
  nested_depth: Depth?,
}

// A position inside a record. `levels` is how many more names the depth limit allows from there.
pub data Scope { record: RecordId, levels: Levels }

pub fn Layout.new(types: [RecordType], root: Str, max_depth: Int) -> Layout fails SchemaError {
  claim if succeeds { result.is_declared_by(types, root, max_depth) }

  if not 1 <= max_depth <= highest_max_depth { fail :max_depth_out_of_range(max_depth) }

  ids = ids_of(types)
  root_id = ids.get(root) else fail :unknown_type(root)
  var records = link_all(types, ids)
  depths = least_depths(records, only_defaults: false)
  default_depths = least_depths(records, only_defaults: true)
  if default_depths[Int(root_id)] > max_depth { fail :empty_defaults(root) }

  spec linked = records
  for edit record in records { set_depths(edit record, depths, default_depths) }

  proof set_depths_are_true(records, linked, depths, default_depths, false)
  proof set_depths_are_true(records, linked, depths, default_depths, true)

  prove every at, field in records[Int(root_id)].fields { field.depth <= field.default_depth } by {
    defaults_are_no_nearer(records, Int(root_id), at)
  }

  signature = signature_of(records)
  is_whole = find_whole(records)
  outlines = records.map(outline_of)
  has_keys = records.any(record => record.fields.any(field => field.is_key))
  Layout {
    records,
    ids,
    signature,
    is_whole,
    outlines,
    has_keys,
    root: Scope { record: root_id, levels: max_depth },
  }
}

// Returns, for each record, whether no path from it meets a field that isn't a default.
fn find_whole(records: [Record]) -> List<Bool> {
  proved require every record in records { is_linked(record, records.size) }
  claim marks_whole_defaults(result, records)

  var is_whole = List.filled(records.size, true)
  for pass in 0..records.size {
    // Each pass but the last unmarks a record, so this many passes are enough.
    invariant is_whole.count(it => it) <= records.size - pass

    var has_changed = false
    for at, record in records {
      invariant is_whole.count(it => it) <= records.size - pass - if has_changed { 1 } else { 0 }

      if is_whole[at] and not record.fields.all(field => is_whole_default(field, is_whole)) {
        is_whole[at] = false
        has_changed = true
      }
    }

    if not has_changed { break }
  }

  is_whole
}

fn is_whole_default(field: LinkedField, is_whole: [Bool]) -> Bool {
  proved require field.record is not some(id) or Int(id) < is_whole.size

  field.is_default and (field.record is not some(inner) or is_whole[Int(inner)])
}

fn outline_of(record: Record) -> Outline {
  Outline {
    plain_names: record.fields.filter(it => it.record is none).map(it => it.name).join(","),
    nested_depth: record.fields.filter(it => it.record is not none).map(it => it.depth).min(),
  }
}

// Returns the scope of a selection that starts at the named type.
pub fn Layout.scope_of(self, record: Str) -> Scope? {
  claim if result is some(scope) {
    scope.levels == @root.levels
      and @records.find_where(it => it.name == record) == some(Int(scope.record))
  }

  Scope { record: try @ids.get(record), levels: @root.levels }
}

pub fn Layout.record(self, scope: Scope) -> read Record {
  proved require @has(scope)

  @records[scope.record]
}

// Whether the defaults of this scope's record are everything in it.
pub fn Layout.has_whole_defaults(self, scope: Scope) -> Bool {
  proved require @has(scope)

  @is_whole[Int(scope.record)]
}

// Returns the names of a record's plain fields, with commas between them. It's none if the depth
// limit has room for a record inside this one.
pub fn Layout.flat_names(self, scope: Scope) -> Str? {
  proved require @has(scope)

  outline = @outlines[Int(scope.record)]
  if outline.nested_depth is some(depth) and depth <= scope.levels { return none }
  outline.plain_names
}

// Returns the scope inside one of this scope's fields, or none if that's a plain field. Past the
// depth limit, no levels are left.
pub fn Scope.inside(self, field: LinkedField) -> Scope? {
  Scope { record: try field.record, levels: max(@levels - 1, 0) }
}
