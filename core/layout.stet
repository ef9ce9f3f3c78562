// A service's record types, checked and linked to each other.
part slots, layout_rules, layout_proofs

import ./declaration { Levels, RecordType, SchemaError, highest_max_depth }
import ./depths { has_true_depth, has_true_depths, measure_depths }
import ./linking { ids_of, is_declared_as, link_all }
import ./outline { Outline }
import ./record { LinkedField, Record, is_linked }
import ./signature { signature_is_enough, signature_of, spelling }
import ./whole_defaults { has_true_marks, mark_whole_defaults }

pub type RecordId = index of Layout.records

pub type Layout {
  pub readonly records: List<Record>,
  ids: Map<Text, RecordId>,
  signature: Text,
  pub readonly has_keys: Bool,
  pub readonly root: Scope,
}
  // The root exists, and the depth limit leaves room for something in it.
  claim Int(@root.record) < @records.size and @root.levels >= 1
  claim any field in @records[Int(@root.record)].fields { field.depth <= @root.levels }
  // Each type and field can be found by its name, and all that's worked out from them is right.
  claim @ids.size == @records.size
  claim every at, entry in @ids.entry_list() {
    entry.key == @records[at].name and Int(entry.value) == at
  }
  claim every record in @records { is_linked(record, @records.size) }
  claim has_true_depths(@records, only_defaults: false)
  claim has_true_depths(@records, only_defaults: true)
  claim @signature == spelling(@records)
  claim has_true_marks(@records)
  claim @has_keys == any record in @records {
    any field in record.fields { field.is_key }
  }

// Layouts are compared each time that two masks are. Comparing one text is far quicker than
// walking every field of a large schema.
Layout is Equal {
  fn equals(self, other: Layout) -> Bool {
    claim result == @is_same_as(other) by { signature_is_enough(@records, other.records) }

    @root == other.root and @signature == other.signature
  }
}

// A position inside a record. `levels` is how many more names the depth limit allows from there.
pub data Scope { record: RecordId, levels: Levels }

pub fn Layout.new(types: [RecordType], root: Str, max_depth: Int) -> Layout fails SchemaError {
  claim if succeeds { result.is_declared_by(types, root, max_depth) }

  if not 1 <= max_depth <= highest_max_depth { fail :max_depth_out_of_range(max_depth) }

  ids = ids_of(types)
  root_id = ids.get(root) else fail :unknown_type(root)
  var records = link_all(types, ids)
  mark_whole_defaults(edit records)
  measure_depths(edit records)
  if not records[Int(root_id)].fields.any(it => it.is_default and it.default_depth <= max_depth) {
    fail :empty_defaults(root)
  }

  for edit record in records { record.outline = Outline.of(record.fields) }

  signature = signature_of(records)
  has_keys = records.any(record => record.fields.any(field => field.is_key))
  Layout { records, ids, signature, has_keys, root: Scope { record: root_id, levels: max_depth } }
}

// Returns the scope of a selection that starts at the named type.
pub fn Layout.scope_of(self, record: Str) -> Scope? {
  claim if result is some(scope) {
    scope.levels == @root.levels
      and @records.find_where(it => it.name == record) == some(Int(scope.record))
  }

  Scope { record: try @ids.get(record), levels: @root.levels }
}

pub fn Layout.record(self, scope: Scope) -> read Record {
  proved require @has(scope)

  @records[scope.record]
}

// Returns the scope inside one of this scope's fields, or none if that's a plain field. Past the
// depth limit, no levels are left.
pub fn Scope.inside(self, field: LinkedField) -> Scope? {
  Scope { record: try field.record, levels: max(@levels - 1, 0) }
}
