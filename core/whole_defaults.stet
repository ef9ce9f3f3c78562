// Finds the records whose defaults are all that they have, however far down. A mask holds those
// without writing them out.
import ./record { LinkedField, Record, is_linked }

pub fn mark_whole_defaults(edit records: List<Record>) {
  proved require every record in records { is_linked(record, records.size) }
  claim has_true_marks(records)
  claim records.size == old records.size and every at, record in old records {
    identical(records[at], Record { ..record, has_whole_defaults: records[at].has_whole_defaults })
  }

  is_whole = find_whole(records)
  for at, edit record in records { record.has_whole_defaults = is_whole[at] }
}

// Returns, for each record, whether no path from it meets a field that isn't a default.
fn find_whole(records: [Record]) -> List<Bool> {
  proved require every record in records { is_linked(record, records.size) }
  claim marks_whole_defaults(result, records)

  var is_whole = List.filled(records.size, true)
  for pass in 0..records.size {
    // Each pass but the last unmarks a record, so this many passes are enough.
    invariant is_whole.count(it => it) <= records.size - pass

    var has_changed = false
    for at, record in records {
      invariant is_whole.count(it => it) <= records.size - pass - if has_changed { 1 } else { 0 }

      if is_whole[at] and not record.fields.all(field => is_whole_default(field, is_whole)) {
        is_whole[at] = false
        has_changed = true
      }
    }

    if not has_changed { break }
  }

  is_whole
}

fn is_whole_default(field: LinkedField, is_whole: [Bool]) -> Bool {
  proved require field.record is not some(id) or Int(id) < is_whole.size

  field.is_default and (field.record is not some(inner) or is_whole[Int(inner)])
}

// The claims are written in terms of these definitions, which are never compiled.

pub spec fn has_true_marks(records: [Record]) -> Bool {
  marks_whole_defaults(records.map(record => record.has_whole_defaults), records)
}

// Whether each marked record has only default fields, which lead only to marked records.
spec fn marks_whole_defaults(is_whole: [Bool], records: [Record]) -> Bool {
  is_whole.size == records.size and every at, record in records {
    if is_whole[at] {
      every field in record.fields {
        field.is_default
          and (field.record is not some(id) or (Int(id) < is_whole.size and is_whole[Int(id)]))
      }
    }
  }
}
