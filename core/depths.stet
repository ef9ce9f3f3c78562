// Finds how far each field is from a plain one, which says where the depth limit has room for it.
part depth_rules, depth_proofs

import ./declaration { SchemaError }
import ./record { LinkedField, Record, is_linked }

// Sets each field's `depth` and `default_depth`.
pub fn measure_depths(edit records: List<Record>) fails SchemaError {
  proved require every record in records { is_linked(record, records.size) }
  claim records.size == old records.size
    and every at, record in records { differs_only_in_depths(record, (old records)[at]) }
  claim if succeeds {
    has_true_depths(records, false) and has_true_depths(records, true)
  }

  claim if succeeds {
    every record in records {
      every field in record.fields { field.depth <= field.default_depth }
    }
  }

  depths = least_depths(records, only_defaults: false)
  default_depths = least_depths(records, only_defaults: true)
  for edit record in records { set_depths(edit record, depths, default_depths) }

  proof set_depths_are_true(records, old records, depths, default_depths, false)
  proof set_depths_are_true(records, old records, depths, default_depths, true)
  prove every id in 0..records.size, at in 0..records[id].fields.size {
    records[id].fields[at].depth <= records[id].fields[at].default_depth
  } by {
    defaults_are_no_nearer(records, id, at)
  }
}

// Returns, for each record, the fewest names in a path to a plain field, through any fields or just
// the defaults. A record that has no such path is refused, since a client who named it would
// silently get nothing.
fn least_depths(records: [Record], only_defaults: Bool) -> List<Int> fails SchemaError {
  proved require every record in records { is_linked(record, records.size) }
  claim if succeeds { are_least_depths(result, records, only_defaults) }

  var depths = List<Int?>.filled(records.size, none)
  for depth in 1..records.size + 1 {
    invariant are_least_below(depths, depth, records, only_defaults)

    next = List.filled_by(records.size, at => {
      is_reached = depths[at] is none
        and records[at].fields.any(field => leads_to_known(field, depths, only_defaults))
      if is_reached { some(depth) } else { depths[at] }
    })

    if next == depths { break }
    proof search_goes_on(depths, next, depth, records, only_defaults)
    depths = next
  }

  if depths.find_where(depth => depth is none) is some(at) {
    fail :empty_defaults(records[at].name)
  }

  depths.map(depth => depth else never)
}

fn leads_to_known(field: LinkedField, depths: [Int?], only_defaults: Bool) -> Bool {
  proved require field.record is not some(id) or Int(id) < depths.size

  (field.is_default or not only_defaults)
    and (field.record is not some(inner) or depths[Int(inner)] is not none)
}

fn set_depths(edit record: Record, depths: [Int], default_depths: [Int]) {
  proved require is_linked(record, depths.size) and default_depths.size == depths.size
  proved require every depth in depths + default_depths { 1 <= depth <= depths.size }
  claim has_depths_from(record, old record, depths, default_depths)

  for edit field in record.fields {
    (field.depth, field.default_depth) = if field.record is some(inner) {
      (1 + depths[Int(inner)], 1 + default_depths[Int(inner)])
    } else {
      (1, 1)
    }
  }
}
