// The terms in which the claims on depths are written. None of this is compiled.
part of depths

pub spec fn is_followed(field: LinkedField, only_defaults: Bool) -> Bool {
  field.is_default or not only_defaults
}

// Whether each field is one deeper than the shallowest field inside it.
pub spec fn has_true_depths(records: [Record], only_defaults: Bool) -> Bool {
  every record in records {
    every field in record.fields { has_true_depth(field, records, only_defaults) }
  }
}

pub spec fn has_true_depth(field: LinkedField, records: [Record], only_defaults: Bool) -> Bool {
  depth = field.least_depth(only_defaults)
  id = field.record else return depth == 1
  depth > 1
    and Int(id) < records.size
    and (every inner in records[Int(id)].fields {
      if is_followed(inner, only_defaults) { depth <= 1 + inner.least_depth(only_defaults) }
    })
    and any inner in records[Int(id)].fields {
      is_followed(inner, only_defaults) and depth == 1 + inner.least_depth(only_defaults)
    }
}

// A field's depth, given the depths of the records.
spec fn depth_by(field: LinkedField, depths: [Int]) -> Int {
  if field.record is some(id) and Int(id) < depths.size { 1 + depths[Int(id)] } else { 1 }
}

spec fn are_least_depths(depths: [Int], records: [Record], only_defaults: Bool) -> Bool {
  depths.size == records.size and every at, depth in depths {
    1 <= depth <= records.size
      and (every field in records[at].fields {
        if is_followed(field, only_defaults) { depth <= depth_by(field, depths) }
      })
      and any field in records[at].fields {
        is_followed(field, only_defaults) and depth == depth_by(field, depths)
      }
  }
}

spec fn known_depth(field: LinkedField, depths: [Int?]) -> Int? {
  id = field.record else return 1
  if Int(id) < depths.size and depths[Int(id)] is some(depth) { 1 + depth } else { none }
}

// Whether the search has found just the depths that are less than `limit`.
spec fn are_least_below(
  depths: [Int?],
  limit: Int,
  records: [Record],
  only_defaults: Bool,
) -> Bool {
  depths.size == records.size and every at, found in depths {
    if found is some(depth) {
      1 <= depth < limit
        and (every field in records[at].fields {
          if is_followed(field, only_defaults) and known_depth(field, depths) is some(other) {
            depth <= other
          }
        })
        and any field in records[at].fields {
          is_followed(field, only_defaults) and known_depth(field, depths) == some(depth)
        }
    } else {
      every field in records[at].fields {
        if is_followed(field, only_defaults) and known_depth(field, depths) is some(other) {
          limit <= other
        }
      }
    }
  }
}

pub spec fn differs_only_in_depths(record: Record, linked: Record) -> Bool {
  record.name == linked.name
    and identical(record.positions, linked.positions)
    and record.has_whole_defaults == linked.has_whole_defaults
    and record.fields.size == linked.fields.size
    and every at, field in record.fields {
      field.name == linked.fields[at].name
        and field.record == linked.fields[at].record
        and field.is_default == linked.fields[at].is_default
        and field.is_key == linked.fields[at].is_key
    }
}

spec fn has_depths_from(
  record: Record,
  linked: Record,
  depths: [Int],
  default_depths: [Int],
) -> Bool {
  differs_only_in_depths(record, linked) and every field in record.fields {
    field.depth == depth_by(field, depths)
      and field.default_depth == depth_by(field, default_depths)
  }
}
