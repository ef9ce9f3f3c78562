// Shows that the search finds each field's true depths.
part of depths

proof fn search_goes_on(
  depths: [Int?],
  next: [Int?],
  depth: Int,
  records: [Record],
  only_defaults: Bool,
) {
  require depth >= 1,
    are_least_below(depths, depth, records, only_defaults),
    next.size == depths.size
  require every at, found in next {
    found
      == if depths[at] is none and any field in records[at].fields {
        is_followed(field, only_defaults) and known_depth(field, depths) is not none
      } {
        some(depth)
      } else {
        depths[at]
      }
  }

  claim are_least_below(next, depth + 1, records, only_defaults)
}

proof fn set_depths_are_true(
  records: [Record],
  linked: [Record],
  depths: [Int],
  default_depths: [Int],
  only_defaults: Bool,
) {
  require records.size == linked.size, every record in linked { is_linked(record, linked.size) }
  require are_least_depths(depths, linked, false), are_least_depths(default_depths, linked, true)
  require every at, record in records {
    has_depths_from(record, linked[at], depths, default_depths)
  }

  claim has_true_depths(records, only_defaults)
}

proof fn defaults_are_no_nearer(records: [Record], id: Int, at: Int) {
  require has_true_depths(records, false), has_true_depths(records, true)
  require 0 <= id < records.size, 0 <= at < records[id].fields.size

  spec field = records[id].fields[at]

  decreases field.default_depth

  claim field.depth <= field.default_depth

  if field.record is some(inner)
      and records[Int(inner)].fields.find_where(it => field.default_depth == 1 + it.default_depth)
        is some(next) {
    defaults_are_no_nearer(records, Int(inner), next)
  }
}
