// The terms in which a layout's claims are written. None of this is compiled.
part of layout

pub spec fn Layout.has(self, scope: Scope) -> Bool { Int(scope.record) < @records.size }

pub spec fn Layout.fields_in(self, scope: Scope) -> [LinkedField] {
  claim every field in result {
    field.depth >= 1 and has_true_depth(field, @records, only_defaults: false)
  }

  if @has(scope) { @records[Int(scope.record)].fields } else { [] }
}

// Whether the layout has the types, fields, defaults and keys that were declared, and no others.
pub spec fn Layout.is_declared_by(self, types: [RecordType], root: Str, max_depth: Int) -> Bool {
  @records.size == types.size
    and @records[Int(@root.record)].name == root
    and @root.levels == max_depth
    and every at, record in @records { is_declared_as(record, types[at], types) }
}

// Whether two layouts have the same types, fields, root and depth limit.
pub spec fn Layout.is_same_as(self, other: Layout) -> Bool {
  @root == other.root and @records.size == other.records.size and every at, record in @records {
    record.name == other.records[at].name and record.fields == other.records[at].fields
  }
}

spec fn is_followed(field: LinkedField, only_defaults: Bool) -> Bool {
  field.is_default or not only_defaults
}

// Whether each field is one deeper than the shallowest field inside it.
pub spec fn has_true_depths(records: [Record], only_defaults: Bool) -> Bool {
  every record in records {
    every field in record.fields { has_true_depth(field, records, only_defaults) }
  }
}

pub spec fn has_true_depth(field: LinkedField, records: [Record], only_defaults: Bool) -> Bool {
  depth = field.least_depth(only_defaults)
  id = field.record else return depth == 1
  depth > 1
    and Int(id) < records.size
    and (every inner in records[Int(id)].fields {
      if is_followed(inner, only_defaults) { depth <= 1 + inner.least_depth(only_defaults) }
    })
    and any inner in records[Int(id)].fields {
      is_followed(inner, only_defaults) and depth == 1 + inner.least_depth(only_defaults)
    }
}

// Whether each marked record has only default fields, which lead only to marked records.
spec fn marks_whole_defaults(is_whole: [Bool], records: [Record]) -> Bool {
  is_whole.size == records.size and every at, record in records {
    if is_whole[at] {
      every field in record.fields {
        field.is_default
          and (field.record is not some(id) or (Int(id) < is_whole.size and is_whole[Int(id)]))
      }
    }
  }
}

// A field's depth, given the depths of the records.
spec fn depth_by(field: LinkedField, depths: [Int]) -> Int {
  if field.record is some(id) and Int(id) < depths.size { 1 + depths[Int(id)] } else { 1 }
}

spec fn are_least_depths(depths: [Int], records: [Record], only_defaults: Bool) -> Bool {
  depths.size == records.size and every at, depth in depths {
    1 <= depth <= records.size
      and (every field in records[at].fields {
        if is_followed(field, only_defaults) { depth <= depth_by(field, depths) }
      })
      and any field in records[at].fields {
        is_followed(field, only_defaults) and depth == depth_by(field, depths)
      }
  }
}

spec fn known_depth(field: LinkedField, depths: [Int?]) -> Int? {
  id = field.record else return 1
  if Int(id) < depths.size and depths[Int(id)] is some(depth) { 1 + depth } else { none }
}

// Whether the search has found just the depths that are less than `limit`.
spec fn are_least_below(
  depths: [Int?],
  limit: Int,
  records: [Record],
  only_defaults: Bool,
) -> Bool {
  depths.size == records.size and every at, found in depths {
    if found is some(depth) {
      1 <= depth < limit
        and (every field in records[at].fields {
          if is_followed(field, only_defaults) and known_depth(field, depths) is some(other) {
            depth <= other
          }
        })
        and any field in records[at].fields {
          is_followed(field, only_defaults) and known_depth(field, depths) == some(depth)
        }
    } else {
      every field in records[at].fields {
        if is_followed(field, only_defaults) and known_depth(field, depths) is some(other) {
          limit <= other
        }
      }
    }
  }
}

proof fn search_goes_on(
  depths: [Int?],
  next: [Int?],
  depth: Int,
  records: [Record],
  only_defaults: Bool,
) {
  require depth >= 1,
    are_least_below(depths, depth, records, only_defaults),
    next.size == depths.size
  require every at, found in next {
    found
      == if depths[at] is none and any field in records[at].fields {
        is_followed(field, only_defaults) and known_depth(field, depths) is not none
      } {
        some(depth)
      } else {
        depths[at]
      }
  }

  claim are_least_below(next, depth + 1, records, only_defaults)
}

spec fn has_depths_from(
  record: Record,
  linked: Record,
  depths: [Int],
  default_depths: [Int],
) -> Bool {
  record.name == linked.name
    and identical(record.positions, linked.positions)
    and record.fields.size == linked.fields.size
    and every at, field in record.fields {
      field.name == linked.fields[at].name
        and field.record == linked.fields[at].record
        and field.is_default == linked.fields[at].is_default
        and field.is_key == linked.fields[at].is_key
        and field.depth == depth_by(field, depths)
        and field.default_depth == depth_by(field, default_depths)
    }
}

proof fn set_depths_are_true(
  records: [Record],
  linked: [Record],
  depths: [Int],
  default_depths: [Int],
  only_defaults: Bool,
) {
  require records.size == linked.size, every record in linked { is_linked(record, linked.size) }
  require are_least_depths(depths, linked, false), are_least_depths(default_depths, linked, true)
  require every at, record in records {
    has_depths_from(record, linked[at], depths, default_depths)
  }

  claim has_true_depths(records, only_defaults)
}

proof fn defaults_are_no_nearer(records: [Record], id: Int, at: Int) {
  require has_true_depths(records, false), has_true_depths(records, true)
  require 0 <= id < records.size, 0 <= at < records[id].fields.size

  spec field = records[id].fields[at]

  decreases field.default_depth

  claim field.depth <= field.default_depth

  if field.record is some(inner)
      and records[Int(inner)].fields.find_where(it => field.default_depth == 1 + it.default_depth)
        is some(next) {
    defaults_are_no_nearer(records, Int(inner), next)
  }
}

pub proof fn Layout.names_are_unique(self, scope: Scope, at: Int) {
  spec fields = @fields_in(scope)

  require 0 <= at < fields.size

  claim every other, field in fields { (field.name == fields[at].name) == (other == at) }
  claim fields.find_where(field => field.name == fields[at].name) == some(at)
}
