// Finds defaults that are too large to write out. Recursive ones can multiply with each level, and
// a client would need only one name to use up the service's memory.
import ./declaration { SchemaError }
import ./layout { Layout, RecordId, Scope }

// How many fields a record's defaults take to write out, or else the name of a type at or under it
// whose defaults take too many.
type Expansion = fields(Size) | too_large(Text)

// Fails if a client could name a record whose defaults take more than `limit` fields. Each record
// in them takes room for all of its fields, and not just the default ones.
pub fn check(layout: Layout, limit: Size) fails SchemaError {
  var expansions = List<Expansion>.filled(layout.records.size, :fields(0))
  for levels in 1..=layout.root.levels {
    expansions = List.filled_by(layout.records.size, at => {
      expansion_of(layout, Scope { record: RecordId(at), levels }, expansions, limit)
    })
  }

  if expansions[Int(layout.root.record)] is :too_large(name) {
    fail :defaults_too_large(name, limit)
  }
}

// `below` has each record's expansion with one level less.
fn expansion_of(layout: Layout, scope: Scope, below: [Expansion], limit: Size) -> Expansion {
  proved require layout.has(scope) and below.size == layout.records.size

  record = layout.record(scope)

  // A mask holds these without writing them out.
  if record.has_whole_defaults { return :fields(0) }

  var total = 0
  for field in record.fields {
    if not scope.has_room_for(field) { continue }

    total += 1
    if field.record is some(inner) {
      :fields(count) = below[Int(inner)] else return below[Int(inner)]
      if field.is_default { total += count }
    }

    if total > limit { return :too_large(record.name) }
  }

  :fields(total)
}
