// The terms in which a layout's claims are written. None of this is compiled.
part of layout

pub spec fn Layout.has(self, scope: Scope) -> Bool { Int(scope.record) < @records.size }

pub spec fn Layout.fields_in(self, scope: Scope) -> [LinkedField] {
  claim every field in result {
    field.depth >= 1 and has_true_depth(field, @records, only_defaults: false)
  }

  if @has(scope) { @records[Int(scope.record)].fields } else { [] }
}

// Whether the layout has the types, fields, defaults and keys that were declared, and no others.
pub spec fn Layout.is_declared_by(self, types: [RecordType], root: Str, max_depth: Int) -> Bool {
  @records.size == types.size
    and @records[Int(@root.record)].name == root
    and @root.levels == max_depth
    and every at, record in @records { is_declared_as(record, types[at], types) }
}

// Whether two layouts have the same types, fields, root and depth limit.
pub spec fn Layout.is_same_as(self, other: Layout) -> Bool {
  @root == other.root and @records.size == other.records.size and every at, record in @records {
    record.name == other.records[at].name and record.fields == other.records[at].fields
  }
}
