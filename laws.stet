// Rules that relate several calls, or several paths of one mask. None of this is compiled.
part of fieldmask

// Two masks of a schema are equal exactly when they have the same plain fields.
pub proof fn same_fields_make_equal_masks(a: Mask, b: Mask) {
  require a.layout == b.layout
  claim (a == b) == every path: FieldPath {
    if a.is_plain(path) { a.has(path) == b.has(path) }
  }

  paths.same_layouts_agree(a.layout, b.layout)
  paths.within_by_paths(a.tree, b.tree, a.layout)
  paths.within_by_paths(b.tree, a.tree, a.layout)
  tree.same_fields_make_same_tree(a.tree, b.tree, shape_of(a.layout, a.layout.root))
}

// A record is wanted exactly when some plain field inside it is.
internal proof fn records_are_wanted_for_their_fields(mask: Mask, path: FieldPath) {
  require paths.is_path(path.steps, mask.layout, mask.layout.root)
  claim mask.has(path) == any inner: FieldPath {
    mask.is_plain(inner) and path.steps.is_prefix_of(inner.steps) and mask.has(inner)
  }

  paths.records_go_by_fields(mask.tree, path.steps, mask.layout)
}

// A mask is empty exactly when it has no plain field.
pub proof fn empty_masks_have_no_fields(mask: Mask) {
  claim mask.is_empty() == not any path: FieldPath { mask.is_plain(path) and mask.has(path) }

  records_are_wanted_for_their_fields(mask, FieldPath { steps: [] })
}

// A client can't get past a mask of what it's allowed to see, whether the service asks about a
// plain field or a whole record.
pub proof fn intersections_want_nothing_more(asked: Mask, allowed: Mask, path: Str) {
  claim if asked.intersect(allowed) returns both and both.wants(path) returns true {
    asked.wants(path) and allowed.wants(path)
  }

  if asked.intersect(allowed) returns both
      and notation.path_in(path, both.layout, both.layout.root) is some(steps) {
    notation.same_layouts_read_alike(path, asked.layout, allowed.layout, asked.layout.root)
    if both.has(FieldPath { steps }) {
      spec inner = FieldPath {
        steps: paths.plain_field_under(both.tree, steps, both.layout, both.layout.root),
      }

      paths.contains_records_above(asked.tree, steps, inner.steps, asked.layout, asked.layout.root)
      paths.contains_records_above(
        allowed.tree, steps, inner.steps, allowed.layout, allowed.layout.root,
      )
    }
  }
}

// Taking away fields to hide removes each field that excluding them would, and no other.
pub proof fn hiding_removes_what_excluding_would(schema: Schema, mask: Mask, text: Str) {
  claim if schema.parse_hidden(text) returns hidden
      and schema.term_in(text) is some(term)
      and mask.without(hidden) returns rest {
    every path: FieldPath {
      if mask.is_plain(path) {
        rest.has(path) == (mask.has(path) and not meaning.excludes(:minus(term), path.steps))
      }
    }
  }

  // An exclusion also covers paths past the depth limit, but no mask has those to lose.
  if schema.parse_hidden(text) returns hidden and mask.layout == hidden.layout {
    prove every path: FieldPath {
      if mask.is_plain(path) {
        hidden.is_plain(path) and if mask.has(path) { path.steps.size <= hidden.layout.root.levels }
      }
    } by {
      paths.same_paths(path.steps, mask.layout, hidden.layout, mask.layout.root)
      paths.path_follows_route(mask.tree, path.steps, mask.layout, mask.layout.root)
      paths.room_goes_by_length(path.steps, mask.layout, mask.layout.root)
    }
  }
}

// A client that gets a field has the key of each record around it, unless it excluded that key.
pub proof fn keys_need_no_asking(schema: Schema, text: Str) {
  claim if schema.parse(text) returns mask and schema.term_in(text) is some(term) {
    every field: FieldPath, key: FieldPath {
      if mask.is_plain(field)
          and mask.has(field)
          and mask.is_plain(key)
          and paths.ends_in_key(key.steps)
          and paths.record_of(key.steps).is_prefix_of(paths.record_of(field.steps)) {
        mask.has(key) or meaning.excludes(term, key.steps)
      }
    }
  }
}

// A record is wanted exactly when the text selects some field inside it, whatever the keys are.
pub proof fn keys_bring_in_no_records(schema: Schema, text: Str) {
  claim if schema.parse(text) returns mask and schema.term_in(text) is some(term) {
    every record: FieldPath {
      if paths.is_path(record.steps, mask.layout, mask.layout.root) and not mask.is_plain(record) {
        mask.has(record) == meaning.selects_in(term, record.steps, mask.layout)
      }
    }
  }

  if schema.parse(text) returns mask and schema.term_in(text) is some(term) {
    prove every record: FieldPath {
      if paths.is_path(record.steps, mask.layout, mask.layout.root) and not mask.is_plain(record) {
        mask.has(record) == meaning.selects_in(term, record.steps, mask.layout)
      }
    } by {
      records_are_wanted_for_their_fields(mask, record)
      prove every inner: FieldPath {
        if mask.is_plain(inner) and record.steps.is_prefix_of(inner.steps) {
          record.steps.is_prefix_of(paths.record_of(inner.steps))
        }
      }
    }
  }
}

// If no type declares a key, a mask has just the fields that its text selects.
pub proof fn no_keys_add_nothing(schema: Schema, text: Str) {
  require not schema.layout.has_keys
  claim if schema.parse(text) returns mask and schema.term_in(text) is some(term) {
    every path: FieldPath {
      if mask.is_plain(path) {
        mask.has(path)
          == (path.steps.size <= mask.layout.root.levels and meaning.selects(term, path.steps))
      }
    }
  }

  keys.no_path_ends_in_key(schema.layout)
}
