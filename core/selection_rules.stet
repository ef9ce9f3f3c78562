// Says which fields a Selection stands for, one path at a time, and how that compares with a tree
// or a text. None of this is compiled.
part of selection

// Whether a selection's mask has the plain field at this path, if the depth limit allows the path.
pub spec fn Selection.gives(self, path: [Step], layout: Layout) -> Bool {
  @selects(path)
    or (ends_in_key(path) and @selects_in(record_of(path), layout) and not @excluded.covers(path))
}

spec fn Selection.selects_in(self, record: [Step], layout: Layout) -> Bool {
  any inner: FieldPath {
    is_plain_path(inner.steps, layout, layout.root)
      and record.is_prefix_of(inner.steps)
      and inner.steps.size <= layout.root.levels
      and @selects(inner.steps)
  }
}

// The same as `gives`, before keys are added.
pub spec fn Selection.selects(self, path: [Step]) -> Bool {
  (@included.asks_for(path) or @included.falls_back_on(path)) and not @excluded.covers(path)
}

// Whether the picks name the field, or anything around it.
pub spec fn Picks.covers(self, path: [Step]) -> Bool {
  step = path.first() else return true
  @extent is not :unnamed or (@fields.get(step.at) is some(inner) and inner.covers(path[1..]))
}

// Whether the picks name the field, or something around it that stands for it.
pub spec fn Picks.asks_for(self, path: [Step]) -> Bool {
  step = path.first() else return true
  @extent is :everything
    or (@extent is :each_field and are_defaults(path[1..]))
    or (@extent is :defaults and are_defaults(path))
    or (@fields.get(step.at) is some(inner) and inner.asks_for(path[1..]))
}

// Whether the field is among the defaults of a record in which nothing was chosen.
pub spec fn Picks.falls_back_on(self, path: [Step]) -> Bool {
  step = path.first() else return false
  (@is_empty() and are_defaults(path))
    or (@fields.get(step.at) is some(inner) and inner.falls_back_on(path[1..]))
}

// How picks are being turned into a tree. An inclusion may inherit its record's defaults.
spec type Side = inclusion(Bool) | exclusion

spec fn Picks.has(self, path: [Step], side: Side) -> Bool {
  :inclusion(has_defaults) = side else return @covers(path)
  @asks_for(path) or @falls_back_on(path) or (has_defaults and are_defaults(path))
}

spec fn stands_for(tree: Tree, picks: Picks, side: Side, layout: Layout, scope: Scope) -> Bool {
  every path: FieldPath {
    if is_plain_path(path.steps, layout, scope) and has_room(path.steps, scope) {
      contains(tree, path.steps, layout, scope) == picks.has(path.steps, side)
    }
  }
}

// The same, for the child of the field at one position.
spec fn child_stands_for(
  child: Tree,
  at: Int,
  picks: Picks,
  side: Side,
  layout: Layout,
  scope: Scope,
) -> Bool {
  opaque

  every path: FieldPath {
    if is_plain_path(path.steps, layout, scope)
        and has_room(path.steps, scope)
        and path.steps[0].at == at {
      contains(child, path.steps[1..], layout, below(scope, path.steps[0]))
        == picks.has(path.steps, side)
    }
  }
}

// The same, for the children of all the fields before position `end`.
spec fn children_stand_for(
  children: [Tree],
  end: Int,
  picks: Picks,
  side: Side,
  layout: Layout,
  scope: Scope,
) -> Bool {
  every at, field in layout.fields_in(scope) {
    if at < end and scope.has_room_for(field) {
      layout.slots_before(scope, at) < children.size
        and child_stands_for(
          children[layout.slots_before(scope, at)],
          at,
          picks,
          side,
          layout,
          scope,
        )
    }
  }
}

// Whether a selection names just what a term does, down to the depth limit. The term has no
// presets.
pub spec fn Selection.means(self, term: Term, layout: Layout, scope: Scope) -> Bool {
  opaque

  every path: FieldPath {
    if paths.is_path(path.steps, layout, scope) and path.steps.size <= scope.levels {
      @agrees_on(path.steps, term, scope.levels)
    }
  }
}

spec fn Selection.agrees_on(self, path: [Step], term: Term, levels: Int) -> Bool {
  agrees_on_field = @excluded.covers(path) == meaning.excludes(term, path)
    and @included.covers(path) == meaning.covers(term, path)
    and @included.asks_for(path) == meaning.asks_for(term, path)

  agrees_on_record = @included.opens(path) == meaning.opens(term, path)
    and @included.chooses_in(path) == meaning.chooses_in(term, path)
    and @included.includes_in(path) == meaning.includes_in(term, path)

  (agrees_on_field or not ends_plain(path)) and (agrees_on_record or path.size >= levels)
}

spec fn ends_plain(path: [Step]) -> Bool {
  path.size > 0 and path[path.size - 1].field.record is none
}

spec fn Picks.opens(self, record: [Step]) -> Bool {
  step = record.first() else return true
  @fields.get(step.at) is some(inner) and inner.opens(record[1..])
}

spec fn Picks.chooses_in(self, record: [Step]) -> Bool {
  step = record.first() else return not @is_empty()
  @fields.get(step.at) is some(inner) and inner.chooses_in(record[1..])
}

spec fn Picks.includes_in(self, record: [Step]) -> Bool {
  step = record.first() else return @has_inclusions()
  @fields.get(step.at) is some(inner) and inner.includes_in(record[1..])
}

// Whether `merged` names all that `a` and `b` do, down to `levels` names.
pub spec fn is_merger(merged: Picks, a: Picks, b: Picks, levels: Int) -> Bool {
  decreases (levels, 1)

  merged.extent == wider(a.extent, b.extent)
    and merged.named_at == earlier(a.named_at, b.named_at)
    and (levels <= 0 or every at: Size {
      is_merger_at(merged.fields.get(at), a.fields.get(at), b.fields.get(at), levels)
    })
}

spec fn is_merger_at(merged: Picks?, a: Picks?, b: Picks?, levels: Int) -> Bool {
  decreases (levels, 0)

  left = a else return identical(merged, b)
  right = b else return identical(merged, a)
  levels > 0 and merged is some(both) and is_merger(both, left, right, levels - 1)
}

// Whether a selection names what `whole` does, down to `levels` names.
pub spec fn Selection.is_cut_from(self, whole: Selection, levels: Int) -> Bool {
  is_cut(@included, whole.included, levels) and is_cut(@excluded, whole.excluded, levels)
}

spec fn is_cut(kept: Picks, whole: Picks, levels: Int) -> Bool {
  decreases levels

  kept.extent == whole.extent
    and (levels <= 0 or every at: Size {
      if whole.fields.get(at) is some(inner) {
        kept.fields.get(at) is some(part) and is_cut(part, inner, levels - 1)
      } else {
        not kept.fields.has(at)
      }
    })
}

// Whether a selection is just `inner`, inside the field at this position.
pub spec fn Selection.is_under(self, at: Size, offset: Size, inner: Selection) -> Bool {
  @included.extent is :unnamed and @excluded.extent is :unnamed and every key: Size {
    identical(
      @included.fields.get(key),
      if key == at { some(inner.included.named(offset)) } else { none },
    )
      and identical(
        @excluded.fields.get(key),
        if key == at and not inner.excluded.is_empty() {
          some(inner.excluded.named(offset))
        } else {
          none
        },
      )
  }
}

// Whether there's an offset for each name on a path.
spec fn Picks.is_named(self, record: [Step]) -> Bool {
  step = record.first() else return true
  @fields.get(step.at) is some(inner) and inner.named_at is not none and inner.is_named(record[1..])
}

// Whether a record's defaults have room, or else `first_lost` will look at it.
spec fn Picks.watches(self, record: [Step], levels: Int) -> Bool {
  has_room_for_defaults(record, levels) or (record.size < levels and @is_named(record))
}

// The same, for each record that a term names outside of its presets and exclusions.
pub spec fn Selection.watches_names(self, term: Term, layout: Layout, scope: Scope) -> Bool {
  opaque

  scope.levels > 0 and every path: FieldPath {
    if paths.is_path(path.steps, layout, scope) and meaning.opens(term, path.steps) {
      @included.watches(path.steps, scope.levels)
    }
  }
}

// Whether a record that's watched has room for its defaults, or doesn't start from them.
spec fn Picks.keeps(self, record: [Step], levels: Int) -> Bool {
  if @watches(record, levels) {
    has_room_for_defaults(record, levels) or @includes_in(record)
  }
}

// The same, for each record at or under the fields before position `end`.
pub spec fn Picks.loses_nothing(self, end: Int, layout: Layout, scope: Scope) -> Bool {
  every path: FieldPath {
    if paths.is_path(path.steps, layout, scope) and path.steps.size > 0 and path.steps[0].at < end {
      @keeps(path.steps, scope.levels)
    }
  }
}
