// What a selection names, before defaults and the depth limit are applied.
part selection_rules, selection_proofs, naming_proofs, resolving_proofs

import ./declaration { Levels }
import ./keys { with_keys }
import ./layout { Layout, Scope, SlotCounter }
import ./meaning
import ./notation { Term }
import ./paths {
  FieldPath, Step, are_defaults, below, contains, ends_in_key, fit_fields, fitting_trees_are_alike,
  has_room, has_room_for_defaults, is_plain_path, record_of, shape_of, whole_tree,
}
import ./problem { SelectionError }
import ./record { LinkedField }
import ./tree { Tree, child_of, combine, fits, push_child }
import ./work { Budget }

// Exclusions are kept apart until the end, so it can't matter where they were written.
pub data Selection { included: Picks = Picks {}, excluded: Picks = Picks {} }

// How much of a record was named at once. Each case covers those before it.
pub type Extent = unnamed | defaults | each_field | everything

pub data Picks {
  extent: Extent = :unnamed,
  // The fields that were named one by one, by their declared position.
  fields: Map<Size, Picks> = Map(),
  // Where the text first names this field. It's none if only a preset does, and at the root.
  named_at: Size? = none,
}

pub fn Selection.of(extent: Extent) -> Selection { Selection { included: Picks { extent } } }

// Adds what another selection of the same record names, where the depth limit leaves `levels`.
pub fn Selection.add(edit self, take other: Selection, levels: Levels) {
  claim is_merger(@included, old @included, other.included, levels)
  claim is_merger(@excluded, old @excluded, other.excluded, levels)

  @included.add(take other.included, levels)
  @excluded.add(take other.excluded, levels)
}

// Returns the same selection as the enclosing record sees it. The field at `at`, whose name is at
// `offset` in the text, is included even if its group has only exclusions.
pub fn Selection.under(take self, at: Size, offset: Size) -> Selection {
  claim result.is_under(at, offset, self)

  Selection { included, excluded } = take self
  var outer = Selection {}
  if not excluded.is_empty() { outer.excluded.fields[at] = excluded.named(offset) }
  outer.included.fields[at] = included.named(offset)
  outer
}

// Returns what this becomes when a "-" stands before it. The parser allows no exclusion inside.
pub fn Selection.negated(take self) -> Selection { Selection { excluded: take @included } }

// Copies a preset, without the offsets in its own text or the paths of more than `levels` names.
// Presets that are nested in each other could otherwise go deeper than anything may recurse.
pub fn Selection.cut(self, levels: Levels, edit budget: Budget) -> Selection fails SelectionError {
  claim if succeeds { result.is_cut_from(self, levels) }

  Selection {
    included: @included.cut(levels, edit budget),
    excluded: @excluded.cut(levels, edit budget),
  }
}

// Returns the fields that this selects from the layout's root, and the keys that come with them.
pub fn Selection.resolve(self, layout: Layout, edit budget: Budget) -> Tree fails SelectionError {
  claim if succeeds { fits(result, shape_of(layout, layout.root)) }
  claim if succeeds {
    every path: FieldPath {
      if is_plain_path(path.steps, layout, layout.root) {
        contains(result, path.steps, layout, layout.root)
          == (path.steps.size <= layout.root.levels and @gives(path.steps, layout))
      }
    }
  }

  // `-*` is the empty mask's standard form, so it mustn't pay for the defaults that it starts from.
  if @excluded.extent is not :unnamed {
    proof paths.whole_trees(layout, layout.root)
    return :nothing
  }

  included = @included.to_include(layout, layout.root, edit budget)
  excluded = @excluded.to_exclude(layout, layout.root, edit budget)
  proof fitting_trees_are_alike(included, excluded, layout, layout.root)
  fields = combine(:difference, included, excluded, layout.root.levels)
  proof paths.combination_by_paths(fields, :difference, included, excluded, layout)
  proof paths.depth_limit_goes_by_length(fields, layout)
  spec selected = fields
  keyed = with_keys(fields, excluded, layout)
  proof keys_are_given(keyed, selected, excluded, self, layout)
  keyed
}

// Returns the fields that this excludes from the layout's root.
pub fn Selection.resolve_excluded(self, layout: Layout, edit budget: Budget) -> Tree
    fails SelectionError {
  claim if succeeds { fits(result, shape_of(layout, layout.root)) }
  claim if succeeds {
    every path: FieldPath {
      if is_plain_path(path.steps, layout, layout.root) {
        contains(result, path.steps, layout, layout.root)
          == (path.steps.size <= layout.root.levels and @excluded.covers(path.steps))
      }
    }
  }

  excluded = @excluded.to_exclude(layout, layout.root, edit budget)
  proof paths.depth_limit_goes_by_length(excluded, layout)
  excluded
}

pub fn Picks.is_empty(self) -> Bool { @extent is :unnamed and @fields.is_empty() }

fn Picks.named(take self, offset: Size) -> Picks { Picks { ..self, named_at: offset } }

// Returns where the text first names a record that would come out empty, since it starts from its
// defaults and the depth limit has no room for them.
pub fn Picks.first_lost(self, layout: Layout, scope: Scope) -> Size? {
  proved require layout.has(scope)
  decreases scope.levels
  claim if result is none { @loses_nothing(layout.fields_in(scope).size, layout, scope) }

  if scope.levels == 0 or @fields.is_empty() { return none }

  var first: Size? = none
  for at, field in layout.record(scope).fields {
    invariant if first is none { @loses_nothing(at, layout, scope) }

    inside = scope.inside(field) else continue
    inner = @fields.get(at) else continue
    if inner.named_at is none { continue }

    is_lost = not inner.has_inclusions() and field.default_depth > scope.levels
    first = earlier(first, if is_lost { inner.named_at } else { inner.first_lost(layout, inside) })
  }

  first
}

fn Picks.has_inclusions(self) -> Bool {
  @extent is :each_field | :everything or not @fields.is_empty()
}

fn earlier(a: Size?, b: Size?) -> Size? {
  if a is some(left) and b is some(right) { min(left, right) } else { a else b }
}

fn wider(a: Extent, b: Extent) -> Extent {
  if Int(a) >= Int(b) { a } else { b }
}

fn Picks.add(edit self, take other: Picks, levels: Levels) {
  decreases levels
  claim is_merger(self, old self, other, levels)

  @extent = wider(@extent, other.extent)
  @named_at = earlier(@named_at, other.named_at)

  // As in `cut`, what's past the depth limit makes no difference to a mask.
  if levels == 0 { return }

  spec entries = other.fields.entry_list()
  spec var done = 0
  for at, inner in take other.fields {
    invariant 0 <= done <= entries.size and every key: Size {
      is_done = any entry in entries[..done] { entry.key == key }
      is_merger_at(
        @fields.get(key),
        (old @fields).get(key),
        if is_done { (old other.fields).get(key) } else { none },
        levels,
      )
    }

    prove done < entries.size and entries[done].key == at and identical(entries[done].value, inner)
    spec done += 1
    if edit @fields.get(at) is some(known) {
      known.add(inner, levels - 1)
    } else {
      @fields[at] = inner
    }
  }
}

fn Picks.cut(self, levels: Levels, edit budget: Budget) -> Picks fails SelectionError {
  decreases levels
  claim if succeeds { is_cut(result, self, levels) }

  var kept = Picks { extent: @extent }
  if levels == 0 { return kept }
  budget.spend(@fields.size)
  for at, inner in @fields { kept.fields[at] = inner.cut(levels - 1, edit budget) }
  kept
}

const no_picks = Picks {}

// A record takes room for all of its fields, wanted or not. That's free only if the client spelled
// out its name, or if it's the root.
fn Picks.is_spelled_out(self, layout: Layout, scope: Scope) -> Bool {
  @named_at is not none or scope == layout.root
}

// Returns the fields that these picks include. `inherited` is what the enclosing record's extent
// asks of this one.
fn Picks.to_include(
  self,
  layout: Layout,
  scope: Scope,
  edit budget: Budget,
  inherited: Extent = :unnamed,
) -> Tree fails SelectionError {
  spec side = Side.inclusion(inherited is :defaults)

  proved require layout.has(scope) and inherited is :unnamed | :defaults
  decreases scope.levels
  claim if succeeds { fits(result, shape_of(layout, scope)) }
  claim if succeeds { stands_for(result, self, side, layout, scope) }

  // A record that's wanted, with nothing chosen inside it, gets its defaults.
  extent = wider(@extent, if @fields.is_empty() { :defaults } else { inherited })
  if extent is :everything { return :everything }

  // Recursive defaults can have far too many paths to visit.
  if extent is :defaults and layout.record(scope).has_whole_defaults {
    proof paths.whole_defaults(layout, scope)
    return :everything
  }

  var children = List<Tree>(), slots = SlotCounter {}
  for at, field in layout.record(scope).fields {
    invariant fit_fields(children, layout, scope, at)

    slot = slots.next(field, scope) else continue

    is_covered = extent is :each_field or (extent is :defaults and field.is_default)
    if is_covered or not @is_spelled_out(layout, scope) { budget.spend(1) }

    child: Tree = if not is_covered and not @fields.has(at) {
      :nothing
    } else if scope.inside(field) is some(inside) {
      inner = @fields.get(at) else no_picks
      inner.to_include(layout, inside, edit budget, if is_covered { :defaults } else { :unnamed })
    } else {
      :everything
    }

    proof included_child(child, at, self, inherited is :defaults, layout, scope)
    push_child(edit children, slot, child)
  }

  proof record_of_children(children, self, side, layout, scope)
  Tree.of(children)
}

// Returns the fields that these picks exclude. Whatever they name goes whole, defaults or not.
fn Picks.to_exclude(self, layout: Layout, scope: Scope, edit budget: Budget) -> Tree
    fails SelectionError {
  proved require layout.has(scope)
  decreases scope.levels
  claim if succeeds { fits(result, shape_of(layout, scope)) }
  claim if succeeds { stands_for(result, self, :exclusion, layout, scope) }

  proof paths.whole_trees(layout, scope)
  if @extent is not :unnamed { return :everything }
  if @fields.is_empty() { return :nothing }

  var children = List<Tree>(), slots = SlotCounter {}
  for at, field in layout.record(scope).fields {
    invariant fit_fields(children, layout, scope, at)

    slot = slots.next(field, scope) else continue
    if not @is_spelled_out(layout, scope) { budget.spend(1) }

    child: Tree = if @fields.get(at) is some(inner) {
      if scope.inside(field) is some(inside) {
        inner.to_exclude(layout, inside, edit budget)
      } else {
        :everything
      }
    } else {
      :nothing
    }

    proof excluded_child(child, at, self, layout, scope)
    push_child(edit children, slot, child)
  }

  proof record_of_children(children, self, :exclusion, layout, scope)
  Tree.of(children)
}
