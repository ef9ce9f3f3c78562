// Says which child of a Tree stands for which field. That child's index is the field's slot.
//
// A slot isn't the position at which the field was declared. Near the depth limit, a field that
// holds records may have no room for any plain field inside it, and then it gets no child. If it
// did, that child would be both wholly in and wholly out, and equal sets could have unequal trees.
// So the fields that have room are numbered from 0, in declared order. With the fields
// `next: Link`, `a` and `b`, the slot of `a` is 1, except at the last level, where it's 0.
part of layout

// Whether a field has anything to select here, and so has a slot.
pub fn Scope.has_room_for(self, field: LinkedField) -> Bool { field.depth <= @levels }

// Numbers the slots for a loop over a record, which shows it each field in declared order.
pub data SlotCounter { count: Size = 0 }

// This is inline so that the checker sees into it. It needs that to bound the depth of each
// recursion that loops over slots, and to drop the test for overflow.
pub inline fn SlotCounter.next(edit self, field: LinkedField, scope: Scope) -> Size? {
  require @count < 1 << 56

  if not scope.has_room_for(field) { return none }
  slot = @count
  @count += 1
  slot
}

// Returns the slot of just the field that was declared at this position.
pub fn Layout.slot(self, scope: Scope, at: Size) -> Size? {
  proved require at < @fields_in(scope).size
  claim result is not some(slot) or slot == @slots_before(scope, at)

  fields = @record(scope).fields
  if not scope.has_room_for(fields[at]) { return none }
  fields[..at].count(field => scope.has_room_for(field))
}

// Remembers the slots of each scope that it's asked about. Calling `Layout.slot` for each member of
// a response would take the square of a record's width.
pub data SlotCache { known: Map<Scope, List<Size?>> = Map() }

pub fn SlotCache.slot(edit self, layout: Layout, scope: Scope, at: Size) -> Size? {
  proved require @is_true(layout) and at < layout.fields_in(scope).size
  claim @is_true(layout) and result == layout.slot(scope, at)

  if @known.get(scope) is some(slots) { return slots[at] }

  slots = layout.slots(scope)
  slot = slots[at]
  @known[scope] = slots
  slot
}

fn Layout.slots(self, scope: Scope) -> List<Size?> {
  proved require @has(scope)
  claim result.size == @fields_in(scope).size and @are_slots(result, scope)

  fields = @record(scope).fields
  var slots = List<Size?>.filled(fields.size, none), counter = SlotCounter {}
  for at, field in fields {
    invariant counter.count == @slots_before(scope, at) and @are_slots(slots[..at], scope)

    slots[at] = counter.next(field, scope)
  }

  slots
}

// The claims are written in terms of these definitions, which are never compiled.

// How many of the fields before this position have a slot. Each slot that the code uses is proved
// to be this number.
pub spec fn Layout.slots_before(self, scope: Scope, at: Int) -> Int {
  claim 0 <= result <= max(at, 0)

  fields = @fields_in(scope)
  if 0 <= at <= fields.size { fields[..at].count(field => scope.has_room_for(field)) } else { 0 }
}

// Whether these are the slots of a scope's first fields.
spec fn Layout.are_slots(self, slots: [Size?], scope: Scope) -> Bool {
  slots.size <= @fields_in(scope).size and every at, found in slots {
    (found is not none) == scope.has_room_for(@fields_in(scope)[at])
      and (found is not some(slot) or slot == @slots_before(scope, at))
  }
}

pub spec fn SlotCache.is_true(self, layout: Layout) -> Bool {
  every scope, slots in @known {
    slots.size == layout.fields_in(scope).size and layout.are_slots(slots, scope)
  }
}
