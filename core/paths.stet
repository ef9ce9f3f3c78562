// Says what a Tree means in terms of a layout's fields. None of this is compiled.
part path_proofs

import ./depths { has_true_depth }
import ./layout { Layout, Scope }
import ./record { LinkedField }
import ./tree {
  Operation, Route, Shape, Tree, are_alike, child_of, descendant_of,
  different_trees_differ_in_a_field, fits, holds, is_combination, is_within, keeps,
  leads_to_plain_field, path_where_they_differ, stays_inside,
}

// One name of a path: a field, and the position at which its type declares it.
pub spec data Step { at: Size, field: LinkedField }

// A path of any length, such as `author.name`.
pub spec data FieldPath { steps: List<Step> }

// Whether each step is a field of the record before it. The path may go past the depth limit.
pub spec fn is_path(path: [Step], layout: Layout, scope: Scope) -> Bool {
  step = path.first() else return true
  layout.fields_in(scope).get(step.at) == some(step.field)
    and (path.size == 1 or step.field.record is not none)
    and is_path(path[1..], layout, below(scope, step))
}

pub spec fn is_plain_path(path: [Step], layout: Layout, scope: Scope) -> Bool {
  is_path(path, layout, scope) and path.size > 0 and path[path.size - 1].field.record is none
}

// Whether a path follows only default fields.
pub spec fn are_defaults(path: [Step]) -> Bool {
  every step in path { step.field.is_default }
}

pub spec fn ends_in_key(path: [Step]) -> Bool { path.size > 0 and path[path.size - 1].field.is_key }

// The path of the record that declares a path's last field.
pub spec fn record_of(path: [Step]) -> [Step] { path[..max(path.size - 1, 0)] }

// Whether a tree has the plain field at this path, or some part of the record there.
pub spec fn contains(tree: Tree, path: [Step], layout: Layout, scope: Scope) -> Bool {
  step = path.first() else return tree is not :nothing
  child = child_of(tree, layout.slots_before(scope, step.at))
  scope.has_room_for(step.field) and contains(child, path[1..], layout, below(scope, step))
}

// The scope of the steps after this one. A plain field has none after it, so any scope will do.
pub spec fn below(scope: Scope, step: Step) -> Scope { scope.inside(step.field) else scope }

// The scope of the steps after a whole path.
pub spec fn scope_after(path: [Step], scope: Scope) -> Scope {
  step = path.first() else return scope
  scope_after(path[1..], below(scope, step))
}

// The part of a tree that's at the end of a path.
pub spec fn tree_after(tree: Tree, path: [Step], layout: Layout, scope: Scope) -> Tree {
  step = path.first() else return tree
  child = child_of(tree, layout.slots_before(scope, step.at))
  kept = if scope.has_room_for(step.field) { child } else { Tree.nothing }
  tree_after(kept, path[1..], layout, below(scope, step))
}

// Whether the depth limit leaves room for each field on a path.
pub spec fn has_room(path: [Step], scope: Scope) -> Bool {
  step = path.first() else return true
  scope.has_room_for(step.field) and has_room(path[1..], below(scope, step))
}

// Whether `levels` names are enough to follow a path, and then defaults as far as a plain field.
pub spec fn has_room_for_defaults(path: [Step], levels: Int) -> Bool {
  path.size == 0 or path.size - 1 + path[path.size - 1].field.default_depth <= levels
}

// The children of a Tree that a path goes through.
pub spec fn route_of(path: [Step], layout: Layout, scope: Scope) -> [Size] {
  claim result.size == path.size

  step = path.first() else return []
  [Size(layout.slots_before(scope, step.at))] + route_of(path[1..], layout, below(scope, step))
}

// The shape of every tree at this scope. It has just the fields that the depth limit has room for.
pub spec fn shape_of(layout: Layout, scope: Scope) -> Shape {
  Shape { fields: shapes_before(layout, scope, layout.fields_in(scope).size) }
}

// The shapes of the fields that are declared before position `end`.
pub spec fn shapes_before(layout: Layout, scope: Scope, end: Int) -> [Shape] {
  decreases (scope.levels, end)
  claim result.size == layout.slots_before(scope, end)

  if not 0 < end <= layout.fields_in(scope).size { return [] }
  earlier = shapes_before(layout, scope, end - 1)
  field = layout.fields_in(scope)[end - 1]
  if not scope.has_room_for(field) { return earlier }
  inside = scope.inside(field) else return earlier + [Shape { fields: [] }]
  earlier + [Shape { fields: shapes_before(layout, inside, layout.fields_in(inside).size) }]
}

// Whether these trees fit the fields that are declared before position `end`.
pub spec fn fit_fields(children: [Tree], layout: Layout, scope: Scope, end: Int) -> Bool {
  shapes = shapes_before(layout, scope, end)
  children.size == shapes.size and every slot, child in children { fits(child, shapes[slot]) }
}
