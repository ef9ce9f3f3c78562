// Shows what's true of a layout's paths, and carries what's proved about a Tree over to them.
part of paths

pub proof fn start_of_path(path: [Step], size: Int, layout: Layout, scope: Scope) {
  require is_path(path, layout, scope), 0 <= size <= path.size
  decreases size
  claim is_path(path[..size], layout, scope)

  if size > 0 {
    start_of_path(path[1..], size - 1, layout, below(scope, path[0]))
  }
}

pub proof fn paths_ignore_levels(path: [Step], layout: Layout, a: Scope, b: Scope) {
  require a.record == b.record
  claim is_path(path, layout, a) == is_path(path, layout, b)

  if path.first() is some(step) {
    paths_ignore_levels(path[1..], layout, below(a, step), below(b, step))
  }
}

pub proof fn same_layouts_agree(a: Layout, b: Layout) {
  require a.is_same_as(b)
  claim shape_of(a, a.root) == shape_of(b, b.root)
  claim every tree: Tree, path: FieldPath {
    contains(tree, path.steps, a, a.root) == contains(tree, path.steps, b, b.root)
  } by {
    same_contents(tree, path.steps, a, b, a.root)
  }

  same_shapes_before(a, b, a.root, a.fields_in(a.root).size)
}

pub proof fn same_paths(path: [Step], a: Layout, b: Layout, scope: Scope) {
  require a.is_same_as(b)
  claim is_path(path, a, scope) == is_path(path, b, scope)

  if path.first() is some(step) { same_paths(path[1..], a, b, below(scope, step)) }
}

proof fn same_contents(tree: Tree, path: [Step], a: Layout, b: Layout, scope: Scope) {
  require a.is_same_as(b)
  claim contains(tree, path, a, scope) == contains(tree, path, b, scope)

  if path.first() is some(step) {
    same_contents(
      child_of(tree, a.slots_before(scope, step.at)),
      path[1..],
      a,
      b,
      below(scope, step),
    )
  }
}

proof fn same_shapes_before(a: Layout, b: Layout, scope: Scope, end: Int) {
  require a.is_same_as(b)
  decreases (scope.levels, end)
  claim shapes_before(a, scope, end) == shapes_before(b, scope, end)

  if 0 < end <= a.fields_in(scope).size {
    same_shapes_before(a, b, scope, end - 1)
    spec field = a.fields_in(scope)[end - 1]
    if scope.has_room_for(field) and scope.inside(field) is some(inside) {
      same_shapes_before(a, b, inside, a.fields_in(inside).size)
    }
  }
}

pub spec fn shape_of_field(layout: Layout, scope: Scope, field: LinkedField) -> Shape {
  if scope.inside(field) is some(inside) { shape_of(layout, inside) } else { Shape { fields: [] } }
}

// Each field that has room has a slot of its own.
pub proof fn field_has_slot(layout: Layout, scope: Scope, at: Int, end: Int) {
  require 0 <= at < end <= layout.fields_in(scope).size,
    scope.has_room_for(layout.fields_in(scope)[at])
  decreases end

  spec slot = layout.slots_before(scope, at)
  spec shapes = shapes_before(layout, scope, end)
  claim slot < shapes.size
    and shapes[slot] == shape_of_field(layout, scope, layout.fields_in(scope)[at])

  if at < end - 1 { field_has_slot(layout, scope, at, end - 1) }
}

// Returns the position of the field that has this slot.
spec fn field_in_slot(layout: Layout, scope: Scope, slot: Int, end: Int) -> Int {
  require end <= layout.fields_in(scope).size, 0 <= slot < layout.slots_before(scope, end)
  decreases end
  claim 0 <= result < end
    and scope.has_room_for(layout.fields_in(scope)[result])
    and layout.slots_before(scope, result) == slot

  if slot < layout.slots_before(scope, end - 1) {
    field_in_slot(layout, scope, slot, end - 1)
  } else {
    end - 1
  }
}

pub proof fn whole_tree(tree: Tree, path: [Step], layout: Layout, scope: Scope) {
  require tree is not :mixed(_)
  claim contains(tree, path, layout, scope) == (tree is :everything and has_room(path, scope))

  if path.first() is some(step) { whole_tree(tree, path[1..], layout, below(scope, step)) }
}

pub proof fn whole_trees(layout: Layout, scope: Scope) {
  claim every path: FieldPath {
    contains(:everything, path.steps, layout, scope) == has_room(path.steps, scope)
      and not contains(:nothing, path.steps, layout, scope)
  } by {
    whole_tree(:nothing, path.steps, layout, scope)
  }
}

proof fn whole_default_path(path: [Step], layout: Layout, scope: Scope) {
  require layout.has(scope), layout.record(scope).has_whole_defaults, is_path(path, layout, scope)
  claim are_defaults(path)

  if path.size > 1 { whole_default_path(path[1..], layout, below(scope, path[0])) }
}

pub proof fn whole_defaults(layout: Layout, scope: Scope) {
  require layout.has(scope), layout.record(scope).has_whole_defaults
  claim every path: FieldPath {
    if is_plain_path(path.steps, layout, scope) { are_defaults(path.steps) }
  } by {
    whole_default_path(path.steps, layout, scope)
  }
}

pub proof fn path_follows_route(tree: Tree, path: [Step], layout: Layout, scope: Scope) {
  require fits(tree, shape_of(layout, scope)), is_path(path, layout, scope)

  spec route = route_of(path, layout, scope)
  claim contains(tree, path, layout, scope) == (has_room(path, scope) and holds(tree, route))
  claim if has_room(path, scope) { stays_inside(tree, route) }
  claim if is_plain_path(path, layout, scope) and has_room(path, scope) {
    leads_to_plain_field(shape_of(layout, scope), route)
  }

  if path.first() is some(step) and scope.has_room_for(step.field) {
    field_has_slot(layout, scope, step.at, layout.fields_in(scope).size)
    prove route[1..] == route_of(path[1..], layout, below(scope, step))
    if step.field.record is not none {
      path_follows_route(
        child_of(tree, layout.slots_before(scope, step.at)),
        path[1..],
        layout,
        below(scope, step),
      )
    }
  }
}

spec fn path_along(route: [Size], layout: Layout, scope: Scope) -> [Step] {
  slot = route.first() else return []
  fields = layout.fields_in(scope)
  if slot >= layout.slots_before(scope, fields.size) { return [] }
  at = field_in_slot(layout, scope, slot, fields.size)
  step = Step { at: Size(at), field: fields[at] }
  [step] + path_along(route[1..], layout, below(scope, step))
}

pub spec fn has_any_room(layout: Layout, scope: Scope) -> Bool {
  any field in layout.fields_in(scope) { scope.has_room_for(field) }
}

proof fn route_follows_path(route: [Size], layout: Layout, scope: Scope) {
  require has_any_room(layout, scope), leads_to_plain_field(shape_of(layout, scope), route)

  spec path = path_along(route, layout, scope)
  claim is_plain_path(path, layout, scope)
    and has_room(path, scope)
    and route_of(path, layout, scope) == route

  prove layout.slots_before(scope, layout.fields_in(scope).size) > 0
  prove route.size > 0 and path.size > 0
  spec step = path[0]
  field_has_slot(layout, scope, step.at, layout.fields_in(scope).size)
  prove path[1..] == path_along(route[1..], layout, below(scope, step))
  prove has_true_depth(step.field, layout.records, false)
  if step.field.record is not none { route_follows_path(route[1..], layout, below(scope, step)) }
}

pub proof fn combination_by_paths(
  tree: Tree,
  operation: Operation,
  left: Tree,
  right: Tree,
  layout: Layout,
) {
  spec root = layout.root

  require fits(left, shape_of(layout, root)),
    fits(right, shape_of(layout, root)),
    is_combination(tree, operation, left, right)

  claim fits(tree, shape_of(layout, root))
  claim every path: FieldPath {
    if is_plain_path(path.steps, layout, root) {
      contains(tree, path.steps, layout, root) == keeps(
        operation,
        contains(left, path.steps, layout, root),
        contains(right, path.steps, layout, root),
      )
    }
  } by {
    path_follows_route(tree, path.steps, layout, root)
    path_follows_route(left, path.steps, layout, root)
    path_follows_route(right, path.steps, layout, root)
  }
}

pub proof fn within_by_paths(subset: Tree, whole: Tree, layout: Layout) {
  spec root = layout.root
  spec shape = shape_of(layout, root)
  spec by_paths = every path: FieldPath {
    if is_plain_path(path.steps, layout, root) and contains(subset, path.steps, layout, root) {
      contains(whole, path.steps, layout, root)
    }
  }

  require fits(subset, shape), fits(whole, shape)

  claim is_within(subset, whole, shape) == by_paths

  if is_within(subset, whole, shape) {
    prove every path: FieldPath {
      if is_plain_path(path.steps, layout, root) and contains(subset, path.steps, layout, root) {
        contains(whole, path.steps, layout, root)
      }
    } by {
      path_follows_route(subset, path.steps, layout, root)
      path_follows_route(whole, path.steps, layout, root)
    }
  }

  if by_paths {
    prove every route: Route {
      if leads_to_plain_field(shape, route.steps) and holds(subset, route.steps) {
        holds(whole, route.steps)
      }
    } by {
      route_follows_path(route.steps, layout, root)
      spec path = FieldPath { steps: path_along(route.steps, layout, root) }
      path_follows_route(subset, path.steps, layout, root)
      path_follows_route(whole, path.steps, layout, root)
    }
  }
}

// The depth limit leaves out no plain field whose path is short enough, and every path that isn't.
pub proof fn room_goes_by_length(path: [Step], layout: Layout, scope: Scope) {
  require is_path(path, layout, scope)
  claim if has_room(path, scope) { path.size <= scope.levels }
  claim if is_plain_path(path, layout, scope) {
    path[0].field.depth <= path.size and has_room(path, scope) == (path.size <= scope.levels)
  }

  if path.first() is some(step) { room_goes_by_length(path[1..], layout, below(scope, step)) }
}

// The same, for all plain fields at once. So a tree has none whose path is too long.
pub proof fn depth_limit_goes_by_length(tree: Tree, layout: Layout) {
  spec root = layout.root

  require fits(tree, shape_of(layout, root))

  claim every path: FieldPath {
    if is_plain_path(path.steps, layout, root) {
      has_room(path.steps, root) == (path.steps.size <= root.levels)
        and if contains(tree, path.steps, layout, root) { has_room(path.steps, root) }
    }
  } by {
    room_goes_by_length(path.steps, layout, root)
    path_follows_route(tree, path.steps, layout, root)
  }
}

pub proof fn fitting_trees_are_alike(left: Tree, right: Tree, layout: Layout, scope: Scope) {
  require fits(left, shape_of(layout, scope)), fits(right, shape_of(layout, scope))
  decreases scope.levels
  claim are_alike(left, right, scope.levels)

  spec fields = layout.fields_in(scope)
  prove every slot in 0..layout.slots_before(scope, fields.size) {
    scope.levels > 0 and are_alike(child_of(left, slot), child_of(right, slot), scope.levels - 1)
  } by {
    spec at = field_in_slot(layout, scope, slot, fields.size)
    field_has_slot(layout, scope, at, fields.size)
    if scope.inside(fields[at]) is some(inside) {
      fitting_trees_are_alike(child_of(left, slot), child_of(right, slot), layout, inside)
    }
  }
}

// Finds a plain field that's the reason why a tree contains this path.
pub spec fn plain_field_under(tree: Tree, path: [Step], layout: Layout, scope: Scope) -> [Step] {
  require fits(tree, shape_of(layout, scope)), has_any_room(layout, scope)
  require is_path(path, layout, scope), contains(tree, path, layout, scope)
  claim is_plain_path(result, layout, scope)
    and path.is_prefix_of(result)
    and contains(tree, result, layout, scope)

  step = path.first() else {
    route = path_where_they_differ(tree, :nothing, shape_of(layout, scope))
    proof different_trees_differ_in_a_field(tree, :nothing, shape_of(layout, scope))
    proof route_follows_path(route, layout, scope)
    proof path_follows_route(tree, path_along(route, layout, scope), layout, scope)
    return path_along(route, layout, scope)
  }

  if step.field.record is none { return path }
  proof field_has_slot(layout, scope, step.at, layout.fields_in(scope).size)
  prove has_true_depth(step.field, layout.records, false)
  child = child_of(tree, layout.slots_before(scope, step.at))
  [step] + plain_field_under(child, path[1..], layout, below(scope, step))
}

pub proof fn contains_records_above(
  tree: Tree,
  above: [Step],
  path: [Step],
  layout: Layout,
  scope: Scope,
) {
  require above.is_prefix_of(path), contains(tree, path, layout, scope)
  decreases path.size
  claim contains(tree, above, layout, scope)

  if path.first() is some(step) {
    spec child = child_of(tree, layout.slots_before(scope, step.at))
    contains_records_above(
      child,
      above[min(1, above.size)..],
      path[1..],
      layout,
      below(scope, step),
    )
  }
}

// A tree contains a record exactly when it contains some plain field inside.
pub proof fn records_go_by_fields(tree: Tree, path: [Step], layout: Layout) {
  spec root = layout.root

  require fits(tree, shape_of(layout, root)), is_path(path, layout, root)

  claim contains(tree, path, layout, root) == any inner: FieldPath {
    is_plain_path(inner.steps, layout, root)
      and path.is_prefix_of(inner.steps)
      and contains(tree, inner.steps, layout, root)
  }

  if contains(tree, path, layout, root) {
    spec inner = FieldPath { steps: plain_field_under(tree, path, layout, root) }
    prove is_plain_path(inner.steps, layout, root)
      and path.is_prefix_of(inner.steps)
      and contains(tree, inner.steps, layout, root)
  }

  prove every inner: FieldPath {
    if path.is_prefix_of(inner.steps) and contains(tree, inner.steps, layout, root) {
      contains(tree, path, layout, root)
    }
  } by {
    contains_records_above(tree, path, inner.steps, layout, root)
  }
}

pub proof fn record_follows_route(tree: Tree, path: [Step], layout: Layout, scope: Scope) {
  require fits(tree, shape_of(layout, scope)), is_path(path, layout, scope)
  require not is_plain_path(path, layout, scope)
  decreases path.size

  spec inner = tree_after(tree, path, layout, scope)
  claim fits(inner, shape_of(layout, scope_after(path, scope)))
  claim if has_room(path, scope) { inner == descendant_of(tree, route_of(path, layout, scope)) }
  claim if tree is :nothing or not has_room(path, scope) { inner is :nothing }

  if path.first() is some(step) {
    if scope.has_room_for(step.field) {
      field_has_slot(layout, scope, step.at, layout.fields_in(scope).size)
      spec child = child_of(tree, layout.slots_before(scope, step.at))
      record_follows_route(child, path[1..], layout, below(scope, step))
    } else {
      record_follows_route(:nothing, path[1..], layout, below(scope, step))
    }
  }
}

// What a tree says of a record's field follows from the part of it that's at that record.
pub proof fn one_step_further(tree: Tree, path: [Step], last: Step, layout: Layout, scope: Scope) {
  decreases path.size

  spec inside = scope_after(path, scope)
  spec child = child_of(tree_after(tree, path, layout, scope), layout.slots_before(inside, last.at))
  spec longer = path + [last]
  claim scope_after(longer, scope) == below(inside, last)
  claim if inside.has_room_for(last.field) { tree_after(tree, longer, layout, scope) == child }
  claim contains(tree, longer, layout, scope)
    == (inside.has_room_for(last.field) and child is not :nothing)
  claim if tree is :nothing { child is :nothing }

  if path.first() is some(step) {
    spec next = child_of(tree, layout.slots_before(scope, step.at))
    spec kept = if scope.has_room_for(step.field) { next } else { Tree.nothing }
    one_step_further(kept, path[1..], last, layout, below(scope, step))
  }
}
