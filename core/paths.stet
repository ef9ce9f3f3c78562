// Says what a Tree means in terms of a layout's fields. None of this is compiled.
import ./layout { Field, Layout, Scope }
import ./tree { Shape, Tree, fits }

// The shape of every tree at this scope. It has just the fields that the depth limit has room for.
pub spec fn shape_of(layout: Layout, scope: Scope) -> Shape {
  Shape { fields: shapes_before(layout, scope, layout.fields_in(scope).size) }
}

// The shapes of the fields that are declared before position `end`.
pub spec fn shapes_before(layout: Layout, scope: Scope, end: Int) -> [Shape] {
  decreases (scope.levels, end)
  claim result.size == layout.slots_before(scope, end)

  if not 0 < end <= layout.fields_in(scope).size { return [] }
  earlier = shapes_before(layout, scope, end - 1)
  field = layout.fields_in(scope)[end - 1]
  if not scope.has_room_for(field) { return earlier }
  inside = scope.inside(field) else return earlier + [Shape { fields: [] }]
  earlier + [Shape { fields: shapes_before(layout, inside, layout.fields_in(inside).size) }]
}

// Whether these trees fit the fields that are declared before position `end`.
pub spec fn fit_fields(children: [Tree], layout: Layout, scope: Scope, end: Int) -> Bool {
  shapes = shapes_before(layout, scope, end)
  children.size == shapes.size and every slot, child in children { fits(child, shapes[slot]) }
}

pub proof fn same_layouts_have_same_shape(a: Layout, b: Layout, scope: Scope) {
  require a.is_same_as(b)
  claim shape_of(a, scope) == shape_of(b, scope)

  same_shapes_before(a, b, scope, a.fields_in(scope).size)
}

proof fn same_shapes_before(a: Layout, b: Layout, scope: Scope, end: Int) {
  require a.is_same_as(b)
  decreases (scope.levels, end)
  claim shapes_before(a, scope, end) == shapes_before(b, scope, end)

  if 0 < end <= a.fields_in(scope).size {
    same_shapes_before(a, b, scope, end - 1)
    spec field = a.fields_in(scope)[end - 1]
    if scope.has_room_for(field) and scope.inside(field) is some(inside) {
      same_shapes_before(a, b, inside, a.fields_in(inside).size)
    }
  }
}
