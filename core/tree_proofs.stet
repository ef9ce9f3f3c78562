// Shows that trees which differ have different fields, by finding one, and that looking up and
// combining work.
part of tree

proof fn holds_its_descendants(tree: Tree, path: [Size]) {
  require stays_inside(tree, path)
  decreases path.size
  claim holds(tree, path) == (descendant_of(tree, path) is not :nothing)

  if path.first() is some(at) { holds_its_descendants(child_of(tree, at), path[1..]) }
}

spec fn first_difference(a: Tree, b: Tree, shape: Shape) -> Int? {
  range_list(0, shape.fields.size).find_where(at => child_of(a, at) != child_of(b, at))
}

pub spec fn path_where_they_differ(a: Tree, b: Tree, shape: Shape) -> [Size] {
  at = first_difference(a, b, shape) else return []
  [at] + path_where_they_differ(child_of(a, at), child_of(b, at), shape.fields[at])
}

pub proof fn different_trees_differ_in_a_field(a: Tree, b: Tree, shape: Shape) {
  require fits(a, shape), fits(b, shape), a != b

  spec path = path_where_they_differ(a, b, shape)
  claim leads_to_plain_field(shape, path) and holds(a, path) != holds(b, path)

  if first_difference(a, b, shape) is some(at) {
    different_trees_differ_in_a_field(child_of(a, at), child_of(b, at), shape.fields[at])
  }
}

// A set of fields has only one tree, so comparing or printing a tree does the same for the set.
pub proof fn same_fields_make_same_tree(a: Tree, b: Tree, shape: Shape) {
  require fits(a, shape), fits(b, shape)

  claim (a == b) == (is_within(a, b, shape) and is_within(b, a, shape))

  if a != b { different_trees_differ_in_a_field(a, b, shape) }
}

// A record's fields are combined once each of its children are.
proof fn children_combine(
  tree: Tree,
  children: [Tree],
  operation: Operation,
  left: Tree,
  right: Tree,
) {
  require (left is :mixed(record) and record.children.size == children.size)
    or (right is :mixed(other) and other.children.size == children.size)
  require if tree is :mixed(record) { record.children.size == children.size }
  require every at, child in children {
    child == child_of(tree, at)
      and is_combination(child, operation, child_of(left, at), child_of(right, at))
  }

  claim is_combination(tree, operation, left, right)

  prove every shape: Shape, route: Route {
    if fits(left, shape) and fits(right, shape) and leads_to_plain_field(shape, route.steps) {
      holds(tree, route.steps)
        == keeps(operation, holds(left, route.steps), holds(right, route.steps))
    }
  } by {
    spec at = route.steps[0]
    spec rest = Route { steps: route.steps[1..] }
    prove holds(children[at], rest.steps) == keeps(
      operation,
      holds(child_of(left, at), rest.steps),
      holds(child_of(right, at), rest.steps),
    )
  }

  prove every shape: Shape {
    if fits(left, shape) and fits(right, shape) { fits(tree, shape) }
  } by {
    prove every at in 0..children.size {
      fits(child_of(left, at), shape.fields[at]) and fits(child_of(right, at), shape.fields[at])
    }
  }
}
