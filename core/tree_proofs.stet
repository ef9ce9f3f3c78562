// Shows that trees which differ have different fields, by finding one.
part of tree

pub spec fn child_of(tree: Tree, at: Int) -> Tree {
  if tree is :mixed(record) and 0 <= at < record.children.size { record.children[at] } else { tree }
}

spec fn first_difference(a: Tree, b: Tree, shape: Shape) -> Int? {
  range_list(0, shape.fields.size).find_where(at => child_of(a, at) != child_of(b, at))
}

pub spec fn path_where_they_differ(a: Tree, b: Tree, shape: Shape) -> [Size] {
  at = first_difference(a, b, shape) else return []
  [at] + path_where_they_differ(child_of(a, at), child_of(b, at), shape.fields[at])
}

pub proof fn different_trees_differ_in_a_field(a: Tree, b: Tree, shape: Shape) {
  require fits(a, shape), fits(b, shape), a != b

  spec path = path_where_they_differ(a, b, shape)
  claim leads_to_plain_field(shape, path) and holds(a, path) != holds(b, path)

  if first_difference(a, b, shape) is some(at) {
    different_trees_differ_in_a_field(child_of(a, at), child_of(b, at), shape.fields[at])
  }
}
