// A set of fields, with one representation for each set. A Tree knows fields only by slot, which
// slots.stet explains, and leaves their names and types to the schema.
part tree_proofs

import ./declaration { Levels, highest_max_depth }

// A plain field is :nothing or :everything, and so is a record that's wholly out or wholly in. That
// keeps "all of a recursive type" small, however many paths it stands for.
pub type Tree = nothing | everything | mixed(Mixed)

// A record of which only a part is in the set. It has a child for each slot.
pub type Mixed { pub readonly children: List<Tree> }
  claim any child in @children { child is not :nothing }
  claim any child in @children { child is not :everything }

Mixed is Equal

// Returns the tree of a record, given the trees of its fields.
pub fn Tree.of(take children: List<Tree>) -> Tree {
  claim if result is :mixed(record) {
    identical(record.children, old children)
  } else {
    every child in old children { child == result }
  }

  if children.all(child => child is :nothing) { return :nothing }
  if children.all(child => child is :everything) { return :everything }
  :mixed(Mixed { children })
}

// Adds the next of the children that `Tree.of` takes. The caller proves that it lands in its slot.
pub fn push_child(edit children: List<Tree>, slot: Size, take child: Tree) {
  proved require slot == children.size

  children.push(child)
}

// Returns whether the set has the plain field at this path, or some part of the record there.
pub fn Tree.has(self, path: [Size]) -> Bool {
  require path.size <= highest_max_depth
  proved require stays_inside(self, path)
  claim result == holds(self, path)

  proof holds_its_descendants(self, path)
  @descendant(path) is not :nothing
}

// Returns the tree of the field at this path.
pub fn Tree.descendant(self, path: [Size]) -> read Tree {
  require path.size <= highest_max_depth
  proved require stays_inside(self, path)
  decreases path.size
  claim result == descendant_of(self, path)

  if self is :mixed(record) and not path.is_empty() {
    return record.children[path[0]].descendant(path[1..])
  }

  self
}

pub type Operation = intersection | union | difference

// Whether a field is in the result, given whether it's in each operand.
pub table keeps(operation: Operation, in_left: Bool, in_right: Bool) -> Bool {
  :intersection | true | true  => true
  :union        | true | _     => true
  :union        | _    | true  => true
  :difference   | true | false => true
  _             | _    | _     => false
}

// Combines two sets of the same record's fields, whose paths have at most `levels` names.
pub fn combine(operation: Operation, left: Tree, right: Tree, levels: Levels) -> Tree {
  proved require are_alike(left, right, levels)
  decreases levels
  claim is_combination(result, operation, left, right)

  size = match (left, right) {
    (:mixed(record), _) | (_, :mixed(record)) => record.children.size
    else => {
      is_kept = keeps(operation, left is :everything, right is :everything)
      return if is_kept { :everything } else { :nothing }
    }
  }

  children =
    List.filled_by(size, at => combine(operation, left.child(at), right.child(at), levels - 1))
  spec combined = children
  tree = Tree.of(children)
  proof children_combine(tree, combined, operation, left, right)
  tree
}

// Returns whether every field of `left` is in `right`.
pub fn is_subset(left: Tree, right: Tree, levels: Levels) -> Bool {
  proved require are_alike(left, right, levels)
  claim every shape: Shape {
    if fits(left, shape) and fits(right, shape) { result == is_within(left, right, shape) }
  }

  extra = combine(:difference, left, right, levels)
  prove every shape: Shape {
    if fits(extra, shape) { (extra is :nothing) == is_within(extra, :nothing, shape) }
  } by {
    same_fields_make_same_tree(extra, :nothing, shape)
  }

  extra is :nothing
}

// Returns the tree of one of a record's fields.
pub fn Tree.child(self, at: Size) -> read Tree {
  proved require self is not :mixed(record) or at < record.children.size

  if self is :mixed(record) { record.children[at] } else { self }
}

// The claims are written in terms of these definitions, which are never compiled.

// The fields of a record, down to the depth limit. A plain field has none.
pub spec data Shape { fields: List<Shape> }

// A path of any length.
pub spec data Route { steps: List<Size> }

pub spec fn child_of(tree: Tree, at: Int) -> Tree {
  if tree is :mixed(record) and 0 <= at < record.children.size { record.children[at] } else { tree }
}

pub spec fn descendant_of(tree: Tree, path: [Size]) -> Tree {
  claim if tree is not :mixed(_) { result == tree }

  at = path.first() else return tree
  descendant_of(child_of(tree, at), path[1..])
}

pub spec fn leads_to_plain_field(shape: Shape, path: [Size]) -> Bool {
  if path.is_empty() { return shape.fields.is_empty() }
  path[0] < shape.fields.size and leads_to_plain_field(shape.fields[path[0]], path[1..])
}

// Whether a tree is a set of this record's fields, and not of some other's.
pub spec fn fits(tree: Tree, shape: Shape) -> Bool {
  :mixed(record) = tree else return true
  record.children.size == shape.fields.size
    and every at in 0..shape.fields.size { fits(record.children[at], shape.fields[at]) }
}

// Whether two trees have the same children wherever both have any, and go no deeper than `levels`.
pub spec fn are_alike(left: Tree, right: Tree, levels: Int) -> Bool {
  decreases levels

  size = match (left, right) {
    (:mixed(record), _) | (_, :mixed(record)) => record.children.size
    else => return true
  }

  levels > 0
    and (right is not :mixed(other) or other.children.size == size)
    and every at in 0..size {
      are_alike(child_of(left, at), child_of(right, at), levels - 1)
    }
}

// Whether a path asks only for children that the tree has.
pub spec fn stays_inside(tree: Tree, path: [Size]) -> Bool {
  :mixed(record) = tree else return true
  path.is_empty()
    or (path[0] < record.children.size and stays_inside(record.children[path[0]], path[1..]))
}

pub spec fn holds(tree: Tree, path: [Size]) -> Bool {
  :mixed(record) = tree else return tree is :everything
  path.is_empty() or (path[0] < record.children.size and holds(record.children[path[0]], path[1..]))
}

pub spec fn is_combination(tree: Tree, operation: Operation, left: Tree, right: Tree) -> Bool {
  every shape: Shape {
    if fits(left, shape) and fits(right, shape) {
      fits(tree, shape) and every route: Route {
        if leads_to_plain_field(shape, route.steps) {
          holds(tree, route.steps) == match operation {
            :intersection => holds(left, route.steps) and holds(right, route.steps)
            :union => holds(left, route.steps) or holds(right, route.steps)
            :difference => holds(left, route.steps) and not holds(right, route.steps)
          }
        }
      }
    }
  }
}

// Whether each plain field that's in `subset` is also in `whole`.
pub spec fn is_within(subset: Tree, whole: Tree, shape: Shape) -> Bool {
  every route: Route {
    if leads_to_plain_field(shape, route.steps) and holds(subset, route.steps) {
      holds(whole, route.steps)
    }
  }
}
