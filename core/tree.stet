// A set of fields, with one representation for each set. A Tree knows fields only by position, and
// leaves their names and types to the schema.

// A plain field is :nothing or :everything, and so is a record that's wholly out or wholly in. That
// keeps "all of a recursive type" small, however many paths it stands for.
pub type Tree = nothing | everything | mixed(Mixed)

// A record of which only a part is in the set. It has a child for each field.
pub type Mixed { pub readonly children: List<Tree> }
  claim any child in @children { child is not :nothing }
  claim any child in @children { child is not :everything }

Mixed is Equal

// Returns the tree of a record, given the trees of its fields.
pub fn Tree.of(take children: List<Tree>) -> Tree {
  if children.all(child => child is :nothing) { return :nothing }
  if children.all(child => child is :everything) { return :everything }
  :mixed(Mixed { children })
}

// Returns whether the set has the plain field at this path, or some part of the record there.
pub fn Tree.has(self, path: [Size]) -> Bool {
  match self {
    :nothing => false
    :everything => true
    :mixed(record) => path.is_empty() or record.children[path[0]].has(path[1..])
  }
}

pub type Operation = intersection | union | difference

// Whether a field is in the result, given whether it's in each operand.
table keeps(operation: Operation, in_left: Bool, in_right: Bool) -> Bool {
  :intersection | true | true  => true
  :union        | true | _     => true
  :union        | _    | true  => true
  :difference   | true | false => true
  _             | _    | _     => false
}

// Combines two sets of the same record's fields.
pub fn combine(operation: Operation, left: Tree, right: Tree) -> Tree {
  size = match (left, right) {
    (:mixed(record), _) | (_, :mixed(record)) => record.children.size
    else => {
      is_kept = keeps(operation, left is :everything, right is :everything)
      return if is_kept { :everything } else { :nothing }
    }
  }

  Tree.of(List.filled_by(size, at => combine(operation, left.child(at), right.child(at))))
}

// Returns the tree of one of a record's fields.
pub fn Tree.child(self, at: Size) -> read Tree {
  if self is :mixed(record) { record.children[at] } else { self }
}
