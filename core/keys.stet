// Adds to a set of fields the key of each record that it has a part of.
import ./layout { Layout, Scope }
import ./tree { Tree }

// Returns the root's wanted fields with their keys, apart from keys that are in `excluded`.
pub fn with_keys(take wanted: Tree, excluded: Tree, layout: Layout) -> Tree {
  if layout.has_keys { with_keys_in(wanted, excluded, layout, layout.root) } else { wanted }
}

fn with_keys_in(wanted: Tree, excluded: Tree, layout: Layout, scope: Scope) -> Tree {
  decreases scope.levels

  // A whole record has its keys, and an unwanted one needs none. So this opens no record that
  // wasn't written out already, and has nothing to count toward `max_work`.
  if wanted is not :mixed(_) { return wanted }

  var children = List<Tree>()
  for field in layout.record(scope).fields {
    if not scope.has_room_for(field) { continue }

    slot = children.size
    child: Tree = if scope.inside(field) is some(inside) {
      with_keys_in(wanted.child(slot), excluded.child(slot), layout, inside)
    } else if field.is_key and excluded.child(slot) is :nothing {
      :everything
    } else {
      wanted.child(slot)
    }

    children.push(child)
  }

  Tree.of(children)
}
