// Adds to a set of fields the key of each record that it has a part of.
part key_rules, key_proofs

import ./layout { Layout, Scope, SlotCounter }
import ./paths {
  FieldPath, Step, below, contains, ends_in_key, fit_fields, has_room, is_plain_path, record_of,
  shape_of,
}
import ./tree { Tree, child_of, fits, push_child }

// Returns the root's wanted fields with their keys, apart from keys that are in `excluded`.
pub fn with_keys(take wanted: Tree, excluded: Tree, layout: Layout) -> Tree {
  spec shape = shape_of(layout, layout.root)

  proved require fits(wanted, shape) and fits(excluded, shape)
  claim fits(result, shape) and adds_keys(result, old wanted, excluded, layout, layout.root)

  if layout.has_keys { return with_keys_in(wanted, excluded, layout, layout.root) }

  proof no_path_ends_in_key(layout)
  wanted
}

fn with_keys_in(wanted: Tree, excluded: Tree, layout: Layout, scope: Scope) -> Tree {
  spec shape = shape_of(layout, scope)

  proved require layout.has(scope) and fits(wanted, shape) and fits(excluded, shape)
  decreases scope.levels
  claim fits(result, shape) and adds_keys(result, wanted, excluded, layout, scope)

  // A whole record has its keys, and an unwanted one needs none. So this opens no record that
  // wasn't written out already, and has nothing to count toward `max_work`.
  if wanted is not :mixed(_) {
    proof whole_trees_need_no_keys(wanted, excluded, layout, scope)
    return wanted
  }

  var children = List<Tree>(), slots = SlotCounter {}
  for at, field in layout.record(scope).fields {
    invariant fit_fields(children, layout, scope, at)
    invariant children_add_keys(children, at, wanted, excluded, layout, scope)

    slot = slots.next(field, scope) else continue
    proof paths.field_has_slot(layout, scope, at, layout.fields_in(scope).size)
    child: Tree = if scope.inside(field) is some(inside) {
      with_keys_in(wanted.child(slot), excluded.child(slot), layout, inside)
    } else if field.is_key and excluded.child(slot) is :nothing {
      :everything
    } else {
      wanted.child(slot)
    }

    push_child(edit children, slot, child)
  }

  spec keyed = children
  tree = Tree.of(children)
  proof record_adds_keys(tree, keyed, wanted, excluded, layout, scope)
  tree
}
