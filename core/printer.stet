// Writes a set of fields in the standard form.
import ./layout { Layout, Scope }
import ./paths { field_has_slot, shape_of }
import ./tree { Tree, fits }

pub fn print(tree: Tree, layout: Layout) -> Text {
  proved require fits(tree, shape_of(layout, layout.root))

  // Empty text would read back as the defaults.
  if tree is :nothing { return "-*" }

  var out = ""
  write_fields(edit out, tree, layout, layout.root)
  out
}

fn write_fields(edit out: Text, tree: Tree, layout: Layout, scope: Scope) {
  proved require layout.has(scope) and fits(tree, shape_of(layout, scope))
  decreases scope.levels

  // Spelling out all of a recursive type could take millions of names. A flat record is short.
  fields = layout.record(scope).fields
  if tree is :everything and fields.any(f => f.record is not none and scope.has_room_for(f)) {
    return out.add("**")
  }

  start = out.size
  var slot = 0
  for at, field in fields {
    if not scope.has_room_for(field) { continue }

    proof field_has_slot(layout, scope, at, fields.size)
    child = tree.child(slot)
    slot += 1
    if child is :nothing and not field.is_key { continue }

    if out.size > start { out.push(',') }

    // A missing key has to be excluded, or it would come back when the text is read.
    if child is :nothing {
      out.add("-{field.name}")
      continue
    }

    out.add(field.name)
    if scope.inside(field) is some(inside) {
      out.push('(')
      write_fields(edit out, child, layout, inside)
      out.push(')')
    }
  }
}
