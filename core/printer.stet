// Writes a set of fields in the standard form.
import ./layout { Layout, Scope }
import ./tree { Tree }

pub fn print(tree: Tree, layout: Layout) -> Text {
  var out = ""
  write_fields(edit out, tree, layout, layout.root)
  out
}

fn write_fields(edit out: Text, tree: Tree, layout: Layout, scope: Scope) {
  start = out.size
  var slot = 0
  for field in layout.record(scope).fields {
    if not scope.has_room_for(field) { continue }

    child = tree.child(slot)
    slot += 1
    if child is :nothing { continue }

    if out.size > start { out.push(',') }
    out.add(field.name)
    if scope.inside(field) is some(inside) {
      out.push('(')
      write_fields(edit out, child, layout, inside)
      out.push(')')
    }
  }
}
