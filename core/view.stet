// Finds the part of a mask that's inside one record, which is where listing and trimming start.
import ./declaration
import ./layout { Layout, Scope }
import ./parser
import ./problem { Member, SelectionError }
import ./tree { Tree }

// A record, and the set of its fields that are wanted.
pub data View { tree: read Tree, scope: Scope }

const no_fields = Tree.nothing

// Returns the view of the record at a dotted path, given the tree of the root.
pub fn View.at(path: Str, tree: Tree, layout: Layout) -> View fails SelectionError {
  if path.is_empty() { return View { tree, scope: layout.root } }

  target = parser.parse_path(path, layout)
  record = layout.record(target.scope)
  field = record.fields[target.at]
  scope = target.scope.inside(field) else {
    member = Member { record: record.name, name: field.name }
    fail SelectionError.new(:no_children(member), path, target.offset)
  }

  slots = target.slots else return View { tree: no_fields, scope }
  View { tree: tree.descendant(slots), scope }
}

pub fn View.wanted_fields(self, layout: Layout) -> List<declaration.Field> {
  var wanted = List<declaration.Field>(), slot = 0
  for field in layout.record(@scope).fields {
    if not @scope.has_room_for(field) { continue }

    if @tree.child(slot) is not :nothing {
      record = field.record.map(id => layout.records[id].name)
      wanted.push(declaration.Field { name: field.name, record })
    }

    slot += 1
  }

  wanted
}
