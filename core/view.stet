// Finds the part of a mask that's inside one record, which is where listing and trimming start.
import ./declaration { Field }
import ./layout { Layout, Scope, SlotCounter }
import ./notation { record_path_in }
import ./parser
import ./paths { Step, contains, scope_after, shape_of, tree_after }
import ./problem { Member, SelectionError }
import ./record { LinkedField }
import ./tree { Tree, fits }

// A record, and the set of its fields that are wanted.
pub data View {
  tree: read Tree,
  scope: Scope,
  // The whole mask, and where the record is in it.
  root: ProofOnly<Tree>,
  path: ProofOnly<List<Step>>,
}

const no_fields = Tree.nothing

// Returns the view of the record at a dotted path, given the tree of the root.
pub fn View.at(path: Str, tree: Tree, layout: Layout) -> View fails SelectionError {
  spec asked = record_path_in(path, layout)

  proved require fits(tree, shape_of(layout, layout.root))
  claim succeeds == (asked is not none)
  claim if succeeds and asked is some(steps) {
    result.is_true(layout) and result.root == tree and result.path == steps
  }

  if path.is_empty() {
    return View { tree, scope: layout.root, root: proof_only(tree), path: proof_only([]) }
  }

  target = parser.parse_path(path, layout)
  record = layout.record(target.scope)
  field = record.fields[target.at]
  scope = target.scope.inside(field) else {
    member = Member { record: record.name, name: field.name }
    fail SelectionError.new(:no_children(member), path, target.offset)
  }

  spec steps = asked else []
  proof paths.record_follows_route(tree, steps, layout, layout.root)
  proof paths.path_follows_route(tree, steps, layout, layout.root)
  proof paths.room_goes_by_length(steps, layout, layout.root)
  inner = if target.slots is some(slots) { tree.descendant(slots) } else { no_fields }
  View { tree: inner, scope, root: proof_only(tree), path: proof_only(steps) }
}

pub fn View.wanted_fields(self, layout: Layout) -> List<Field> {
  proved require @is_true(layout)
  claim is_listing(result, @path, @root, layout)

  fields = layout.record(@scope).fields
  var wanted = List<Field>(), slots = SlotCounter {}
  for at, field in fields {
    invariant slots.count == layout.slots_before(@scope, at)
    invariant describes(wanted, wanted_before(at, @path, @root, layout), layout)

    proof paths.one_step_further(@root, @path, Step { at, field }, layout, layout.root)
    slot = slots.next(field, @scope) else continue
    proof paths.field_has_slot(layout, @scope, at, fields.size)
    if @tree.child(slot) is not :nothing {
      record = field.record.map(id => layout.records[id].name)
      wanted.push(Field { name: field.name, record })
    }
  }

  wanted
}

// The claims are written in terms of these definitions, which are never compiled.

// Whether this is really the part of its mask that's at its path.
pub spec fn View.is_true(self, layout: Layout) -> Bool {
  layout.has(@scope)
    and @scope == scope_after(@path, layout.root)
    and @tree == tree_after(@root, @path, layout, layout.root)
    and fits(@tree, shape_of(layout, @scope))
}

// Whether these are the fields of the record at `path` that a mask has, in declared order.
pub spec fn is_listing(listed: [Field], path: [Step], mask: Tree, layout: Layout) -> Bool {
  size = layout.fields_in(scope_after(path, layout.root)).size
  describes(listed, wanted_before(size, path, mask, layout), layout)
}

spec fn wanted_before(end: Int, path: [Step], mask: Tree, layout: Layout) -> [LinkedField] {
  decreases end

  field = layout.fields_in(scope_after(path, layout.root)).get(end - 1) else return []
  is_wanted = contains(mask, path + [Step { at: Size(end - 1), field }], layout, layout.root)
  wanted_before(end - 1, path, mask, layout) + if is_wanted { [field] } else { [] }
}

spec fn describes(listed: [Field], fields: [LinkedField], layout: Layout) -> Bool {
  listed.size == fields.size and every at, field in fields {
    listed[at].name == field.name
      and if field.record is some(id) {
        Int(id) < layout.records.size and listed[at].record == some(layout.records[Int(id)].name)
      } else {
        listed[at].record is none
      }
  }
}
