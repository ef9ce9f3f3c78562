// What a selection names, before defaults and the depth limit are applied.
import ./layout { Layout, Scope }
import ./tree { Tree }

// How much of a record was named at once. Each case covers those before it.
pub type Extent = unnamed | defaults | each_field | everything

// `fields` has the fields that were named one by one, by their declared position.
pub data Picks { extent: Extent = :unnamed, fields: Map<Size, Picks> = Map() }

fn wider(a: Extent, b: Extent) -> Extent {
  if Int(a) >= Int(b) { a } else { b }
}

pub fn Picks.add(edit self, take other: Picks) {
  @extent = wider(@extent, other.extent)
  for at, inner in take other.fields {
    if edit @fields.get(at) is some(known) { known.add(inner) } else { @fields[at] = inner }
  }
}

// Returns the same picks as the enclosing record sees them.
pub fn Picks.under(take self, at: Size) -> Picks {
  var outer = Picks {}
  outer.fields[at] = self
  outer
}

const no_picks = Picks {}

// Returns the fields that these picks include. `inherited` is what the enclosing record's extent
// asks of this one.
pub fn Picks.included(self, layout: Layout, scope: Scope, inherited: Extent = :unnamed) -> Tree {
  // A record that's wanted, with nothing chosen inside it, gets its defaults.
  extent = wider(@extent, if @fields.is_empty() { :defaults } else { inherited })
  if extent is :everything { return :everything }

  var children = List<Tree>()
  for at, field in layout.record(scope).fields {
    if not scope.has_room_for(field) { continue }

    is_covered = extent is :each_field or (extent is :defaults and field.is_default)
    if not is_covered and not @fields.has(at) {
      children.push(:nothing)
    } else if scope.inside(field) is some(inside) {
      inner = @fields.get(at) else no_picks
      children.push(inner.included(layout, inside, if is_covered { :defaults } else { :unnamed }))
    } else {
      children.push(:everything)
    }
  }

  Tree.of(children)
}
