// Writes out just the wanted parts of a JSON response.
import json { Items, Members, Node }
import ./layout { Layout, Scope }
import ./view { View }

// What can be wrong with a service's own response. None of these holds anything that came from it,
// apart from declared names and positions in lists.
pub type ResponseError =
  | invalid_json
  | nested_too_deeply
  | too_large
  // This has the place, such as `[1].comments[2]`, which is empty at the top of the response.
  | expected_record(Text)

ResponseError is Shown {
  fn text(self) -> Text {
    match self {
      :invalid_json => "the response isn't valid JSON"
      :nested_too_deeply => "the response is nested too deeply"
      :too_large => "the response is too large"
      :expected_record(place) if place.is_empty() => "expected a record"
      :expected_record(place) => "{place}: expected a record"
    }
  }
}

// The most levels of objects and lists that a response may have.
const max_nesting = 256

// `from_request` is what refuses a byte-order mark, which isn't JSON.
const strict = json.Options { max_depth: max_nesting, from_request: true }

pub fn trim(response: Str, start: View, layout: Layout) -> Text fails ResponseError {
  // The reader's own error can quote the response, so only its cause is passed on.
  document = json.parse_with(response, strict) catch e {
    fail match e.cause {
      :too_deep => ResponseError.nested_too_deeply
      :too_large => ResponseError.too_large
      :not_json | :duplicate_name | :missing | :invalid => ResponseError.invalid_json
    }
  }

  var trimmer = Trimmer { layout }
  trimmer.records(document.root(), start) catch e {
    fail ResponseError.expected_record(e.place.trim_prefix("."))
  }

  trimmer.out
}

// Each list and object that this passes up through puts its own step, `[2]` or `.name`, in front.
type NotARecord { place: Text = "" }

type Trimmer {
  layout: read Layout,
  out: Text = "",
  // The slots of each scope that's been met. Counting them for each member would take the square of
  // a record's width.
  slots: Map<Scope, List<Size?>> = Map(),
}

fn Trimmer.slot(edit self, scope: Scope, at: Size) -> Size? {
  if @slots.get(scope) is some(known) { return known[at] }

  slots = @layout.slots(scope)
  slot = slots[at]
  @slots[scope] = slots
  slot
}

// Writes a value that stands where records belong.
fn Trimmer.records(edit self, node: Node, view: View) fails NotARecord {
  match node.value() {
    :null => @out.add("null")
    :list(items) => @list(items, view)
    :object(members) => @object(members, view)
    else => fail NotARecord {}
  }
}

fn Trimmer.list(edit self, items: Items, view: View) fails NotARecord {
  @out.push('[')
  for index, item in items {
    if index > 0 { @out.push(',') }
    @records(item, view) catch e { fail NotARecord { place: "[{index}]{e.place}" } }
  }

  @out.push(']')
}

fn Trimmer.object(edit self, members: Members, view: View) fails NotARecord {
  record = @layout.record(view.scope)
  @out.push('{')
  start = @out.size
  for member in members {
    at = record.positions.get(member.name) else continue
    slot = @slot(view.scope, at) else continue
    tree = view.tree.child(slot)
    if tree is :nothing { continue }

    field = record.fields[at]
    if @out.size > start { @out.push(',') }
    json.quote_into(edit @out, field.name)
    @out.push(':')
    if view.scope.inside(field) is some(scope) {
      @records(member.value, View { ..view, tree, scope }) catch e {
        fail NotARecord { place: ".{field.name}{e.place}" }
      }
    } else {
      member.value.write_json(edit @out)
    }
  }

  @out.push('}')
}
