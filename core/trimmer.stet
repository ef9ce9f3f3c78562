// Writes out just the wanted parts of a JSON response.
import json { Items, Members, Node }
import ./layout { Layout, SlotCache }
import ./paths { Step }
import ./trimming { Job }
import ./view { View }

// What can be wrong with a service's own response. None of these holds anything that came from it,
// apart from declared names and positions in lists.
pub type ResponseError =
  | invalid_json
  | nested_too_deeply
  | too_large
  // This has the place, such as `[1].comments[2]`, which is empty at the top of the response.
  | expected_record(Text)

ResponseError is Shown {
  fn text(self) -> Text {
    match self {
      :invalid_json => "the response isn't valid JSON"
      :nested_too_deeply => "the response is nested too deeply"
      :too_large => "the response is too large"
      :expected_record(place) if place.is_empty() => "expected a record"
      :expected_record(place) => "{place}: expected a record"
    }
  }
}

// The most levels of objects and lists that a response may have.
const max_nesting = 256

// How many more of those may be opened. The recursion counts these down.
type Nesting = Int where 0 <= it <= max_nesting

// `from_request` is what refuses a byte-order mark, which isn't JSON.
const strict = json.Options { max_depth: max_nesting, from_request: true }

pub fn trim(response: Str, start: View, layout: Layout) -> Text fails ResponseError {
  spec job = Job { text: response.bytes, mask: start.root, layout }

  proved require start.is_true(layout)
  claim succeeds == job.is_accepted(start.path)
  claim if succeeds { job.gives(result, start.path) }

  // The reader's own error can quote the response, so only its cause is passed on.
  document = json.parse_with(response, strict) catch e {
    fail match e.cause {
      :too_deep => ResponseError.nested_too_deeply
      :too_large => ResponseError.too_large
      :not_json | :duplicate_name | :missing | :invalid => ResponseError.invalid_json
    }
  }

  var trimmer = Trimmer { layout }
  trimmer.records(document.root(), start, max_nesting) catch e {
    fail ResponseError.expected_record(e.place.trim_prefix("."))
  }

  trimmer.out
}

// Each list and object that this passes up through puts its own step, `[2]` or `.name`, in front.
type NotARecord { place: Text = "" }

type Trimmer { layout: read Layout, slots: SlotCache = SlotCache {}, out: Text = "" }
  claim @slots.is_true(@layout)

// Writes a value that stands where records belong.
fn Trimmer.records(edit self, node: Node, view: View, nesting: Nesting) fails NotARecord {
  spec job = Job { text: node.document_text(), mask: view.root, layout: old @layout }

  proved require view.is_true(@layout) and is_readable(node, nesting)
  decreases 2 * nesting + 1
  claim succeeds == job.has_records(node.offset(), view.path, nesting)
  claim if succeeds and job.has_whole_characters() {
    @out == old @out + job.trimmed(node.offset(), view.path, nesting)
  }

  match node.value() {
    :null => @out.add("null")
    :list(items) => @list(items, view, nesting - 1)
    :object(members) => @object(members, view, nesting - 1)
    else => fail NotARecord {}
  }
}

fn Trimmer.list(edit self, items: Items, view: View, nesting: Nesting) fails NotARecord {
  spec offsets = items.remaining_offsets()
  spec job = Job { text: items.document_text(), mask: view.root, layout: old @layout }

  proved require view.is_true(@layout)
  proved require items.is_in_fully_parsed_doc()
    and (offsets.is_empty() or items.depth_left() == nesting)
  decreases 2 * nesting + 2
  claim succeeds == every item in offsets { job.has_records(item, view.path, nesting) }
  claim if succeeds and job.has_whole_characters() {
    @out == old @out + "[" + job.items(offsets, view.path, nesting) + "]"
  }

  @out.push('[')
  for index, item in items {
    invariant index <= offsets.size and _rest.remaining_offsets() == offsets[index..]
    invariant _rest.is_in_fully_parsed_doc() and _rest.document_text() == items.document_text()
    invariant index == offsets.size or _rest.depth_left() == nesting
    invariant if job.has_whole_characters() {
      @out == old @out + "[" + job.items(offsets[..index], view.path, nesting)
    }

    if index > 0 { @out.push(',') }
    @records(item, view, nesting) catch e { fail NotARecord { place: "[{index}]{e.place}" } }
  }

  @out.push(']')
}

fn Trimmer.object(edit self, members: Members, view: View, nesting: Nesting) fails NotARecord {
  spec offsets = members.remaining_offsets()
  spec job = Job { text: members.document_text(), mask: view.root, layout: old @layout }

  proved require view.is_true(@layout)
  proved require members.is_in_fully_parsed_doc()
    and (offsets.is_empty() or members.depth_left() == nesting)
  decreases 2 * nesting + 2
  claim succeeds == every member in offsets { job.is_sound_member(member, view.path, nesting) }
  claim if succeeds and job.has_whole_characters() {
    @out == old @out + "\{" + job.members(offsets, view.path, nesting) + "\}"
  }

  record = @layout.record(view.scope)
  @out.push('{')
  start = @out.size
  for index, member in members {
    invariant index <= offsets.size and _rest.remaining_offsets() == offsets[index..]
    invariant _rest.is_in_fully_parsed_doc() and _rest.document_text() == members.document_text()
    invariant index == offsets.size or _rest.depth_left() == nesting
    invariant every earlier in offsets[..index] { job.is_sound_member(earlier, view.path, nesting) }
    invariant if job.has_whole_characters() {
      @out == old @out + "\{" + job.members(offsets[..index], view.path, nesting)
    }

    spec offset = offsets[index]
    spec wanted = job.wanted_step(offset, view.path)
    prove json.text_at(job.text, offset) == some(member.name.bytes)
    prove member.value.offset() == json.value_offset_of(job.text, offset)
    prove offsets[..index + 1][..index] == offsets[..index]
    prove if not record.positions.has(member.name) { wanted is none }
    at = record.positions.get(member.name) else continue
    field = record.fields[at]
    spec step = Step { at, field }
    proof paths.one_step_further(view.root, view.path, step, @layout, @layout.root)
    proof @layout.names_are_unique(view.scope, at)
    prove field.name == member.name
    prove wanted
      == if paths.contains(view.root, view.path + [step], @layout, @layout.root) {
        some(step)
      } else {
        none
      }

    prove if not view.scope.has_room_for(field) { wanted is none }
    slot = @slots.slot(@layout, view.scope, at) else continue
    proof paths.field_has_slot(@layout, view.scope, at, record.fields.size)
    tree = view.tree.child(slot)
    prove if tree is :nothing { wanted is none }
    if tree is :nothing { continue }

    prove wanted == some(step)
    if @out.size > start { @out.push(',') }
    json.quote_into(edit @out, field.name)
    @out.push(':')
    if view.scope.inside(field) is some(scope) {
      inside = View { tree, scope, root: view.root, path: proof_only(view.path + [step]) }
      @records(member.value, inside, nesting) catch e {
        fail NotARecord { place: ".{field.name}{e.place}" }
      }
    } else {
      member.value.write_json(edit @out)
    }
  }

  @out.push('}')
}

spec fn is_readable(node: Node, nesting: Int) -> Bool {
  node.is_in_fully_parsed_doc()
    and node.is_parsed_unless_too_deep()
    and node.depth_left() == nesting
}
