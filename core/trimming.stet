// Says what trimming makes of a JSON text, for the trimmer's claims. None of this is compiled. A
// value is known by the offset at which it starts, as it is in the JSON reader's own claims.
import json {
  compact_text_at, is_list_at, is_null_at, is_object_at, item_offsets, name_offsets, quoted,
  text_at, value_offset_of,
}
import ./layout { Layout }
import ./paths { Step, contains, scope_after }
import ./tree { Tree }

// A response, and the mask that it's trimmed by.
pub spec data Job { text: List<u8>, mask: Tree, layout: Layout }

// Whether the text is JSON of under 1 GiB and at most 256 levels, which repeats no name, and has
// records wherever they're wanted.
pub spec fn Job.is_accepted(self, path: [Step]) -> Bool {
  json.is_valid_json_at_any_depth(@text, limit: json.max_size, depth: 256, duplicates: false)
    and json.is_within_depth(@text, 256)
    and @has_records(json.top_value_offset(@text), path, 256)
}

pub spec fn Job.gives(self, answer: [u8], path: [Step]) -> Bool {
  if @has_whole_characters() { answer == @trimmed(json.top_value_offset(@text), path, 256) }
}

// The JSON writer claims nothing about a text that has half a surrogate pair.
pub spec fn Job.has_whole_characters(self) -> Bool {
  @text.size <= json.max_size and not json.has_lone_surrogate(@text)
}

// The field that a member of the record at `path` names, if that's declared and the mask has it.
pub spec fn Job.wanted_step(self, member: Int, path: [Step]) -> Step? {
  name = try text_at(@text, member)
  fields = @layout.fields_in(scope_after(path, @layout.root))
  at = try fields.find_where(field => field.name == name)
  step = Step { at: Size(at), field: fields[at] }
  if contains(@mask, path + [step], @layout, @layout.root) { step } else { none }
}

// Whether a value can stand for the record at `path`, and so can each wanted one inside it.
// `levels` is how many more objects and lists may be opened.
pub spec fn Job.has_records(self, value: Int, path: [Step], levels: Int) -> Bool {
  decreases (levels, 0)

  if is_null_at(@text, value) { return true }
  if levels <= 0 { return false }
  if is_list_at(@text, value) {
    return every item in item_offsets(@text, value) { @has_records(item, path, levels - 1) }
  }

  is_object_at(@text, value)
    and every member in name_offsets(@text, value) { @is_sound_member(member, path, levels - 1) }
}

// Only a wanted record has to look like one.
pub spec fn Job.is_sound_member(self, member: Int, path: [Step], levels: Int) -> Bool {
  decreases (levels, 1)

  step = @wanted_step(member, path) else return true
  step.field.record is none or @has_records(value_offset_of(@text, member), path + [step], levels)
}

// What's left of a value that stands for the record at `path`.
pub spec fn Job.trimmed(self, value: Int, path: [Step], levels: Int) -> [u8] {
  decreases (levels, 0)

  if levels > 0 and is_list_at(@text, value) {
    "[" + @items(item_offsets(@text, value), path, levels - 1) + "]"
  } else if levels > 0 and is_object_at(@text, value) {
    "\{" + @members(name_offsets(@text, value), path, levels - 1) + "\}"
  } else {
    "null".bytes
  }
}

// Every item stays, in order.
pub spec fn Job.items(self, items: [Int], path: [Step], levels: Int) -> [u8] {
  decreases (levels, items.size)

  last = items.last() else return []
  if items.size == 1 { return @trimmed(last, path, levels) }
  @items(items[..items.size - 1], path, levels) + "," + @trimmed(last, path, levels)
}

// Just the wanted members stay, in order, and a plain field's value stays whole.
pub spec fn Job.members(self, members: [Int], path: [Step], levels: Int) -> [u8] {
  decreases (levels, members.size)

  last = members.last() else return []
  earlier = @members(members[..members.size - 1], path, levels)
  step = @wanted_step(last, path) else return earlier
  value = value_offset_of(@text, last)
  kept = if step.field.record is none {
    compact_text_at(@text, value)
  } else {
    @trimmed(value, path + [step], levels)
  }

  (if earlier.is_empty() { earlier } else { earlier + "," }) + quoted(step.field.name) + ":" + kept
}
