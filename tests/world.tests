// Record types for the generated tests, and the paths that they have. Only `World.schema` calls the
// package.
import fieldmask { Field, Preset, RecordType, Schema, nested, plain }
import random { Rng }

pub data World { types: List<RecordType>, root: Text, max_depth: Int }

pub fn World.schema(self, presets: [Preset] = []) -> Schema {
  Schema.new(@types, @root, @max_depth, presets)
}

pub fn World.record(self, name: Str) -> read RecordType {
  @types.first_where(record => record.name == name) else panic("a world names only its own types")
}

pub fn World.field(self, record: Str, name: Str) -> read Field {
  @record(record).fields.first_where(field => field.name == name) else panic("the name was drawn")
}

// Returns the paths of all the plain fields inside the record at `path`, or just the default ones.
pub fn World.leaves(self, record: Str, path: [Text], only_defaults: Bool) -> List<List<Text>> {
  declared = @record(record)
  declared.fields
    .filter(field => not only_defaults or is_default(declared, field))
    .flat_map(field => @leaves_of(field, path, only_defaults))
}

// Does the same for one field of the record at `path`. A plain field has just its own path.
pub fn World.leaves_of(self, field: Field, path: [Text], only_defaults: Bool) -> List<List<Text>> {
  if path.size >= @max_depth { return [] }
  record = field.record else return [path + [field.name]]
  @leaves(record, path + [field.name], only_defaults)
}

// Returns the path of the key of each record that a plain field is in, from the root down.
pub fn World.keys_around(self, leaf: [Text]) -> List<List<Text>> {
  var keys = List<List<Text>>(), record = copy @root
  for at, name in leaf {
    if @record(record).key is some(key) { keys.push(leaf[..at] + [key]) }
    record = @field(record, name).record else break
  }

  keys
}

pub fn is_default(record: RecordType, field: Field) -> Bool {
  if record.defaults is some(names) { names.has(field.name) } else { field.record is none }
}

// Returns whether every field within `steps` of a record is a default.
pub fn World.has_only_defaults(self, record: Str, steps: Int) -> Bool {
  declared = @record(record)
  steps == 0 or declared.fields.all(field => {
    is_default(declared, field)
      and (field.record is not some(inner) or @has_only_defaults(inner, steps - 1))
  })
}

// Every type's defaults have to reach a plain field, and the root's have to within the depth limit.
fn World.is_valid(self) -> Bool {
  roomy = World { ..self, max_depth: @types.size }
  @types.all(record => not roomy.leaves(record.name, [], only_defaults: true).is_empty())
    and not @leaves(@root, [], only_defaults: true).is_empty()
}

// Box has no plain field of its own, so it runs out of room a level early. Its defaults need a
// level more than its nearest plain field does.
pub fn boxes(max_depth: Int) -> World {
  node_fields = [
    nested("box", "box"),
    plain("a"),
    nested("next", "node"),
    plain("b"),
    nested("pair", "pair"),
  ]

  types = [
    RecordType { name: "node", fields: node_fields, defaults: ["a", "next"] },
    RecordType {
      name: "box",
      fields: [nested("node", "node"), nested("lid", "lid")],
      defaults: ["lid"],
    },
    RecordType { name: "lid", fields: [nested("pair", "pair"), plain("c")], defaults: ["pair"] },
    RecordType { name: "pair", fields: [plain("x"), plain("y")], defaults: ["y"] },
  ]

  World { types, root: "node", max_depth }
}

// The types share these few names, so one name can be a plain field here and a record there. Some
// start with others, and some take more bytes than characters.
pub const field_names: List<Text> = ["a", "ab", "a-b", "é", "0", "\u{a0}"]

pub fn pick<T: Copy>(edit rng: Rng, choices: [T]) -> T { choices[rng.below(choices.size)] }

// Draws up to four types that refer to each other in any way. They may not make a valid schema.
fn draw_any_world(edit rng: Rng) -> World {
  type_names = List.filled_by(1 + rng.below(4), n => "T{n}")
  types = type_names.map(type_name => {
    names = rng.sample(field_names, 1 + rng.below(4))
    fields = names.map(name => {
      if rng.chance(0.5) { nested(name, pick(edit rng, type_names)) } else { plain(name) }
    })

    defaults = if rng.chance(0.3) { none } else { some(names.filter(_ => rng.chance(0.6))) }
    RecordType { name: type_name, fields, defaults }
  })

  World { types, root: pick(edit rng, type_names), max_depth: 1 + rng.below(4) }
}

// Gives most of the types that have a plain field a key.
fn World.with_keys(self, edit rng: Rng) -> World {
  types = @types.map(record => {
    choices = record.fields.filter(field => field.record is none)
    key = if choices.is_empty() or rng.chance(0.2) {
      none
    } else {
      some(pick(edit rng, choices).name)
    }

    RecordType { ..record, key }
  })

  World { ..self, types }
}

pub fn World.without_keys(self) -> World {
  World { ..self, types: @types.map(record => RecordType { ..record, key: none }) }
}

// Returns the world of boxes, a drawn one, and one of those with keys. Each makes a valid schema.
pub fn draw_worlds(edit rng: Rng) -> List<World> {
  loop {
    world = draw_any_world(edit rng)
    if not world.is_valid() { continue }

    keyless: List<World> = [boxes(1 + rng.below(4)), world]
    return keyless + [pick(edit rng, keyless).with_keys(edit rng)]
  }
}

test "types are refused only if some defaults reach no plain field" (seed: u32) {
  var rng = random.new(seed)
  for _ in 0..10 {
    world = draw_any_world(edit rng)
    if world.is_valid() {
      expect world.schema() succeeds
    } else {
      expect world.schema() fails :empty_defaults(_)
    }
  }
}
