// Trims generated responses, and compares the answers with a slow model that follows the README's
// words. The model reads no JSON, and asks only its own set of paths what's wanted.
import fieldmask { Mask, ResponseError }
import random { Rng }
import ./model { draw_sample, is_wanted }
import ./syntax { Place, draw_services }
import ./world { World, field_names, pick }

type Value = null | scalar(Text) | list(List<Value>) | object(List<(Text, Value)>)

const scalars: List<Text> = ["0", "-1.50", "1E400", "true", "false", `""`, `"a \"b\" ]}"`]

// These are undeclared in some types or in all of them.
const other_names: List<Text> = field_names + ["A", "a ", "", "next.a"]

// Draws a value for a plain field, or for one that isn't declared.
fn draw_anything(edit rng: Rng, levels: Int = 2) -> Value {
  if levels == 0 or rng.chance(0.6) { return :scalar(pick(edit rng, scalars)) }

  names = rng.sample(other_names, rng.below(3))
  match rng.below(3) {
    0 => :null
    1 => :list(names.map(_ => draw_anything(edit rng, levels - 1)))
    else => :object(names.map(name => (name, draw_anything(edit rng, levels - 1))))
  }
}

// Draws records of a type, with some fields missing and some undeclared. A few aren't records.
fn draw_records(edit rng: Rng, world: World, record: Str, levels: Int) -> Value {
  if rng.chance(0.04) { return :scalar(pick(edit rng, scalars)) }
  if levels == 0 or rng.chance(0.05) { return :null }
  if rng.chance(0.3) {
    return :list(
      List.filled_by(rng.below(4), _ => draw_records(edit rng, world, record, levels - 1))
    )
  }

  fields = world.record(record).fields
  var names = fields.map(field => field.name).filter(_ => rng.chance(0.8))
  names.push_unique(pick(edit rng, other_names))
  rng.shuffle(edit names)
  :object(names.map(name => {
    if fields.first_where(field => field.name == name)?.record is some(inner) {
      (name, draw_records(edit rng, world, inner, levels - 1))
    } else {
      (name, draw_anything(edit rng))
    }
  }))
}

// Draws a record's path, which may be empty or go past the depth limit.
fn draw_start(edit rng: Rng, world: World) -> Place {
  var place = Place { record: world.root }
  while rng.chance(0.35) {
    records = world.record(place.record).fields.filter(field => field.record is not none)
    if records.is_empty() { break }
    place = place.inside(pick(edit rng, records).name, world)
  }

  place
}

// A loose text has whitespace around each token, and each character of a name as an escape.
fn Value.written(self, is_loose: Bool = false) -> Text {
  gap = if is_loose { " \t\r\n" } else { "" }
  inner = match self {
    :null => "null"
    :scalar(text) => "{text}"
    :list(items) => "[{gap}{items.map(item => item.written(is_loose)).join(",")}]"
    :object(members) => {
      parts = members.map(((name, value)) => {
        escaped = name.char_list().map(c => "\\u{Int(c).hex(4)}").join("")
        "{gap}\"{if is_loose { escaped } else { name }}\"{gap}:{value.written(is_loose)}"
      })

      "\{{gap}{parts.join(",")}\}"
    }
  }

  "{gap}{inner}{gap}"
}

data Model { world: World, paths: Set<Text> }

// `trail` says where the value is in the response.
fn Model.trim(self, value: Value, place: Place, trail: Str = "") -> Value fails ResponseError {
  match value {
    :null => :null
    :scalar(_) => fail ResponseError.expected_record(trail)
    :list(items) =>
      :list(List.filled_by(items.size, at => @trim(items[at], place, "{trail}[{at}]")))
    :object(members) => {
      var kept = List<(Text, Value)>()
      for (name, inner) in members {
        field = @world.record(place.record).fields.first_where(it => it.name == name) else continue
        if not is_wanted(place.path + [name], @paths) { continue }

        if field.record is none {
          kept.push((name, inner))
        } else {
          longer = "{trail}{if trail.is_empty() { "" } else { "." }}{name}"
          kept.push((name, @trim(inner, place.inside(name, @world), longer)))
        }
      }

      :object(kept)
    }
  }
}

fn expect_trimmed(mask: Mask, model: Model, response: Value, start: Place) {
  path = start.path.join(".")
  texts = [response.written(), response.written(is_loose: true)]
  expected = model.trim(response, start) catch e {
    for text in texts {
      expect mask.trim(text, path) fails ResponseError(found) and found == e
    }

    return
  }

  for text in texts { expect mask.trim(text, path) == expected.written() }
}

test "a parsed or a combined mask trims as the model does, from any record" (seed: u32) {
  var rng = random.new(seed)
  for service in draw_services(edit rng) {
    (world, schema) = (service.world, service.schema())
    a = draw_sample(edit rng, service)
    b = draw_sample(edit rng, service)
    start = draw_start(edit rng, world)
    response = draw_records(edit rng, world, start.record, levels: 5)

    mask = schema.parse(a.text)
    expect_trimmed(mask, Model { world, paths: a.paths }, response, start)

    others = Set.of(world.leaves(world.root, [], only_defaults: false).map(it => it.join(".")))
    rest = Model { world, paths: others.difference(b.paths) }
    expect_trimmed(schema.parse("**").without(schema.parse(b.text)), rest, response, start)
  }
}

test "trimming again by a subset is the same as trimming the original by it" (seed: u32) {
  var rng = random.new(seed)
  for service in draw_services(edit rng) {
    (world, schema) = (service.world, service.schema())
    subset = schema.parse(draw_sample(edit rng, service).text)
    whole = subset.union(schema.parse(draw_sample(edit rng, service).text))
    start = draw_start(edit rng, world)
    path = start.path.join(".")
    response = draw_records(edit rng, world, start.record, levels: 5).written(is_loose: true)

    // A response that can't be trimmed gives nothing to trim again.
    once = whole.trim(response, path) catch ResponseError.expected_record(_) { continue }
    expect subset.trim(once, path) == subset.trim(response, path)
    expect whole.trim(once, path) == once
  }
}
