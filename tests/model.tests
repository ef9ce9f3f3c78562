// Compares the package with a slow model, in which a mask is just a set of dotted paths. The model
// follows the README's words, and calls nothing of the package's.
import fieldmask { Mask, Preset, Schema, SelectionError }
import random { Rng }
import ./syntax { Item, Place, Service, Term, as_exclusions, draw_services, terms_in, text_of }
import ./world { World, boxes, pick }

// A selection is flattened into these. A path is a list of names.
data Written {
  wanted: Set<List<Text>> = Set(),
  unwanted: Set<List<Text>> = Set(),
  // The types of the records that were asked for with a group or a dot, and those of them that have
  // an inclusion inside.
  opened: Map<List<Text>, Text> = Map(),
  chosen_in: Set<List<Text>> = Set(),
}

fn Written.note(edit self, place: Place, paths: [List<Text>]) {
  if place.is_excluded { @unwanted.extend(paths) } else { @wanted.extend(paths) }
}

fn Written.items(edit self, items: [Item], service: Service, place: Place) {
  for item in items {
    @term(item.term, service, Place { ..place, is_excluded: place.is_excluded or item.is_excluded })
  }
}

fn Written.term(edit self, term: Term, service: Service, place: Place) {
  world = service.world
  if not place.is_excluded and term is not :preset(_) { @chosen_in.add(place.path) }

  // A record that's named means its defaults, unless it's being excluded.
  only_defaults = not place.is_excluded
  match term {
    :field(name) => {
      @note(place, world.leaves_of(world.field(place.record, name), place.path, only_defaults))
    }
    :star => for field in world.record(place.record).fields {
      @note(place, world.leaves_of(field, place.path, only_defaults))
    }
    :stars => @note(place, world.leaves(place.record, place.path, only_defaults: false))
    // A preset means what its text would here. No path past the depth limit is ever noted.
    :preset(name) => @items(service.preset(place.record, name).items, service, place)
    :dot(name, rest) => @term(rest.value, service, @open(name, world, place))
    :group(name, items) => @items(items, service, @open(name, world, place))
  }
}

fn Written.open(edit self, name: Str, world: World, place: Place) -> Place {
  inside = place.inside(name, world)
  if not place.is_excluded { @opened[inside.path] = inside.record }
  inside
}

fn Written.of(items: [Item], service: Service) -> Written {
  var written = Written {}
  written.opened[[]] = service.world.root
  written.items(items, service, Place { record: service.world.root })
  written
}

// Returns the dotted paths of the plain fields that a selection names, and of their records' keys.
fn paths_of(items: [Item], service: Service) -> Set<Text> {
  world = service.world
  written = Written.of(items, service)
  var wanted = copy written.wanted
  for path, record in written.opened {
    if not written.chosen_in.has(path) { wanted.extend(world.leaves(record, path, true)) }
  }

  for path in wanted.difference(written.unwanted) { wanted.extend(world.keys_around(path)) }
  Set.of(wanted.difference(written.unwanted).map(path => path.join(".")))
}

// Returns a selection of just these paths, which has to exclude the keys that aren't among them.
fn spell_out(paths: Set<Text>, world: World) -> Text {
  if paths.is_empty() { return "**,-**" }

  var items = paths.keys()
  for path in paths {
    for key in world.keys_around(path.split('.').map(name => Text(name))) {
      if not paths.has(key.join(".")) { items.push_unique("-{key.join(".")}") }
    }
  }

  items.join(",")
}

// Returns the offset of the first name in the text whose record has nothing but exclusions, and no
// room for any of its defaults.
fn first_lost(items: [Item], service: Service) -> Size? {
  world = service.world
  written = Written.of(items, service)
  for found in terms_in(items, world, Place { record: world.root }) {
    name = found.term.name() else continue
    (place, field) = (found.place, world.field(found.place.record, name))
    if not place.is_excluded
        and not written.chosen_in.has(place.path + [field.name])
        and world.leaves_of(field, place.path, only_defaults: true).is_empty() {
      return found.offset
    }
  }

  none
}

// Draws a selection that the package should accept.
pub fn draw_accepted(edit rng: Rng, service: Service) -> List<Item> {
  loop {
    items = service.draw_selection(edit rng)
    if first_lost(items, service) is none { return items }
  }
}

pub data Sample { text: Text, paths: Set<Text> }

pub fn draw_sample(edit rng: Rng, service: Service) -> Sample {
  items = if rng.chance(0.05) { [] } else { draw_accepted(edit rng, service) }
  Sample { text: text_of(items), paths: paths_of(items, service) }
}

// Asks about every plain field, to one level past the limit, and about the records around them.
fn expect_fields(mask: Mask, paths: Set<Text>, world: World) {
  deeper = World { ..world, max_depth: world.max_depth + 1 }
  var asked = Set<Text>()
  for leaf in deeper.leaves(world.root, [], only_defaults: false) {
    for size in 1..=leaf.size { asked.add(leaf[..size].join(".")) }
  }

  var expected = Set<Text>()
  for path in paths {
    names = path.split('.').list()
    for size in 1..=names.size { expected.add(names[..size].join(".")) }
  }

  expect asked.keys().filter(path => mask.wants(path)).sorted() == expected.keys().sorted()
  expect mask.is_empty() == paths.is_empty()
}

fn expect_answer(schema: Schema, items: [Item], service: Service) {
  text = text_of(items)
  offset = first_lost(items, service)
    else return expect_fields(schema.parse(text), paths_of(items, service), service.world)

  column = text[..offset].char_count() + 1
  expected = SelectionError { problem: :too_deep(service.world.max_depth), offset, line: 1, column }
  expect schema.parse(text) fails expected
}

test "a selection is refused just when a record that it names would be lost" (seed: u32) {
  var rng = random.new(seed)
  for service in draw_services(edit rng) {
    schema = service.schema()

    // Each part may choose something in a record that the earlier ones left with only exclusions.
    var items = List<Item>()
    for _ in 0..6 {
      items += service.draw_selection(edit rng)
      expect_answer(schema, items, service)
    }
  }
}

test "a mask has the model's fields, and prints as any other with those fields does" (seed: u32) {
  var rng = random.new(seed)
  for service in draw_services(edit rng) {
    world = service.world
    schema = service.schema()
    model = draw_sample(edit rng, service)
    mask = schema.parse(model.text)
    expect_fields(mask, model.paths, world)
    expect schema.parse(mask.text()) == mask

    spelled_out = spell_out(model.paths, world)
    expect schema.parse(spelled_out) == mask
    expect schema.parse(spelled_out).text() == mask.text()
  }
}

test "masks combine and compare as the model's sets do" (seed: u32) {
  var rng = random.new(seed)
  for service in draw_services(edit rng) {
    world = service.world
    a = draw_sample(edit rng, service)
    b = draw_sample(edit rng, service)

    // Each mask has a schema of its own, which was declared in the same way.
    (mask, other) = (service.schema().parse(a.text), service.schema().parse(b.text))
    expect_fields(mask.intersect(other), a.paths.intersection(b.paths), world)
    expect_fields(mask.union(other), a.paths.union(b.paths), world)
    expect_fields(mask.without(other), a.paths.difference(b.paths), world)
    expect mask.is_subset_of(other) == b.paths.has_all(a.paths)
    expect (mask == other) == (a.paths == b.paths)
    expect (mask.text() == other.text()) == (a.paths == b.paths)
    for combined in [mask.intersect(other), mask.union(other), mask.without(other)] {
      expect service.schema().parse(combined.text()) == combined
    }
  }
}

test "taking away fields to hide removes just what excluding them would" (seed: u32) {
  var rng = random.new(seed)
  for service in draw_services(edit rng) {
    (world, schema) = (service.world, service.schema())
    items = service.draw_hidden(edit rng)
    exclusions = as_exclusions(items)
    paths = Set.of(Written.of(exclusions, service).unwanted.map(path => path.join(".")))
    hidden = schema.parse_hidden(text_of(items))
    expect_fields(hidden, paths, world)
    expect schema.parse(hidden.text()) == hidden
    expect schema.parse("**").without(hidden) == schema.parse("**,{text_of(exclusions)}")

    asked = draw_sample(edit rng, service)
    expect_fields(schema.parse(asked.text).without(hidden), asked.paths.difference(paths), world)
  }
}

test "declaring keys adds nothing to a mask but the keys of records that it had" (seed: u32) {
  var rng = random.new(seed)
  for service in draw_services(edit rng) {
    world = service.world
    text = draw_sample(edit rng, service).text
    keyed = service.schema().parse(text)
    keyless = world.without_keys().schema(service.declared()).parse(text)
    expect keyed.is_empty() == keyless.is_empty()
    for leaf in world.leaves(world.root, [], only_defaults: false) {
      for size in 1..=leaf.size {
        path = leaf[..size].join(".")
        if keyed.wants(path) != keyless.wants(path) {
          expect keyed.wants(path) and world.keys_around(leaf).has(leaf[..size])
        }
      }
    }
  }
}

// Lists the record at a path, and each one inside it, to one level past the limit.
fn expect_listings(mask: Mask, paths: Set<Text>, world: World, place: Place) {
  fields = world.record(place.record).fields
  listed = mask.wanted_fields(place.path.join("."))
  expect listed == fields.filter(field => is_wanted(place.path + [field.name], paths))
  expect listed == fields.filter(field => mask.wants((place.path + [field.name]).join(".")))

  if place.path.size > world.max_depth { return }
  for field in fields.filter(it => it.record is not none) {
    expect_listings(mask, paths, world, place.inside(field.name, world))
  }
}

// Whether a path is one of a mask's plain fields, or a record around one.
pub fn is_wanted(names: [Text], paths: Set<Text>) -> Bool {
  path = names.join(".")
  paths.any(it => it == path or it.starts_with("{path}."))
}

test "a field is listed exactly when it's wanted, in a parsed or a combined mask" (seed: u32) {
  var rng = random.new(seed)
  for service in draw_services(edit rng) {
    (world, schema) = (service.world, service.schema())
    a = draw_sample(edit rng, service)
    b = draw_sample(edit rng, service)
    root = Place { record: world.root }
    mask = schema.parse(a.text)
    expect_listings(mask, a.paths, world, root)
    expect_listings(mask.without(schema.parse(b.text)), a.paths.difference(b.paths), world, root)
  }
}

test "a preset means what its text would, at the root and inside any record" (seed: u32) {
  var rng = random.new(seed)
  for service in draw_services(edit rng) {
    schema = service.schema()
    for term in preset_uses(service, Place { record: service.world.root }) {
      used = Item { is_excluded: false, term }
      var selections: List<List<Item>> = [[used], service.draw_selection(edit rng) + [used]]
      if not service.has_exclusion(service.world.root, [used]) {
        selections.push([
          Item { is_excluded: true, term },
          Item { is_excluded: false, term: :stars },
        ])
      }

      items = pick(edit rng, selections)
      expect_answer(schema, items, service)
    }
  }
}

// Returns a term for each preset at each path that the depth limit allows, such as `a.b.@c`.
fn preset_uses(service: Service, place: Place) -> List<Term> {
  var terms =
    service.presets.filter(it => it.record == place.record).map(it => Term.preset(it.name))
  for field in service.world.record(place.record).fields {
    if field.record is none or place.path.size + 1 == service.world.max_depth { continue }
    for inner in preset_uses(service, place.inside(field.name, service.world)) {
      terms.push(:dot(field.name, Box.of(inner)))
    }
  }

  terms
}

const tokens: List<Text> = ["a", "next", "box", "lid", "@p", "é", ",", ".", "(", ")", "*", "-", " "]

test "any jumble of tokens is a mask that reads back, or an error inside the text" (
  picks: List<u8>,
) {
  schema = boxes(3).schema([Preset { record: "node", name: "p", selection: "next(*,-a)" }])
  text = picks.map(n => tokens[Int(n) % tokens.size]).join("")
  mask = schema.parse(text) catch e {
    expect e.offset <= text.size and e.column == text[..e.offset].char_count() + 1
    return
  }

  expect schema.parse(mask.text()) == mask
}
