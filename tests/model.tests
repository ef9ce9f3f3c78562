// Compares the package with a slow model, in which a mask is just a set of dotted paths. The model
// follows the README's words, and calls nothing of the package's.
import fieldmask { Mask, Preset, SelectionError }
import random { Rng }
import ./syntax { Item, Place, Term, draw_items, text_of }
import ./world { World, boxes, draw_worlds }

// A selection is flattened into these. A path is a list of names.
data Written {
  wanted: Set<List<Text>> = Set(),
  unwanted: Set<List<Text>> = Set(),
  // The types of the records that were asked for with a group or a dot, and those of them that have
  // an inclusion inside.
  opened: Map<List<Text>, Text> = Map(),
  chosen_in: Set<List<Text>> = Set(),
}

fn Written.note(edit self, place: Place, paths: [List<Text>]) {
  if place.is_excluded { @unwanted.extend(paths) } else { @wanted.extend(paths) }
}

fn Written.items(edit self, items: [Item], world: World, place: Place) {
  for item in items {
    @term(item.term, world, Place { ..place, is_excluded: place.is_excluded or item.is_excluded })
  }
}

fn Written.term(edit self, term: Term, world: World, place: Place) {
  if not place.is_excluded { @chosen_in.add(place.path) }

  // A record that's named means its defaults, unless it's being excluded.
  only_defaults = not place.is_excluded
  match term {
    :field(name) => {
      @note(place, world.leaves_of(world.field(place.record, name), place.path, only_defaults))
    }
    :star => for field in world.record(place.record).fields {
      @note(place, world.leaves_of(field, place.path, only_defaults))
    }
    :stars => @note(place, world.leaves(place.record, place.path, only_defaults: false))
    :dot(name, rest) => @term(rest.value, world, @open(name, world, place))
    :group(name, items) => @items(items, world, @open(name, world, place))
  }
}

fn Written.open(edit self, name: Str, world: World, place: Place) -> Place {
  inside = place.inside(name, world)
  if not place.is_excluded { @opened[inside.path] = inside.record }
  inside
}

// Returns the dotted paths of the plain fields that a selection names.
fn paths_of(items: [Item], world: World) -> Set<Text> {
  var written = Written {}
  written.opened[[]] = world.root
  written.items(items, world, Place { record: world.root })

  var wanted = copy written.wanted
  for path, record in written.opened {
    if not written.chosen_in.has(path) { wanted.extend(world.leaves(record, path, true)) }
  }

  Set.of(wanted.difference(written.unwanted).map(path => path.join(".")))
}

data Sample { text: Text, paths: Set<Text> }

fn draw_sample(edit rng: Rng, world: World) -> Sample {
  items = if rng.chance(0.05) {
    []
  } else {
    draw_items(edit rng, world, Place { record: world.root })
  }

  Sample { text: text_of(items), paths: paths_of(items, world) }
}

// Asks about every plain field, to one level past the limit, and about the records around them.
fn expect_fields(mask: Mask, paths: Set<Text>, world: World) {
  deeper = World { ..world, max_depth: world.max_depth + 1 }
  var asked = Set<Text>()
  for leaf in deeper.leaves(world.root, [], only_defaults: false) {
    for size in 1..=leaf.size { asked.add(leaf[..size].join(".")) }
  }

  var expected = Set<Text>()
  for path in paths {
    names = path.split('.').list()
    for size in 1..=names.size { expected.add(names[..size].join(".")) }
  }

  expect asked.keys().filter(path => mask.wants(path)).sorted() == expected.keys().sorted()
  expect mask.is_empty() == paths.is_empty()
}

test "a mask has the model's fields, and prints as any other with those fields does" (seed: u32) {
  var rng = random.new(seed)
  for world in draw_worlds(edit rng) {
    schema = world.schema()
    model = draw_sample(edit rng, world)
    mask = schema.parse(model.text)
    expect_fields(mask, model.paths, world)
    expect schema.parse(mask.text()) == mask

    spelled_out = if model.paths.is_empty() { "**,-**" } else { model.paths.keys().join(",") }
    expect schema.parse(spelled_out) == mask
    expect schema.parse(spelled_out).text() == mask.text()
  }
}

test "masks combine and compare as the model's sets do" (seed: u32) {
  var rng = random.new(seed)
  for world in draw_worlds(edit rng) {
    a = draw_sample(edit rng, world)
    b = draw_sample(edit rng, world)

    // Each mask has a schema of its own, which was declared in the same way.
    (mask, other) = (world.schema().parse(a.text), world.schema().parse(b.text))
    expect_fields(mask.intersect(other), a.paths.intersection(b.paths), world)
    expect_fields(mask.union(other), a.paths.union(b.paths), world)
    expect_fields(mask.without(other), a.paths.difference(b.paths), world)
    expect mask.is_subset_of(other) == b.paths.has_all(a.paths)
    expect (mask == other) == (a.paths == b.paths)
    expect (mask.text() == other.text()) == (a.paths == b.paths)
  }
}

test "a preset means what its text would" (seed: u32) {
  var rng = random.new(seed)
  for world in draw_worlds(edit rng) {
    declared = draw_items(edit rng, world, Place { record: world.root })
    own = draw_items(edit rng, world, Place { record: world.root })
    schema = world.schema([Preset { record: world.root, name: "p", selection: text_of(declared) }])
    expect_fields(schema.parse("{text_of(own)},@p"), paths_of(own + declared, world), world)
  }
}

test "a stray name is reported where it was put" (seed: u32) {
  var rng = random.new(seed)
  for world in draw_worlds(edit rng) {
    text = text_of(draw_items(edit rng, world, Place { record: world.root }))
    for at in 0..=text.size {
      if at < text.size and text[at] != ',' { continue }
      expect world.schema().parse("{text[..at]},stray{text[at..]}") fails SelectionError {
        problem: :unknown_field(_),
        offset: at + 1,
        ..,
      }
    }
  }
}

const tokens: List<Text> = ["a", "next", "box", "lid", "@p", "é", ",", ".", "(", ")", "*", "-", " "]

test "any jumble of tokens is a mask that reads back, or an error inside the text" (
  picks: List<u8>,
) {
  schema = boxes(3).schema([Preset { record: "node", name: "p", selection: "next(*,-a)" }])
  text = picks.map(pick => tokens[Int(pick) % tokens.size]).join("")
  mask = schema.parse(text) catch e {
    expect e.offset <= text.size and e.column == text[..e.offset].char_count() + 1
    return
  }

  expect schema.parse(mask.text()) == mask
}
