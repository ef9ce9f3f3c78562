// Compares the package with a slow model, in which a mask is just a set of dotted paths. The model
// follows the README's words, and calls nothing of the package's.
import fieldmask { Mask, Preset, RecordType, Schema, SelectionError, nested, plain }

// A small world, so that generated selections overlap. Box has no plain field of its own, so it
// runs out of room a level early. Its defaults need a level more than its nearest plain field does.
table Kind | fields: List<(Text, Text?)>        | defaults: List<Text> {
  node     | [("box", "box"), ("a", none), ("next", "node"), ("b", none), ("pair", "pair")] | ["a", "next"]
  box      | [("node", "node"), ("lid", "lid")] | ["lid"]
  lid      | [("pair", "pair"), ("c", none)]    | ["pair"]
  pair     | [("x", none), ("y", none)]         | ["y"]
}

type MaxDepth = Int where 1 <= it <= 4

// A number picks one of the fields of whichever record it's in.
type Term = field(u8) | star | stars | dot(u8, Box<Term>) | group(u8, Item, List<Item>)
data Item { is_excluded: Bool, term: Term }

// A selection is flattened into these. A path is a list of names.
data Written {
  wanted: Set<List<Text>> = Set(),
  unwanted: Set<List<Text>> = Set(),
  // The records that were asked for with a group or a dot, and those with an inclusion inside.
  opened: Map<List<Text>, Kind> = Map(),
  chosen_in: Set<List<Text>> = Set(),
}

data At { kind: Kind, path: List<Text>, max_depth: Int, is_excluded: Bool }

fn kind_named(name: Str) -> Kind {
  Kind.from_name(name) else panic("the table names its own rows")
}

// Returns the paths of all the plain fields inside a record, or of just the default ones.
fn leaves(kind: Kind, path: [Text], max_depth: Int, only_defaults: Bool) -> List<List<Text>> {
  kind.fields
    .filter(((name, _)) => not only_defaults or kind.defaults.has(name))
    .flat_map(((name, inner)) => leaves_at(path + [name], inner, max_depth, only_defaults))
}

fn leaves_at(path: [Text], kind: Str?, max_depth: Int, only_defaults: Bool) -> List<List<Text>> {
  if path.size > max_depth { return [] }
  record = kind else return [copy path]
  leaves(kind_named(record), path, max_depth, only_defaults)
}

fn Written.note(edit self, at: At, paths: [List<Text>]) {
  if at.is_excluded { @unwanted.extend(paths) } else { @wanted.extend(paths) }
}

// Notes what an item means, and returns its text. It leaves out what the package should refuse.
fn Written.item(edit self, item: Item, at: At) -> Text {
  if at.is_excluded or not item.is_excluded { return @term(item.term, at) }
  "-{@term(item.term, At { ..at, is_excluded: true })}"
}

fn Written.term(edit self, term: Term, at: At) -> Text {
  if not at.is_excluded { @chosen_in.add(at.path) }
  pick = match term {
    :star => return @star(at)
    :stars => {
      @note(at, leaves(at.kind, at.path, at.max_depth, only_defaults: false))
      return "**"
    }
    :field(pick) | :dot(pick, _) | :group(pick, _, _) => pick
  }

  (name, kind) = at.kind.fields[Int(pick) % at.kind.fields.size]
  path = at.path + [name]
  if kind is some(record) and path.size < at.max_depth {
    inside = At { ..at, kind: kind_named(record), path }
    if term is not :field(_) and not at.is_excluded { @opened[path] = inside.kind }
    if term is :dot(_, rest) { return "{name}.{@term(rest.value, inside)}" }
    if term is :group(_, first, others) {
      var texts: List<Text> = [@item(first, inside)]
      for item in others { texts.push(@item(item, inside)) }
      return "{name}({texts.join(",")})"
    }
  }

  named = leaves_at(path, kind, at.max_depth, only_defaults: not at.is_excluded)
  if named.is_empty() and not at.is_excluded { return @star(at) }
  @note(at, named)
  name
}

fn Written.star(edit self, at: At) -> Text {
  for (name, kind) in at.kind.fields {
    @note(at, leaves_at(at.path + [name], kind, at.max_depth, only_defaults: not at.is_excluded))
  }

  "*"
}

data Sample { text: Text, paths: Set<Text> }

fn sample(items: [Item], max_depth: Int) -> Sample {
  var written = Written {}, texts = List<Text>()
  written.opened[[]] = :node
  for item in items {
    texts.push(written.item(item, At { kind: :node, path: [], max_depth, is_excluded: false }))
  }

  var wanted = copy written.wanted
  for path, kind in written.opened {
    if not written.chosen_in.has(path) { wanted.extend(leaves(kind, path, max_depth, true)) }
  }

  paths = wanted.difference(written.unwanted).map(path => path.join("."))
  Sample { text: texts.join(","), paths: Set.of(paths) }
}

fn schema_of(max_depth: Int, presets: [Preset] = []) -> Schema {
  types = Kind.all.map(kind => RecordType {
    name: kind.name,
    fields: kind.fields.map(((name, inner)) => if inner is some(record) {
      nested(name, record)
    } else {
      plain(name)
    }),
    defaults: kind.defaults,
  })

  Schema.new(types, "node", max_depth, presets)
}

// Asks about every plain field, to one level past the limit, and about the records around them.
fn expect_fields(mask: Mask, paths: Set<Text>, max_depth: Int) {
  for leaf in leaves(:node, [], max_depth + 1, only_defaults: false) {
    expect mask.wants(leaf.join(".")) == paths.has(leaf.join("."))
    if leaf.size > 1 {
      record = leaf[..leaf.size - 1].join(".")
      expect mask.wants(record) == paths.any(path => path.starts_with("{record}."))
    }
  }

  expect mask.is_empty() == paths.is_empty()
}

test "a mask has the model's fields, and prints as any other with those fields does" (
  items: List<Item>,
  max_depth: MaxDepth,
) {
  schema = schema_of(max_depth)
  model = sample(items, max_depth)
  mask = schema.parse(model.text)
  expect_fields(mask, model.paths, max_depth)
  expect schema.parse(mask.text()) == mask

  spelled_out = if model.paths.is_empty() { "a,-a" } else { model.paths.keys().join(",") }
  expect schema.parse(spelled_out) == mask
  expect schema.parse(spelled_out).text() == mask.text()
}

test "masks combine and compare as the model's sets do" (
  left: List<Item>,
  right: List<Item>,
  max_depth: MaxDepth,
) {
  schema = schema_of(max_depth)
  a = sample(left, max_depth)
  b = sample(right, max_depth)
  (mask, other) = (schema.parse(a.text), schema.parse(b.text))
  expect_fields(mask.intersect(other), a.paths.intersection(b.paths), max_depth)
  expect_fields(mask.union(other), a.paths.union(b.paths), max_depth)
  expect_fields(mask.without(other), a.paths.difference(b.paths), max_depth)
  expect mask.is_subset_of(other) == b.paths.has_all(a.paths)
  expect (mask == other) == (a.paths == b.paths)
  expect (mask.text() == other.text()) == (a.paths == b.paths)
}

test "a preset means what its text would" (
  first: Item,
  others: List<Item>,
  own: Item,
  max_depth: MaxDepth,
) {
  selection = sample([first] + others, max_depth).text
  schema = schema_of(max_depth, [Preset { record: "node", name: "p", selection }])
  mask = schema.parse("{sample([own], max_depth).text},@p")
  expect_fields(mask, sample([own, first] + others, max_depth).paths, max_depth)
}

test "a stray name is reported where it was put" (items: List<Item>, pick: u8) {
  text = "a,{sample(items, 4).text}".trim_suffix(",")
  commas = List.filled_by(text.size, at => at).filter(at => text[at] == ',')
  at = commas.get(Int(pick) % (commas.size + 1)) else text.size
  expect schema_of(4).parse("{text[..at]},stray{text[at..]}") fails SelectionError {
    problem: :unknown_field(_),
    offset: at + 1,
    ..,
  }
}

const tokens: List<Text> = ["a", "next", "box", "lid", "@p", "é", ",", ".", "(", ")", "*", "-", " "]

test "any jumble of tokens is a mask that reads back, or an error inside the text" (
  picks: List<u8>,
) {
  schema = schema_of(3, [Preset { record: "node", name: "p", selection: "next(*,-a)" }])
  text = picks.map(pick => tokens[Int(pick) % tokens.size]).join("")
  mask = schema.parse(text) catch e {
    expect e.offset <= text.size and e.column == text[..e.offset].char_count() + 1
    return
  }

  expect schema.parse(mask.text()) == mask
}
