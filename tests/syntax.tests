// Draws selections with no mistake in any one term, as syntax trees, and writes them out as text.
import fieldmask { Preset, Schema }
import random { Rng }
import ./world { World, draw_worlds, field_names, pick }

pub type Term =
  | field(Text)
  | star
  | stars
  | preset(Text)
  | dot(Text, Box<Term>)
  | group(Text, List<Item>)

// Returns the name of the field that a term starts with, if it starts with one.
pub fn Term.name(self) -> Str? {
  if self is :field(name) | :dot(name, _) | :group(name, _) { name } else { none }
}

pub data Item { is_excluded: Bool, term: Term }

// Where a term stands: in which type, under which names, and whether it's inside an exclusion.
pub data Place { record: Text, path: List<Text> = [], is_excluded: Bool = false }

pub fn Place.inside(self, name: Str, world: World) -> Place {
  field = world.field(@record, name)
  record = field.record else panic("only a record is opened")
  Place { record, path: @path + [field.name], is_excluded: @is_excluded }
}

// A preset, as a syntax tree.
pub data Definition { record: Text, name: Text, items: List<Item> }

// All that a service declares.
pub data Service { world: World, presets: List<Definition> = [] }

pub fn Service.declared(self) -> List<Preset> {
  @presets.map(it => Preset { record: it.record, name: it.name, selection: text_of(it.items) })
}

pub fn Service.schema(self) -> Schema { @world.schema(@declared()) }

pub fn Service.preset(self, record: Str, name: Str) -> read Definition {
  @presets.first_where(it => it.record == record and it.name == name) else panic("it was drawn")
}

// Returns whether items of this type have an exclusion anywhere, even by way of a preset.
pub fn Service.has_exclusion(self, record: Str, items: [Item]) -> Bool {
  items.any(item => item.is_excluded or @has_exclusion_in(Place { record }, item.term))
}

fn Service.has_exclusion_in(self, place: Place, term: Term) -> Bool {
  match term {
    :field(_) | :star | :stars => false
    :preset(name) => @has_exclusion(place.record, @preset(place.record, name).items)
    :dot(name, rest) => @has_exclusion_in(place.inside(name, @world), rest.value)
    :group(name, items) => @has_exclusion(place.inside(name, @world).record, items)
  }
}

// Draws presets for the worlds. Each may use those before it, and may have the name of a field or
// of another type's preset.
pub fn draw_services(edit rng: Rng) -> List<Service> {
  draw_worlds(edit rng).map(world => {
    var service = Service { world }
    for _ in 0..rng.below(12) {
      (record, name) = (pick(edit rng, world.types).name, pick(edit rng, field_names))
      if service.presets.any(it => it.record == record and it.name == name) { continue }
      items = service.draw_items(edit rng, Place { record })
      service.presets.push(Definition { record, name, items })
    }

    service
  })
}

pub fn Service.draw_selection(self, edit rng: Rng) -> List<Item> {
  @draw_items(edit rng, Place { record: @world.root })
}

// Draws fields to hide, which have no exclusion of their own.
pub fn Service.draw_hidden(self, edit rng: Rng) -> List<Item> {
  @draw_items(edit rng, Place { record: @world.root, is_excluded: true })
}

// Puts a "-" in front of each item.
pub fn as_exclusions(items: [Item]) -> List<Item> {
  items.map(item => Item { ..item, is_excluded: true })
}

fn Service.draw_items(self, edit rng: Rng, place: Place) -> List<Item> {
  List.filled_by(1 + rng.below(3), _ => {
    is_excluded = not place.is_excluded and rng.chance(0.3)
    inner = Place { ..place, is_excluded: place.is_excluded or is_excluded }
    Item { is_excluded, term: @draw_term(edit rng, inner) }
  })
}

fn Service.draw_term(self, edit rng: Rng, place: Place) -> Term {
  if rng.chance(0.1) { return pick(edit rng, [Term.star, :stars]) }

  usable = @presets.filter(it => {
    it.record == place.record and not (place.is_excluded and @has_exclusion(it.record, it.items))
  })

  if not usable.is_empty() and rng.chance(0.3) { return :preset(pick(edit rng, usable).name) }

  field = pick(edit rng, @world.record(place.record).fields)
  if field.record is not none and place.path.size + 1 < @world.max_depth and rng.chance(0.8) {
    inside = place.inside(field.name, @world)
    if rng.chance(0.4) {
      return :dot(field.name, Box.of(@draw_term(edit rng, inside)))
    }

    return :group(field.name, @draw_items(edit rng, inside))
  }

  has_room = not @world.leaves_of(field, place.path, only_defaults: true).is_empty()
  if has_room or place.is_excluded { :field(field.name) } else { :star }
}

pub fn text_of(items: [Item]) -> Text {
  items.map(item => "{if item.is_excluded { "-" } else { "" }}{term_text(item.term)}").join(",")
}

fn term_text(term: Term) -> Text {
  match term {
    :field(name) => name
    :star => "*"
    :stars => "**"
    :preset(name) => "@{name}"
    :dot(name, rest) => "{name}.{term_text(rest.value)}"
    :group(name, items) => "{name}({text_of(items)})"
  }
}

// A term, and the offset at which `text_of` writes it.
pub data Located { term: Term, place: Place, offset: Size }

// Returns each term of a text that begins at `start`, in order, without going into its presets.
pub fn terms_in(items: [Item], world: World, outer: Place, start: Size = 0) -> List<Located> {
  var terms = List<Located>(), offset = start
  for item in items {
    if item.is_excluded { offset += 1 }
    place = Place { ..outer, is_excluded: outer.is_excluded or item.is_excluded }
    terms.push(Located { term: item.term, place, offset })
    inner: List<Item> = match item.term {
      :dot(_, rest) => [Item { is_excluded: false, term: rest.value }]
      :group(_, members) => members
      else => []
    }

    if not inner.is_empty() and item.term.name() is some(name) {
      terms += terms_in(inner, world, place.inside(name, world), offset + name.size + 1)
    }

    offset += term_text(item.term).size + 1
  }

  terms
}
