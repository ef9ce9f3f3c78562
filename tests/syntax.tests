// Draws selections that the package should accept, as syntax trees, and writes them out as text.
import random { Rng }
import ./world { World, pick }

pub type Term = field(Text) | star | stars | dot(Text, Box<Term>) | group(Text, List<Item>)
pub data Item { is_excluded: Bool, term: Term }

// Where a term stands: in which type, under which names, and whether it's inside an exclusion.
pub data Place { record: Text, path: List<Text> = [], is_excluded: Bool = false }

pub fn Place.inside(self, name: Str, world: World) -> Place {
  field = world.field(@record, name)
  record = field.record else panic("only a record is opened")
  Place { record, path: @path + [field.name], is_excluded: @is_excluded }
}

pub fn draw_items(edit rng: Rng, world: World, place: Place) -> List<Item> {
  List.filled_by(1 + rng.below(3), _ => {
    is_excluded = not place.is_excluded and rng.chance(0.3)
    inner = Place { ..place, is_excluded: place.is_excluded or is_excluded }
    Item { is_excluded, term: draw_term(edit rng, world, inner) }
  })
}

fn draw_term(edit rng: Rng, world: World, place: Place) -> Term {
  if rng.chance(0.1) { return pick(edit rng, [Term.star, :stars]) }

  field = pick(edit rng, world.record(place.record).fields)
  if field.record is not none and place.path.size + 1 < world.max_depth and rng.chance(0.8) {
    inside = place.inside(field.name, world)
    if rng.chance(0.4) {
      return :dot(field.name, Box.of(draw_term(edit rng, world, inside)))
    }

    return :group(field.name, draw_items(edit rng, world, inside))
  }

  has_room = not world.leaves_of(field, place.path, only_defaults: true).is_empty()
  if has_room or place.is_excluded { :field(field.name) } else { :star }
}

pub fn text_of(items: [Item]) -> Text {
  items.map(item => "{if item.is_excluded { "-" } else { "" }}{term_text(item.term)}").join(",")
}

fn term_text(term: Term) -> Text {
  match term {
    :field(name) => name
    :star => "*"
    :stars => "**"
    :dot(name, rest) => "{name}.{term_text(rest.value)}"
    :group(name, items) => "{name}({text_of(items)})"
  }
}
