// Plants each kind of mistake at each point of a generated selection, and expects the exact error.
import fieldmask { Member, Preset, Problem, SelectionError }
import random { Rng }
import ./model { draw_accepted }
import ./syntax { Item, Place, Service, Term, draw_services, text_of }
import ./world { field_names, pick }

// A point in a selection's text. A term can start after a "-" or a ".", where an item can't.
type Point = item_start | term_start | item_end(Size?)
data Site { offset: Size, point: Point, place: Place }

// Writes a selection with whitespace between its tokens, and notes the points that it passes.
data Writer { rng: Rng, service: read Service, text: Text = "", sites: List<Site> = [] }

const gaps: List<Text> = ["", "", "", " ", "\n", "\t", " \r\n "]

fn Writer.add(edit self, token: Str) { @text.add("{token}{pick(edit @rng, gaps)}") }

fn Writer.note(edit self, point: Point, place: Place) {
  @sites.push(Site { offset: @text.size, point, place })
}

// `opener` is the offset of the group's "(", and is none at the top.
fn Writer.items(edit self, items: [Item], place: Place, opener: Size?) {
  for n, item in items {
    if n > 0 { @add(",") }
    @note(:item_start, place)
    if item.is_excluded { @add("-") }
    @term(item.term, Place { ..place, is_excluded: place.is_excluded or item.is_excluded })
    @note(:item_end(opener), place)
  }
}

fn Writer.term(edit self, term: Term, place: Place) {
  @note(:term_start, place)
  match term {
    :field(name) => @add(name)
    :star => @add("*")
    :stars => @add("**")
    :preset(name) => @add("@{name}")
    :dot(name, rest) => {
      @add(name)
      @add(".")
      @term(rest.value, place.inside(name, @service.world))
    }
    :group(name, items) => {
      @add(name)
      opener = @text.size
      @add("(")
      @items(items, place.inside(name, @service.world), opener)
      @add(")")
    }
  }
}

// A text that has a mistake at `offset`, and none before it.
data Mistake { text: Text, problem: Problem, offset: Size }

// Collects the mistakes that can be made at one site, between `before` and `after`.
data Planter { before: Str, after: Str, mistakes: List<Mistake> = [] }

// Inserts `valid`, and then `wrong`, where the error should point. The text may stop there or go
// on.
fn Planter.plant(edit self, valid: Str, wrong: Str, problem: Problem) {
  offset = @before.size + valid.size
  for ending in ["", ",{@after}"] {
    @mistakes.push(Mistake { text: "{@before}{valid}{wrong}{ending}", problem, offset })
  }
}

fn Planter.plant_names(edit self, service: Service, place: Place) {
  record = place.record
  for name in field_names + ["A", "abc"] {
    if not service.world.record(record).fields.any(field => field.name == name) {
      @plant("", name, :unknown_field(Member { record, name }))
    }

    if not service.presets.any(it => it.record == record and it.name == name) {
      @plant("", "@{name}", :unknown_preset(Member { record, name }))
    } else if place.is_excluded
        and service.has_exclusion(record, service.preset(record, name).items) {
      @plant("", "@{name}", :nested_exclusion)
    }
  }
}

fn Planter.plant_children(edit self, service: Service, place: Place) {
  world = service.world
  for field in world.record(place.record).fields {
    inner = field.record else {
      for children in ["(a)", "()", "(", ".a", ".*"] {
        member = Member { record: place.record, name: field.name }
        @plant(field.name, children, :no_children(member))
        @plant("{field.name}\n ", children, :no_children(member))
      }

      continue
    }

    @plant("{field.name}(", ")", :expected_field)
    @plant("{field.name}.", "-a", :expected_field)
    if not place.is_excluded and world.leaves_of(field, place.path, true).is_empty() {
      @plant("", field.name, :too_deep(world.max_depth))
    }

    if place.path.size + 1 < world.max_depth { continue }
    presets = service.presets.filter(it => it.record == inner).map(it => Text("@{it.name}"))
    for child in world.record(inner).fields.map(it => it.name) + presets + ["*", "**"] {
      @plant("{field.name}.", child, :too_deep(world.max_depth))
      @plant("{field.name}( ", child, :too_deep(world.max_depth))
    }
  }
}

fn mistakes_at(site: Site, text: Str, service: Service) -> List<Mistake> {
  var planter = Planter { before: text[..site.offset], after: text[site.offset..] }
  match site.point {
    :item_start => {
      if site.place.is_excluded {
        planter.plant("", "-a", :nested_exclusion)
      } else {
        planter.plant("-", "-a", :expected_field)
      }
    }
    :term_start => {
      for wrong in [",", ".a", "(a)", ")", "\0"] { planter.plant("", wrong, :expected_field) }
      for wildcard in ["*", "**"] { planter.plant(wildcard, "(a)", :expected_comma) }
      planter.plant_names(service, site.place)
      planter.plant_children(service, site.place)
    }
    :item_end(opener) => {
      for wrong in ["a", "-a", "*", "@a"] { planter.plant(" ", wrong, :expected_comma) }
      planter.plant(", ", "", :expected_field)
      if opener is some(offset) {
        planter.mistakes.push(Mistake { text: planter.before, problem: :unclosed_group, offset })
      } else {
        planter.plant("", ")", :unopened_group)
      }
    }
  }

  planter.mistakes
}

fn error_for(mistake: Mistake) -> SelectionError {
  before = mistake.text[..mistake.offset]
  lines = before.split('\n').list()
  column = lines[lines.size - 1].char_count() + 1
  SelectionError { problem: mistake.problem, offset: mistake.offset, line: lines.size, column }
}

fn write(items: [Item], service: Service, seed: u32, is_hidden: Bool = false) -> Writer {
  var writer = Writer { rng: random.new(seed), service }
  writer.add("")
  writer.items(items, Place { record: service.world.root, is_excluded: is_hidden }, none)
  writer
}

test "whitespace between tokens changes nothing" (seed: u32) {
  var rng = random.new(seed)
  for service in draw_services(edit rng) {
    (schema, items) = (service.schema(), draw_accepted(edit rng, service))
    expect schema.parse(write(items, service, seed).text) == schema.parse(text_of(items))
  }
}

test "each mistake is reported where it was put" (seed: u32) {
  var rng = random.new(seed)
  for service in draw_services(edit rng) {
    schema = service.schema()
    written = write(service.draw_selection(edit rng), service, seed)
    for site in written.sites {
      for mistake in mistakes_at(site, written.text, service) {
        expected = error_for(mistake)
        expect schema.parse(mistake.text) fails expected
      }
    }
  }
}

test "a mistake in fields to hide is reported as it would be inside an exclusion" (seed: u32) {
  var rng = random.new(seed)
  for service in draw_services(edit rng) {
    schema = service.schema()
    written = write(service.draw_hidden(edit rng), service, seed, is_hidden: true)
    expect schema.parse_hidden(written.text) succeeds
    for site in written.sites {
      for mistake in mistakes_at(site, written.text, service) {
        expected = error_for(mistake)
        expect schema.parse_hidden(mistake.text) fails expected
      }
    }
  }
}

test "a mistake in a preset is reported where it is in the preset's text" (seed: u32) {
  var rng = random.new(seed)
  for service in draw_services(edit rng) {
    written = write(service.draw_selection(edit rng), service, seed)
    mistake = pick(edit rng, mistakes_at(pick(edit rng, written.sites), written.text, service))
    wrong = Preset { record: service.world.root, name: "wrong", selection: mistake.text }
    (member, expected) = (Member { record: wrong.record, name: "wrong" }, error_for(mistake))
    expect service.world.schema(service.declared() + [wrong]) fails :invalid_preset(
      member, expected,
    )
  }
}

test "a mistake in a path that's asked about is reported too, even past the depth limit" (
  seed: u32,
) {
  var rng = random.new(seed)
  for service in draw_services(edit rng) {
    mask = service.schema().parse("**")
    var record = copy service.world.root, path = ""
    for _ in 0..6 {
      field = pick(edit rng, service.world.record(record).fields)
      var planter = Planter { before: path, after: "" }
      planter.plant("", "stray", :unknown_field(Member { record, name: "stray" }))
      for wrong in ["", "*", "@a", "-a"] { planter.plant("", wrong, :expected_field) }
      for wrong in [",a", "(a)", "a"] { planter.plant("{field.name} ", wrong, :expected_dot) }
      if field.record is none {
        planter.plant(field.name, ".a", :no_children(Member { record, name: field.name }))
      }

      for mistake in planter.mistakes {
        expected = error_for(mistake)
        expect mask.wants(mistake.text) fails expected
      }

      record = field.record else break
      path.add("{field.name}.")
    }
  }
}
