// Works out slowly what a request counts toward `max_work`, from the words in NOTES.md, and expects
// the package to accept it with just that limit. It does the same for a preset and `max_expansion`.
import fieldmask { Member, RecordType, Schema, SchemaError, SelectionError }
import random
import ./model { draw_accepted }
import ./syntax { Item, Place, Service, as_exclusions, draw_services, terms_in, text_of }
import ./world { World, is_default }

// The paths that a selection names, either as inclusions or as exclusions.
data Side {
  paths: Set<List<Text>> = Set(),
  // Those whose names are all in the client's own text.
  spelled: Set<List<Text>> = Set(),
  // Those that have nothing after them, a `*` or a `**`.
  bare: Set<List<Text>> = Set(),
  star: Set<List<Text>> = Set(),
  stars: Set<List<Text>> = Set(),
}

data Sides { included: Side = Side {}, excluded: Side = Side {} }

// The client wrote no more than the first `own` names of any path in these items.
fn Sides.note(edit self, items: [Item], service: Service, outer: Place, own: Int) {
  for found in terms_in(items, service.world, outer) {
    place = found.place
    if found.term is :preset(name) {
      @note(service.preset(place.record, name).items, service, place, min(own, place.path.size))
      continue
    }

    var path = copy place.path
    if found.term.name() is some(name) { path.push(name) }
    edit side = if place.is_excluded { @excluded } else { @included }
    for size in 1..=path.size {
      side.paths.add(path[..size])
      if size <= own { side.spelled.add(path[..size]) }
    }

    if found.term is :field(_) { side.bare.add(path) }
    if found.term is :star { side.star.add(path) }
    if found.term is :stars { side.stars.add(path) }
  }
}

fn Sides.of(items: [Item], service: Service, record: Str) -> Sides {
  var sides = Sides {}
  sides.note(items, service, Place { record }, own: service.world.max_depth)
  sides
}

fn preset_size(service: Service, place: Place, name: Str) -> Int {
  sides = Sides.of(service.preset(place.record, name).items, service, place.record)
  (sides.included.paths.keys() + sides.excluded.paths.keys()).count(
    path => place.path.size + path.size <= service.world.max_depth
  )
}

fn Side.is_own(self, place: Place) -> Bool { place.path.is_empty() or @spelled.has(place.path) }

// `is_filled_in` says whether a `*` or the defaults of the enclosing record stand for this one.
fn Side.inclusions(self, world: World, place: Place, is_filled_in: Bool) -> Int {
  declared = world.record(place.record)
  has_star = @star.has(place.path)
  has_defaults = is_filled_in
    or @bare.has(place.path)
    or not declared.fields.any(field => @paths.has(place.path + [field.name]))
  is_whole =
    has_defaults and not has_star and world.has_only_defaults(place.record, world.types.size)
  if is_whole or @stars.has(place.path) { return 0 }

  var total = 0
  for field in declared.fields {
    if world.leaves_of(field, place.path, only_defaults: false).is_empty() { continue }
    fills_in = has_star or (has_defaults and is_default(declared, field))
    if fills_in or not @is_own(place) { total += 1 }
    if field.record is not none and (fills_in or @paths.has(place.path + [field.name])) {
      total += @inclusions(world, place.inside(field.name, world), fills_in)
    }
  }

  total
}

fn Side.is_whole(self, path: [Text]) -> Bool {
  @bare.has(path) or @star.has(path) or @stars.has(path)
}

fn Side.exclusions(self, world: World, place: Place) -> Int {
  if @is_whole(place.path) { return 0 }

  var total = 0
  for field in world.record(place.record).fields {
    if world.leaves_of(field, place.path, only_defaults: false).is_empty() { continue }
    if not @is_own(place) { total += 1 }
    if field.record is not none and @paths.has(place.path + [field.name]) {
      total += @exclusions(world, place.inside(field.name, world))
    }
  }

  total
}

// What the uses of presets count for, in a text that starts at this type.
fn uses_in(items: [Item], service: Service, record: Str) -> Int {
  terms_in(items, service.world, Place { record }).sum(found => {
    if found.term is :preset(name) { preset_size(service, found.place, name) } else { 0 }
  })
}

fn work_of(items: [Item], service: Service) -> Int {
  (world, root) = (service.world, Place { record: service.world.root })
  presets = uses_in(items, service, world.root)
  sides = Sides.of(items, service, world.root)
  if sides.excluded.is_whole([]) { return presets }
  presets + sides.included.inclusions(world, root, false) + sides.excluded.exclusions(world, root)
}

fn limited(service: Service, max_work: Size) -> Schema {
  world = service.world
  Schema.new(world.types, world.root, world.max_depth, service.declared(), max_work: max_work)
}

test "a request is too large just when it counts for more than the limit" (seed: u32) {
  var rng = random.new(seed)
  for service in draw_services(edit rng) {
    for items in [List<Item>()] + List.filled_by(5, _ => draw_accepted(edit rng, service)) {
      (text, work) = (text_of(items), work_of(items, service))
      expect limited(service, work).parse(text) == service.schema().parse(text)
      if work == 0 { continue }
      refusal = SelectionError { problem: :too_large, offset: 0, line: 1, column: 1 }
      expect limited(service, work - 1).parse(text) fails refusal
    }
  }
}

test "fields to hide count for what their exclusions do, and for no defaults" (seed: u32) {
  var rng = random.new(seed)
  for service in draw_services(edit rng) {
    (world, root) = (service.world, Place { record: service.world.root })
    for items in [List<Item>()] + List.filled_by(5, _ => service.draw_hidden(edit rng)) {
      (text, exclusions) = (text_of(items), as_exclusions(items))
      work = uses_in(exclusions, service, world.root)
        + Sides.of(exclusions, service, world.root).excluded.exclusions(world, root)
      expect limited(service, work).parse_hidden(text) == service.schema().parse_hidden(text)
      if work == 0 { continue }
      refusal = SelectionError { problem: :too_large, offset: 0, line: 1, column: 1 }
      expect limited(service, work - 1).parse_hidden(text) fails refusal
    }
  }
}

test "a standard form reads back with no work allowed, and the masks combine" (seed: u32) {
  var rng = random.new(seed)
  for service in draw_services(edit rng) {
    (schema, strict) = (service.schema(), limited(service, 0))
    drawn = schema.parse(text_of(draw_accepted(edit rng, service)))
    for mask in [drawn, drawn.without(drawn), strict.parse("**").without(drawn)] {
      expect strict.parse(mask.text()) == mask
    }
  }
}

test "a schema is refused for the first preset whose uses count for too much" (seed: u32) {
  var rng = random.new(seed)
  for service in draw_services(edit rng) {
    // Where every field is a default, the defaults count nothing toward `max_expansion`.
    (world, presets) = (service.world, service.declared())
    types = world.types.map(it => RecordType { ..it, defaults: it.fields.map(field => field.name) })
    counts = service.presets.map(it => uses_in(it.items, service, it.record))
    for limit in Set.of(counts + counts.map(count => max(count - 1, 0))) {
      at = counts.find_where(count => count > limit) else {
        expect Schema.new(types, world.root, world.max_depth, presets, limit, max_work: 0) succeeds
        continue
      }

      member = Member { record: presets[at].record, name: presets[at].name }
      refusal = SchemaError.preset_too_large(member, limit)
      expect Schema.new(types, world.root, world.max_depth, presets, limit) fails refusal
    }
  }
}
