// Parses field selections, such as `id,author(name),comments(*,-email)`, against a schema. The
// result is a mask: the set of plain fields that the selection names, however it was written.

pub module

// Clients write the text, so none may crash a service, overflow its stack or keep it in a loop.
must not panic
must terminate

part laws

import ./core/declaration
import ./core/expansion
import ./core/keys
import ./core/layout { Layout }
import ./core/meaning
import ./core/notation
import ./core/parser { Presets, Sign }
import ./core/selection as selections { Selection }
import ./core/paths { FieldPath, shape_of }
import ./core/printer
import ./core/problem
import ./core/tree { Operation, Tree, combine, fits, is_subset }
import ./core/trimmer
import ./core/trimming { Job }
import ./core/view { View }
import ./core/work { Budget }

pub type Field = declaration.Field
pub type RecordType = declaration.RecordType
pub type Preset = declaration.Preset
pub type SchemaError = declaration.SchemaError
pub type Member = problem.Member
pub type Problem = problem.Problem
pub type SelectionError = problem.SelectionError
pub type ResponseError = trimmer.ResponseError
pub type TextTooLong = printer.TextTooLong

// Declares a field that has no fields inside it.
pub fn plain(name: Str) -> Field { Field { name } }

// Declares a field that holds a record of the named type, or a list of them.
pub fn nested(name: Str, record: Str) -> Field { Field { name, record } }

// The record types of a service, as seen from one of them. Make it once, and use it for every
// request.
pub type Schema { layout: Frozen<Layout>, presets: Presets, max_work: Size }
  // Each stored preset means what its text says.
  claim @presets.are_true(@layout)

// Selections start at the type named `root`. `max_depth` is the most names that a path may have, so
// `author.name` needs 2. It can be from 1 to 100. A preset may use the presets that come before it.
// `max_expansion` is the most fields that one record's defaults may take to write out, and the
// most that the presets used in any one preset may.
// `max_work` is the most that one `parse` may write out for presets, defaults and `*`.
pub fn Schema.new(
  types: [RecordType],
  root: Str,
  max_depth: Int,
  presets: [Preset] = [],
  max_expansion: Size = 100_000,
  max_work: Size = 1_000_000,
) -> Schema fails SchemaError {
  // The schema has the types and presets that were declared, and no others.
  claim if succeeds { result.layout.is_declared_by(types, root, max_depth) }
  claim if succeeds {
    result.presets.definitions == meaning.definitions_of(presets, result.layout)
  }

  var schema = Schema {
    layout: Frozen.of(Layout.new(types, root, max_depth)),
    presets: Presets {},
    max_work,
  }

  expansion.check(schema.layout, max_expansion)
  for preset in presets { schema.add_preset(preset, max_expansion) }

  schema
}

fn Schema.add_preset(edit self, preset: Preset, max_expansion: Size) fails SchemaError {
  claim if succeeds {
    @presets.definitions == meaning.with_preset(old @presets.definitions, preset, @layout)
  }

  scope = @layout.scope_of(preset.record) else fail :unknown_type(preset.record)
  member = Member { record: preset.record, name: preset.name }
  if not declaration.is_name(preset.name) { fail :invalid_name(member) }
  if @presets.selections.has((scope.record, preset.name)) { fail :duplicate_name(member) }

  // Only the uses of earlier presets spend this.
  var budget = Budget { left: max_expansion }
  selection = parser.parse(preset.selection, :plus, @layout, @presets, scope, edit budget) catch e {
    if e.problem is :too_large { fail :preset_too_large(member, max_expansion) }
    fail :invalid_preset(member, e)
  }

  @presets.selections[(scope.record, preset.name)] = selection
  @presets.definitions = proof_only(meaning.with_preset(@presets.definitions, preset, @layout))
}

// Reads a client's selection. Blank text selects the defaults. Each record that's wanted gets its
// key too, unless the text excludes that.
pub fn Schema.parse(self, text: Str) -> Mask fails SelectionError {
  spec written = @term_in(text)

  claim if succeeds { identical(result.layout, @layout) and written is not none }

  // A typing mistake is never passed over. In an exclusion, it would leave the real field wanted.
  claim if succeeds and written is some(term) {
    meaning.is_known(term, Int(@layout.root.record), @layout)
  }

  // A field that the text excludes is never wanted, wherever the exclusion is written.
  claim if succeeds and written is some(term) {
    every path: FieldPath {
      if result.is_plain(path) and meaning.excludes(term, path.steps) { not result.has(path) }
    }
  }

  // The mask has each field that the text selects within the depth limit, each key of a record
  // around those that isn't excluded, and no other field.
  claim if succeeds and written is some(term) {
    every path: FieldPath {
      if result.is_plain(path) {
        result.has(path)
          == (path.steps.size <= @layout.root.levels and meaning.gives(term, path.steps, @layout))
      }
    }
  }

  // A record that the text itself names, and that starts from its defaults, has room for some.
  claim if succeeds and written is some(term) and notation.term_in(text) is some(own) {
    every record: FieldPath {
      if paths.is_path(record.steps, @layout, @layout.root)
          and meaning.opens(own, record.steps)
          and not meaning.includes_in(term, record.steps) {
        paths.has_room_for_defaults(record.steps, @layout.root.levels)
      }
    }
  }

  var budget = Budget { left: @max_work }
  selection = @read(text, :plus, edit budget)

  // This has to wait for the whole text, since a later group may choose something in the record.
  if selection.included.first_lost(@layout, @layout.root) is some(offset) {
    fail SelectionError.new(:too_deep(@layout.root.levels), text, offset)
  }

  proof if written is some(term) { selections.same_mask_as_term(selection, term, @layout) }
  Mask { layout: @layout, tree: selection.resolve(@layout, edit budget) }
}

// Reads a service's text as fields to hide, for `without` or a check of what a client asks for. The
// mask has what would be excluded if each top-level item had a "-" in front. So a record goes
// whole, no key is added, and blank text hides nothing.
pub fn Schema.parse_hidden(self, text: Str) -> Mask fails SelectionError {
  spec written = @term_in(text)

  claim if succeeds { identical(result.layout, @layout) and written is not none }

  // A typing mistake is never passed over, since it would leave the real field in view.
  claim if succeeds and written is some(term) {
    meaning.is_known(term, Int(@layout.root.record), @layout)
  }

  // The mask has each field within the depth limit that excluding the text would, and no other.
  claim if succeeds and written is some(term) {
    every path: FieldPath {
      if result.is_plain(path) {
        result.has(path)
          == (path.steps.size <= @layout.root.levels and meaning.excludes(:minus(term), path.steps))
      }
    }
  }

  var budget = Budget { left: @max_work }
  selection = @read(text, :minus, edit budget)
  Mask { layout: @layout, tree: selection.resolve_excluded(@layout, edit budget) }
}

// Reads a text from the root. Unlike a preset's, it may be blank, and then it names nothing.
fn Schema.read(self, text: Str, sign: Sign, edit budget: Budget) -> Selection fails SelectionError {
  if parser.is_blank(text) { return Selection {} }
  parser.parse(text, sign, @layout, @presets, @layout.root, edit budget)
}

// What a text says, with this schema's presets written out. It's none if the text breaks the
// grammar.
spec fn Schema.term_in(self, text: Str) -> notation.Term? {
  meaning.expanded(
    try notation.term_in(text),
    Int(@layout.root.record),
    @presets.definitions,
    @layout,
  )
}

// A set of a schema's fields. Masks that have the same fields are `==`.
pub type Mask { layout: Frozen<Layout>, tree: Tree }
  // Every mask fits its schema, however it was made.
  claim fits(@tree, shape_of(@layout, @layout.root))

// The claims below are about paths of the mask's schema, in these terms. `wants` claims to give the
// same answer as `has`.
spec fn Mask.has(self, path: FieldPath) -> Bool {
  paths.contains(@tree, path.steps, @layout, @layout.root)
}

spec fn Mask.is_plain(self, path: FieldPath) -> Bool {
  paths.is_plain_path(path.steps, @layout, @layout.root)
}

Mask is Equal

Mask is Shown {
  // Returns the standard form, which is the same for equal masks and reads back as this one.
  // It's good only for this schema: its `**` would take in any field that's declared later.
  fn text(self) -> Text {
    printer.print(@tree, @layout, max_bytes: none) catch _ { never }
  }
}

// Returns the whole standard form if it has at most `max_bytes` bytes. Use this for a client's
// mask, since a short selection can print as gigabytes. The work stops at the limit.
pub fn Mask.text_within(self, max_bytes: Size) -> Text fails TextTooLong {
  claim if succeeds { result.size <= max_bytes }

  printer.print(@tree, @layout, max_bytes)
}

// Returns whether the mask has the field at a dotted path, such as `author.name`. A record is
// wanted if any field inside it is, and nothing past the depth limit is wanted.
//
// It fails if the schema has no such path, so that a typing mistake doesn't just hide a field.
pub fn Mask.wants(self, path: Str) -> Bool fails SelectionError {
  spec asked = notation.path_in(path, @layout, @layout.root)

  claim succeeds == (asked is not none)
  claim if succeeds and asked is some(steps) { result == @has(FieldPath { steps }) }

  // No mask wants a path that has more names than the depth limit allows.
  claim if succeeds and result { path.count_of('.') < @layout.root.levels }

  proof if asked is some(steps) {
    paths.path_follows_route(@tree, steps, @layout, @layout.root)
    paths.room_goes_by_length(steps, @layout, @layout.root)
  }

  parser.parse_path(path, @layout).slots is some(slots) and @tree.has(slots)
}

// Returns the wanted fields of the record at a dotted path, one level down, in declared order. An
// empty path is the root. A record that isn't wanted, or is past the depth limit, has none.
//
// It fails as `wants` does, and also if the path leads to a plain field.
pub fn Mask.wanted_fields(self, path: Str = "") -> List<Field> fails SelectionError {
  spec asked = notation.record_path_in(path, @layout)

  claim succeeds == (asked is not none)

  // A field is listed exactly when `has` is true of its path.
  claim if succeeds and asked is some(steps) { view.is_listing(result, steps, @tree, @layout) }

  View.at(path, @tree, @layout).wanted_fields(@layout)
}

// Returns a JSON response with only the wanted fields, and no whitespace. The response is the
// record at `path`, which is read as `wanted_fields` reads it. Like any field that holds records,
// it may be an object, `null`, or a list of those or of further lists.
//
// A bad path is a SelectionError, and a bad response is a ResponseError. Neither is the client's
// fault.
pub fn Mask.trim(self, response: Str, path: Str = "") -> Text fails SelectionError | ResponseError {
  spec asked = notation.record_path_in(path, @layout)
  spec job = Job { text: response.bytes, mask: @tree, layout: @layout }

  claim succeeds == (asked is some(steps) and job.is_accepted(steps))

  // The answer has each member for which `has` is true of its path, and no other.
  claim if succeeds and asked is some(steps) { job.gives(result, steps) }

  trimmer.trim(response, View.at(path, @tree, @layout), @layout)
}

pub fn Mask.is_empty(self) -> Bool { @tree is :nothing }

// Two masks can be combined only if their schemas have the same types, keys, root and depth limit.
pub data DifferentSchemas {}

DifferentSchemas is Shown {
  fn text(self) -> Text { "the masks come from different schemas" }
}

// Returns the fields that both masks want.
pub fn Mask.intersect(self, other: Mask) -> Mask fails DifferentSchemas {
  claim fails == (@layout != other.layout)
  claim if succeeds {
    identical(result.layout, @layout) and every path: FieldPath {
      if @is_plain(path) { result.has(path) == (@has(path) and other.has(path)) }
    }
  }

  @combined(:intersection, other)
}

// Returns the fields that either mask wants. A mask doesn't remember its exclusions, so one that
// was written in just one of the selections has no effect on the other.
pub fn Mask.union(self, other: Mask) -> Mask fails DifferentSchemas {
  claim fails == (@layout != other.layout)
  claim if succeeds {
    identical(result.layout, @layout) and every path: FieldPath {
      if @is_plain(path) { result.has(path) == (@has(path) or other.has(path)) }
    }
  }

  @combined(:union, other)
}

// Returns the fields that this mask wants and the other doesn't.
pub fn Mask.without(self, other: Mask) -> Mask fails DifferentSchemas {
  claim fails == (@layout != other.layout)
  claim if succeeds {
    identical(result.layout, @layout) and every path: FieldPath {
      if @is_plain(path) { result.has(path) == (@has(path) and not other.has(path)) }
    }
  }

  @combined(:difference, other)
}

// Returns whether the other mask wants every field that this one does.
pub fn Mask.is_subset_of(self, other: Mask) -> Bool fails DifferentSchemas {
  claim fails == (@layout != other.layout)
  claim if succeeds {
    result == every path: FieldPath {
      if @is_plain(path) and @has(path) { other.has(path) }
    }
  }

  if @layout != other.layout { fail DifferentSchemas {} }
  proof paths.same_layouts_agree(@layout, other.layout)
  proof paths.within_by_paths(@tree, other.tree, @layout)
  proof paths.fitting_trees_are_alike(@tree, other.tree, @layout, @layout.root)
  is_subset(@tree, other.tree, @layout.root.levels)
}

fn Mask.combined(self, operation: Operation, other: Mask) -> Mask fails DifferentSchemas {
  if @layout != other.layout { fail DifferentSchemas {} }
  proof paths.same_layouts_agree(@layout, other.layout)
  proof paths.fitting_trees_are_alike(@tree, other.tree, @layout, @layout.root)
  fields = combine(operation, @tree, other.tree, @layout.root.levels)
  proof paths.combination_by_paths(fields, operation, @tree, other.tree, @layout)
  Mask { layout: @layout, tree: fields }
}
