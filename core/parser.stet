// Reads the notation, and looks up each name as it goes, so the first mistake is the one reported.
//
//     list = item ("," item)*
//     item = term | "-" term
//     term = "*" | "**" | "@" name | name | name "." term | name "(" list ")"
part parser_rules

import scan
import ./declaration { name_enders, whitespace }
import ./layout { Layout, RecordId, Scope }
import ./meaning { Definition, definition_of, expanded, is_known }
import ./notation {
  Reading, Term, after_name, after_space, first_name, path_in, read_group, read_item, read_list,
  read_more, read_term, term_in,
}
import ./paths { Step, has_room, route_of, scope_after }
import ./selection as selections { Selection }
import ./problem { Member, Problem, SelectionError }
import ./work { Budget }

// The presets that have been read so far, by record type and name.
pub data Presets {
  selections: Map<(RecordId, Text), Selection> = Map(),
  // What their texts say.
  definitions: ProofOnly<List<Definition>> = proof_only([]),
}

const no_presets = Presets {}

// What stands before a part of a text. It's :minus all the way through an exclusion.
pub type Sign = plus | minus

type Parser { input: scan.Scanner, layout: read Layout, presets: read Presets, budget: Budget }

// `Str.is_blank` would also accept a no-break space, which can be the name of a field.
pub fn is_blank(text: Str) -> Bool {
  claim result == after_space(text).is_empty()

  text.skip(0, whitespace) == text.size
}

// Reads a whole text, which can't be blank. With :minus, it's read as if it all followed one "-".
pub fn parse(
  text: Str,
  sign: Sign,
  layout: Layout,
  presets: Presets,
  scope: Scope,
  edit budget: Budget,
) -> Selection fails SelectionError {
  proved require layout.has(scope)
    and scope.levels <= layout.root.levels
    and presets.are_true(layout)
  claim if succeeds {
    term_in(text) is some(term)
      and presets.reads_as(result, sign.before(term), layout, scope)
      and result.watches_names(sign.before(term), layout, scope)
  }

  var parser = Parser { input: scan.new(text), layout, presets, budget }
  selection = parser.list(scope, sign)
  budget = parser.budget
  end = parser.next_offset()
  if parser.input.eat(")") { fail parser.error(:unopened_group, end) }
  if not parser.input.is_at_end() { fail parser.error(:expected_comma, end) }
  if sign is :plus { return selection }

  spec written = parser.expanded(term_in(text) else :blank, scope)
  proof selections.exclusion_means(selection, written, layout, scope)
  selection.negated()
}

// The field that a dotted path leads to.
pub data Target {
  // Its path in a Tree. That's none if the depth limit leaves it out of every mask.
  slots: List<Size>?,
  // The record that declares it, and its position there.
  scope: Scope,
  at: Size,
  // Where the path's last name starts.
  offset: Size,
}

// Reads one dotted path.
pub fn parse_path(text: Str, layout: Layout) -> Target fails SelectionError {
  spec whole = path_in(text, layout, layout.root)

  claim succeeds == (whole is not none)
  claim if succeeds and whole is some(path) {
    result.slots
      == if has_room(path, layout.root) { some(route_of(path, layout, layout.root)) } else { none }
  }

  claim if succeeds and whole is some(path) { result.is_end_of(path, layout, layout.root) }

  var parser = Parser {
    input: scan.new(text),
    layout,
    presets: no_presets,
    budget: Budget { left: 0 },
  }

  var scope = layout.root, slots = List<Size>(), is_within_limit = true
  loop {
    spec rest = path_in(parser.input.rest, layout, scope)

    decreases parser.input.remaining()
    invariant layout.has(scope)
      and identical(parser.layout, layout)
      and (whole is none) == (rest is none)
    invariant if whole is some(path) and rest is some(left) {
      has_room(path, layout.root) == (is_within_limit and has_room(left, scope))
        and if is_within_limit {
          route_of(path, layout, layout.root) == slots + route_of(left, layout, scope)
        }
    }

    invariant if whole is some(path) and rest is some(left) {
      path[path.size - 1] == left[left.size - 1]
        and scope_after(path, layout.root) == scope_after(left, scope)
    }

    spec unread = rest
    offset = parser.next_offset()
    at = parser.field_position(scope)
    if layout.slot(scope, at) is some(slot) { slots.push(slot) } else { is_within_limit = false }

    dot = parser.next_offset()
    if parser.input.is_at_end() {
      // The last name is the whole of what was left.
      prove unread is some(left)
        and left == [Step { at, field: layout.fields_in(scope)[at] }]
        and route_of(left, layout, scope) == [layout.slots_before(scope, at)]
        and has_room(left, scope) == scope.has_room_for(left[0].field)
      return Target { slots: if is_within_limit { slots } else { none }, scope, at, offset }
    }

    if not parser.input.eat(".") { fail parser.error(:expected_dot, dot) }
    spec outer = scope
    scope = parser.scope_inside(scope, at, dot)
    prove if unread is some(left) {
      left[0].at == at
        and left[0].field == layout.fields_in(outer)[at]
        and path_in(parser.input.rest, layout, scope) == some(left[1..])
        and route_of(left, layout, outer)
          == [layout.slots_before(outer, at)] + route_of(left[1..], layout, scope)
    }
  }
}

// Each "." or "(" uses up a level, in at most four calls, and `term` fails when none is left.
fn Parser.list(edit self, scope: Scope, sign: Sign) -> Selection fails SelectionError {
  spec whole = read_list(old @input.rest)

  proved require @can_read(scope)
  decreases 4 * scope.levels + 2
  claim @input.remaining() <= old @input.remaining()
  claim if succeeds { @has_read(whole, result, scope, sign) }

  spec var so_far = term_of(read_item(@input.rest))
  var selection = @item(scope, sign)
  while @eat_token(",") {
    invariant identical(whole, read_more(so_far, @input.rest))
      and @presets.reads_as(selection, so_far, @layout, scope)
    invariant selection.watches_names(sign.before(so_far), @layout, scope)

    spec written = term_of(read_item(@input.rest))
    item = @item(scope, sign)
    spec (earlier, added) = (selection, item)
    selection.add(item, scope.levels)
    proof selections.sum_means(
      selection,
      earlier,
      added,
      @expanded(so_far, scope),
      @expanded(written, scope),
      @layout,
      scope,
    )
    proof if sign is :plus {
      selections.sum_watches(selection, earlier, added, so_far, written, @layout, scope)
    }

    spec so_far = :both(so_far, written)
  }

  selection
}

fn Parser.item(edit self, scope: Scope, sign: Sign) -> Selection fails SelectionError {
  proved require @can_read(scope)
  decreases 4 * scope.levels + 1
  claim @input.remaining() <= old @input.remaining()
  claim if succeeds { @has_read(read_item(old @input.rest), result, scope, sign) }

  start = @next_offset()
  if not @input.eat("-") { return @term(scope, sign) }

  // In `-author(*,-name)`, the name would have to come back, and an exclusion always wins.
  if sign is :minus { fail @error(:nested_exclusion, start) }
  spec written = term_of(read_term(@input.rest))
  term = @term(scope, :minus)
  proof selections.exclusion_means(term, @expanded(written, scope), @layout, scope)
  term.negated()
}

fn Parser.term(edit self, scope: Scope, sign: Sign) -> Selection fails SelectionError {
  proved require @can_read(scope)
  decreases 4 * scope.levels
  claim @input.remaining() <= old @input.remaining()
  claim if succeeds { @has_read(read_term(old @input.rest), result, scope, sign) }

  start = @next_offset()
  if @input.eat("@") { return @preset(scope, sign, start) }
  if @input.eat("*") {
    if scope.levels == 0 { fail @too_deep(start) }
    proof selections.wildcards_mean(@layout, scope)
    proof selections.nothing_to_watch(Selection.of(:each_field), :star, @layout, scope)
    proof selections.nothing_to_watch(Selection.of(:everything), :stars, @layout, scope)
    return Selection.of(if @input.eat("*") { :everything } else { :each_field })
  }

  at = @field_position(scope)
  if scope.levels == 0 { fail @too_deep(start) }

  field = @layout.record(scope).fields[at]
  opener = @next_offset()
  is_dotted = @input.eat(".")
  if is_dotted or @input.eat("(") {
    inside = @scope_inside(scope, at, opener)
    spec written = term_of(if is_dotted { read_term(@input.rest) } else { read_group(@input.rest) })
    inner = if is_dotted { @term(inside, sign) } else { @group(inside, sign, opener) }
    spec picked = inner
    outer = inner.under(at, start)
    proof selections.inside_means(
      outer,
      at,
      start,
      picked,
      @expanded(written, inside),
      @layout,
      scope,
    )
    proof if sign is :plus {
      selections.inside_watches(outer, at, start, picked, written, @layout, scope)
    }

    return outer
  }

  // The client asked for this record by name, so it mustn't silently come out empty.
  if sign is :plus and field.default_depth > scope.levels { fail @too_deep(start) }
  named = Selection.of(:defaults).under(at, start)
  proof selections.field_means(named, at, start, @layout, scope)
  proof selections.field_watches(named, at, @layout, scope)
  named
}

// Reads the name after the "@" at `start`, and returns what the preset's own text would give here.
fn Parser.preset(edit self, scope: Scope, sign: Sign, start: Size) -> Selection
    fails SelectionError {
  spec reading = Reading {
    term: :preset(first_name(old @input.rest)),
    rest: after_name(old @input.rest),
  }

  proved require @can_read(scope)
  claim @input.remaining() <= old @input.remaining()
  claim if succeeds { @has_read(reading, result, scope, sign) }

  name = @name()
  preset = @presets.selections.get((scope.record, name)) else {
    member = Member { record: @layout.record(scope).name, name }
    fail @error(:unknown_preset(member), start)
  }

  if scope.levels == 0 { fail @too_deep(start) }
  if sign is :minus and not preset.excluded.is_empty() { fail @error(:nested_exclusion, start) }
  kept = preset.cut(scope.levels, edit @budget)
  proof selections.cut_means(
    kept,
    preset,
    @expanded(reading.term, scope),
    @layout,
    Scope { record: scope.record, levels: @layout.root.levels },
    scope,
  )
  kept
}

// Reads the rest of a group whose "(" was at `opener`.
fn Parser.group(edit self, scope: Scope, sign: Sign, opener: Size) -> Selection
    fails SelectionError {
  proved require @can_read(scope)
  decreases 4 * scope.levels + 3
  claim @input.remaining() <= old @input.remaining()
  claim if succeeds { @has_read(read_group(old @input.rest), result, scope, sign) }

  selection = @list(scope, sign)
  if @eat_token(")") { return selection }
  if @input.is_at_end() { fail @error(:unclosed_group, opener) }
  fail @error(:expected_comma, @input.offset())
}

// Reads a field's name, and returns its position in the record.
fn Parser.field_position(edit self, scope: Scope) -> Size fails SelectionError {
  spec name_here = first_name(after_space(old @input.rest))
  spec found = (old @layout).fields_in(scope).find_where(field => field.name == name_here)

  proved require @layout.has(scope)
  claim @input.remaining() <= old @input.remaining()
  claim succeeds == (found is not none)
  claim if succeeds {
    found == some(result) and @input.rest == after_name(after_space(old @input.rest))
  }

  start = @next_offset()
  name = @name()
  if name.is_empty() or name.starts_with("-") { fail @error(:expected_field, start) }

  record = @layout.record(scope)
  record.positions.get(name)
    else fail @error(:unknown_field(Member { record: record.name, name }), start)
}

// Returns the scope that the "." or "(" at `opener` leads into.
fn Parser.scope_inside(self, scope: Scope, at: Size, opener: Size) -> Scope fails SelectionError {
  proved require at < @layout.fields_in(scope).size

  record = @layout.record(scope)
  field = record.fields[at]
  scope.inside(field)
    else fail @error(:no_children(Member { record: record.name, name: field.name }), opener)
}

// Skips whitespace, and returns where the next token starts.
fn Parser.next_offset(edit self) -> Size {
  claim @input.rest == after_space(old @input.rest)
  claim @input.remaining() <= old @input.remaining()

  @input.skip_while(whitespace)
  @input.offset()
}

fn Parser.eat_token(edit self, token: Str) -> Bool {
  claim @input.remaining() <= old @input.remaining() - if result { token.size } else { 0 }

  _ = @next_offset()
  @input.eat(token)
}

fn Parser.name(edit self) -> Str {
  claim result == first_name(old @input.rest) and @input.rest == after_name(old @input.rest)
  claim @input.remaining() <= old @input.remaining()

  @input.eat_until_one_of(name_enders)
}

fn Parser.too_deep(self, offset: Size) -> SelectionError {
  @error(:too_deep(@layout.root.levels), offset)
}

fn Parser.error(self, take problem: Problem, offset: Size) -> SelectionError {
  SelectionError.new(problem, @input.text, offset)
}
