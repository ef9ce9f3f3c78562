// Writes a set of fields in the standard form.
import ./layout { Layout, Scope, SlotCounter }
import ./paths { field_has_slot, shape_of }
import ./tree { Tree, fits }

// A standard form has more bytes than the caller allowed.
pub data TextTooLong { max_bytes: Size }

TextTooLong is Shown {
  fn text(self) -> Text {
    "the mask's standard form is longer than max_bytes, {@max_bytes}"
  }
}

// `max_bytes` is none if there's no limit.
pub fn print(tree: Tree, layout: Layout, max_bytes: Size?) -> Text fails TextTooLong {
  proved require fits(tree, shape_of(layout, layout.root))
  claim if max_bytes is some(limit) { fails or result.size <= limit } else { succeeds }

  var printer = Printer { max_bytes }

  // Empty text would read back as the defaults.
  if tree is :nothing { printer.add("-*") } else { printer.fields(tree, layout, layout.root) }
  take printer.out
}

type Printer { max_bytes: Size?, out: Text = "" }
  claim @max_bytes is not some(limit) or @out.size <= limit

// All of the text goes through here, so the work stops at the limit.
fn Printer.add(edit self, piece: Str) fails TextTooLong {
  if @max_bytes is some(max_bytes) and piece.size > max_bytes - @out.size {
    fail TextTooLong { max_bytes }
  }

  @out.add(piece)
}

fn Printer.fields(edit self, tree: Tree, layout: Layout, scope: Scope) fails TextTooLong {
  proved require layout.has(scope) and fits(tree, shape_of(layout, scope))
  decreases scope.levels
  claim @max_bytes == old @max_bytes and (succeeds or @max_bytes is not none)

  // Spelling out all of a recursive type could take millions of names. A flat record is short.
  if tree is :everything {
    return @add(layout.record(scope).outline.flat_names(scope.levels) else "**")
  }

  fields = layout.record(scope).fields
  start = @out.size
  var slots = SlotCounter {}
  for at, field in fields {
    // Printing has no other claim that each child is printed under its own name.
    invariant slots.count == layout.slots_before(scope, at)

    slot = slots.next(field, scope) else continue
    proof field_has_slot(layout, scope, at, fields.size)
    child = tree.child(slot)
    if child is :nothing and not field.is_key { continue }

    if @out.size > start { @add(",") }

    // A missing key has to be excluded, or it would come back when the text is read.
    if child is :nothing {
      @add("-")
      @add(field.name)
      continue
    }

    @add(field.name)
    if scope.inside(field) is some(inside) {
      @add("(")
      @fields(child, layout, inside)
      @add(")")
    }
  }
}
