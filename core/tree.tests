// The set of fields of a record { a, b { c, d }, e { f } }, with a bit for each plain field.
type Bits = u8 where it < 16

const paths: List<List<Size>> = [[0], [1, 0], [1, 1], [2, 0]]

fn plain(bits: Bits, bit: u8) -> Tree {
  if (bits & bit) == 0 { :nothing } else { :everything }
}

fn tree_of(bits: Bits) -> Tree {
  Tree.of([plain(bits, 1), Tree.of([plain(bits, 2), plain(bits, 4)]), Tree.of([plain(bits, 8)])])
}

test "a record that's wholly in or wholly out has no children" {
  expect tree_of(0) == :nothing
  expect tree_of(15) == :everything
  expect tree_of(6).child(1) == :everything
}

test "a tree has the fields that it was built from, and the records around them" {
  bits = u8(each(0..16))
  for at, path in paths { expect tree_of(bits).has(path) == (((bits >> at) & 1) == 1) }
  expect tree_of(bits).has([1]) == ((bits & 6) != 0)
}

test "trees combine as sets of bits do" {
  left = u8(each(0..16))
  right = u8(each(0..16))
  expect combine(:intersection, tree_of(left), tree_of(right), 2) == tree_of(left & right)
  expect combine(:union, tree_of(left), tree_of(right), 2) == tree_of(left | right)
  expect combine(:difference, tree_of(left), tree_of(right), 2) == tree_of(left & ~right)
}
