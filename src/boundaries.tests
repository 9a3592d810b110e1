fn blocks_with(child_counts: [Size]) -> Boundaries {
  var boundaries = Boundaries()
  for count in child_counts { boundaries.add_block(count) }
  boundaries
}

test "children lead to their own parent, and back" {
  boundaries = blocks_with([3, 0, 1])
  expect boundaries.parents.list() == [3, 4, 6]
  expect boundaries.parents_of(BitSet.of([0, 2, 5])).list() == [3, 6]
  expect boundaries.children_of(BitSet.of([3, 4])).list() == [0, 1, 2]
}

test "a parent is listed once, however many of its children are given" {
  expect blocks_with([3, 0, 130, 1]).list_parents([0, 2, 5, 64, 134]) == [3, 135]
}

test "a parent isn't the child of the next one" {
  expect blocks_with([0, 0, 1]).parents_of(BitSet.of([0, 1])).is_empty()
  expect blocks_with([0, 0, 1]).list_parents([0, 1]).is_empty()
}

type ChildCounts = List<u8> where it.size <= 20

test "blocks may span several words of the bitmap" (child_counts: ChildCounts) {
  boundaries = blocks_with(child_counts.map(count => Size(count)))
  var start = 0
  for count in child_counts {
    children = List.filled_by(count, i => Size(start + i))
    parent = start + count
    expect boundaries.children_of(BitSet.of([parent])).list() == children
    for child in children {
      expect boundaries.parents_of(BitSet.of([child])).list() == [parent]
    }

    start = parent + 1
  }
}
