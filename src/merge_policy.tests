import bitset { BitSet }
import ./extents { Extent }

fn listing(row_count: Size, deleted: Size = 0) -> Listing {
  footer = Extent { at: 0, size: 0, checksum: 0 }
  Listing { number: row_count, footer, row_count, deleted: BitSet().complement(deleted) }
}

test "small segments are merged with each other, and not with a large one" {
  expect next_merge([], 3) is none
  expect next_merge([listing(900), listing(3), listing(8), listing(2)], 3) is none
  expect next_merge([listing(900), listing(3), listing(8), listing(2), listing(5)], 3)
    == [listing(3), listing(8), listing(5)]
}

test "a segment is rewritten once most of it is deleted" {
  expect next_merge([listing(10, deleted: 5)], 3) is none
  expect next_merge([listing(10, deleted: 6)], 3) == [listing(10, deleted: 6)]
}
