fn list_of(entries: [Size], entry_count: Size) -> TermList {
  var listed = Ascending()
  for entry in entries { listed.add(u32(entry)) }
  TermList.of(listed, entry_count)
}

fn multiples(step: Size, end: Size) -> List<Size> { List.filled_by(end / step, i => i * step) }

test "a common term is a bitmap, and a rare one is a list with no repeats" {
  expect list_of([1, 5], 8) is :dense(_)
  expect list_of([1, 1, 5], 64) is :sparse(listed) and listed.entries == [1, 5]
}

data UncheckedList is Bytes { entries: List<u32> }

test "a list is only read if its entries ascend" {
  for entries in [[1, 2, 5], [1, 5, 5], [5, 1, 7]] {
    stored = bytes.encode(UncheckedList { entries: entries.map(entry => u32(entry)) })
    expect (bytes.try_decode<Ascending>(stored) is not none) == (entries == [1, 2, 5])
  }
}

test "skipping and reading find the same entries" {
  end = 60_000
  lists = [list_of(multiples(3, end), end), list_of(multiples(40, end), end), list_of([], end)]
  step = each(1, 7, 3001, 5020)
  candidates = BitSet.of(multiples(step, end))
  expect is_worth_skipping(lists, candidates) == (step > 3000)
  expect listed_among(lists, candidates).list()
    == candidates.list().filter(entry => entry % 3 == 0 or entry % 40 == 0)
}

test "either form gives the candidates that it lists, in order" {
  list = list_of([1, 5, 70], each(80, 8000))
  expect list.entries_among(BitSet.of([70, 2, 1, 79])) == [1, 70]
}

test "a skip lands on the first entry at or after its target" {
  entries = List.filled_by(each(0..20), i => u32(2 * i + 1))
  for target in 0..44 {
    expected = entries.count(entry => entry < target)
    for start in 0..=expected { expect skip_to(entries, start, target) == expected }
  }
}

// The claims suppose this, as `bit_counts_are_right`.
test "a bitmap's counts have each member once" (listed: List<u8>, candidates: List<u8>) {
  set = BitSet.of(listed.map(entry => Size(entry)))
  expect set.count() == Set.of(listed).size
  expect set.count_shared(BitSet.of(candidates.map(entry => Size(entry))))
    == Set.of(listed).count(entry => candidates.has(entry))
}
