// Sets of numbers as ascending lists, and their sizes, for claims.
import bitset { BitSet }

// This one isn't a spec function, since a term list is also tested against it as it's read.
pub fn is_ascending<T: Ordered>(numbers: [T]) -> Bool {
  every i in 1..numbers.size { numbers[i - 1] < numbers[i] }
}

// Whether `all` has each member of the set once. It may have other numbers too.
pub spec fn lists_each_once(all: [Size], set: BitSet) -> Bool {
  is_ascending(all) and every number: Size {
    if set.has(number) { all.has(number) }
  }
}

// The library claims nothing of its counts, so this is supposed, and tested. Counting by `list`
// can be proved, but takes twice as long on a search that matches everyone.
pub spec fn bit_counts_are_right() -> Bool {
  (every BitSet.count(set) returned size { is_overlap(size, set, set) })
    and every BitSet.count_shared(set, other) returned size { is_overlap(size, set, other) }
}

spec fn is_overlap(size: Size, set: BitSet, other: BitSet) -> Bool {
  every all: List<Size> {
    if lists_each_once(all, other) {
      size == all.count(number => other.has(number) and set.has(number))
    }
  }
}

pub proof fn same_members_same_count(
  a: [Size],
  b: [Size],
  in_a: fn(Size) -> Bool,
  in_b: fn(Size) -> Bool,
) {
  require is_ascending(a), is_ascending(b)
  require every number in a {
    if in_a(number) { b.has(number) and in_b(number) }
  }

  require every number in b {
    if in_b(number) { a.has(number) and in_a(number) }
  }

  decreases a.size + b.size
  claim a.count(in_a) == b.count(in_b)

  if a.last() is some(last_a) and b.last() is some(last_b) {
    same_members_same_count(
      if last_a >= last_b { a[..a.size - 1] } else { a },
      if last_b >= last_a { b[..b.size - 1] } else { b },
      in_a,
      in_b,
    )
  }
}
