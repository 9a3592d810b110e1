// A term list: the numbers of the entries in a segment that have one term, such as `role=chef`.
import bitset { BitSet }
import bytes { Bytes }
import ./number_sets {
  bit_counts_are_right, is_ascending, lists_each_once, same_members_same_count,
}

pub type TermList = sparse(Ascending) | dense(BitSet)

pub TermList is Bytes

pub type Ascending { pub readonly entries: List<u32> }
  claim is_ascending(@entries)

pub Ascending is Bytes

// One skip costs about as much as reading this many entries in a row.
const skip_cost = 16

pub fn Ascending.new() -> Ascending {
  claim result.entries.is_empty()

  Ascending { entries: [] }
}

// An entry may have a term twice, as when a profile repeats a language, but it's listed once.
pub fn Ascending.add(edit self, entry: u32) {
  require if @entries.last() is some(last) { last <= entry }
  claim every other: u32 {
    @entries.has(other) == (other == entry or (old @entries).has(other))
  }

  if @entries.last() != entry { @entries.push(entry) }
}

// Chooses the smaller form: 32 bits for each listed entry, or one for each entry in the segment.
pub fn TermList.of(take listed: Ascending, entry_count: Size) -> TermList {
  claim every entry: Size { result.has(entry) == listed.has(entry) }

  if listed.entries.size * 32 <= entry_count { return :sparse(listed) }
  var set = BitSet()
  listed.add_to(edit set)
  :dense(set)
}

pub spec fn Ascending.has(self, entry: Int) -> Bool {
  any listed in @entries { listed == entry }
}

pub spec fn TermList.has(self, entry: Size) -> Bool {
  match self {
    :sparse(listed) => listed.has(entry)
    :dense(set) => set.has(entry)
  }
}

// Returns how many of the candidates are in the list.
pub fn TermList.count_among(self, candidates: BitSet) -> Size {
  claim every all: List<Size> {
    if bit_counts_are_right() and lists_each_once(all, candidates) {
      result == all.count(entry => candidates.has(entry) and @has(entry))
    }
  }

  match self {
    :sparse(listed) => {
      prove every all: List<Size> {
        if lists_each_once(all, candidates) {
          listed.entries.count(entry => candidates.has(entry))
            == all.count(entry => candidates.has(entry) and listed.has(entry))
        }
      } by {
        same_members_same_count(
          listed.entries,
          all,
          entry => candidates.has(entry),
          entry => candidates.has(entry) and listed.has(entry),
        )
      }

      listed.entries.count(entry => candidates.has(entry))
    }
    :dense(set) => set.count_shared(candidates)
  }
}

// Returns the candidates that are in the list, in order.
pub fn TermList.entries_among(self, candidates: BitSet) -> List<Size> {
  claim result.is_sorted()
  claim every entry: Size { result.has(entry) == (candidates.has(entry) and @has(entry)) }

  match self {
    :sparse(listed) =>
      listed.entries.map(entry => Size(entry)).filter(entry => candidates.has(entry))
    :dense(set) => {
      var found = copy set
      found.retain_all(candidates)
      found.list()
    }
  }
}

// Returns the candidates that are in at least one of the lists.
pub fn listed_among(lists: [TermList], candidates: BitSet) -> BitSet {
  claim every entry: Size {
    result.has(entry) == (candidates.has(entry) and any list in lists { list.has(entry) })
  }

  var found = BitSet()
  if is_worth_skipping(lists, candidates) {
    targets = candidates.list()
    for list in lists { list.skip_through(targets, edit found) }
  } else {
    found = union(lists)
    found.retain_all(candidates)
  }

  found
}

// Returns the entries that are in at least one of the lists.
pub fn union(lists: [TermList]) -> BitSet {
  claim every entry: Size {
    result.has(entry) == any list in lists { list.has(entry) }
  }

  var found = BitSet()
  for list in lists { list.add_to(edit found) }

  found
}

fn is_worth_skipping(lists: [TermList], candidates: BitSet) -> Bool {
  reading_cost = lists.sum(list => match list {
    :sparse(listed) => listed.entries.size
    :dense(set) => set.key().size
  })

  not lists.is_empty() and candidates.count() * skip_cost < reading_cost / lists.size
}

fn TermList.add_to(self, edit found: BitSet) {
  claim every entry: Size { found.has(entry) == ((old found).has(entry) or @has(entry)) }

  match self {
    :sparse(listed) => listed.add_to(edit found)
    :dense(set) => found.add_all(set)
  }
}

fn Ascending.add_to(self, edit found: BitSet) {
  claim every entry: Size { found.has(entry) == ((old found).has(entry) or @has(entry)) }

  for entry in @entries { found.add(entry) }
}

// Adds the targets that are in this list, without looking at most of the entries between them.
fn TermList.skip_through(self, targets: [Size], edit found: BitSet) {
  proved require targets.is_sorted()
  claim every entry: Size {
    found.has(entry) == ((old found).has(entry) or (targets.has(entry) and @has(entry)))
  }

  match self {
    :sparse(listed) => {
      var at = 0
      for target in targets {
        at = skip_to(listed.entries, at, target)
        if at < listed.entries.size and listed.entries[at] == target { found.add(target) }
      }
    }
    :dense(set) => for target in targets {
      if set.has(target) { found.add(target) }
    }
  }
}

// Returns the position of the first entry that's `target` or later. The stride doubles, so the cost
// is the logarithm of the distance from `start`.
fn skip_to(entries: [u32], start: Size, target: Size) -> Size {
  proved require start <= entries.size, entries.is_sorted()
  proved require every i in 0..start { entries[i] < target }
  claim result <= entries.size
  claim every i in 0..entries.size { (entries[i] < target) == (i < result) }

  var low = start, stride = 1
  while low + stride <= entries.size and entries[low + stride - 1] < target {
    low += stride
    stride *= 2
  }

  low + entries[low..min(low + stride, entries.size)].partition_point(entry => entry < target)
}
