// How long each job in a segment lasted. That's worked out from the term lists for `months`, so
// adding up experience reads no blocks.
import bitset { BitSet }
import ./boundaries { Boundaries }
import ./segment { Segment }
import ./term_list { TermList }
import ./terms { Field }

// A certificate or a profile's own entry has 0.
pub type JobMonths { by_entry: List<u16> }

pub spec fn JobMonths.at(self, entry: Int) -> Int { @by_entry.get(entry) else 0 }

// This is for a query that adds nothing up.
pub fn JobMonths.unread() -> JobMonths { JobMonths { by_entry: [] } }

pub fn JobMonths.load(source: Segment, blocks: Boundaries) -> JobMonths {
  var by_entry = List.filled(blocks.entry_count, u16(0))
  for (term, list) in source.terms_in(Field.months.all_terms()) {
    months = Field.months.number_in(term) else panic("a term for months has a number")
    fill(edit by_entry, list, months)
  }

  JobMonths { by_entry }
}

fn fill(edit by_entry: List<u16>, list: TermList, months: u16) {
  match list {
    :sparse(listed) => for entry in listed.entries { by_entry[entry] = months }
    :dense(set) => for entry in set.list() { by_entry[entry] = months }
  }
}

// Adds up those of the `jobs` that are this parent's own.
pub fn JobMonths.add_up(self, jobs: BitSet, parent: Size, blocks: Boundaries) -> Size {
  var sum = 0
  for child in blocks.block_start(parent)..parent {
    if jobs.has(child) { sum += @by_entry[child] }
  }

  sum
}
