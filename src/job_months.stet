// How long each job in a segment lasted. That's worked out from the term lists for `months`, so
// adding up experience reads no blocks.
import bitset { BitSet }
import ./boundaries { Boundaries }
import ./contents { Contents }
import ./entries { Entry, are_lists_in, has_term_at }
import ./segment { Segment }
import ./term_list { TermList }
import ./terms { Field }

// A certificate or a profile's own entry has 0.
pub type JobMonths { by_entry: List<u16> }

pub spec fn JobMonths.at(self, entry: Int) -> Int { @by_entry.get(entry) else 0 }

pub spec fn JobMonths.are_of(self, entries: [Entry]) -> Bool {
  every number, entry in entries { @at(number) == months_in(entry) }
}

spec fn months_in(entry: Entry) -> Int {
  if entry is :job(job) { job.months } else { 0 }
}

// This is for a query that adds nothing up.
pub fn JobMonths.unread() -> JobMonths { JobMonths { by_entry: [] } }

pub fn JobMonths.load(source: Segment, blocks: Boundaries) -> JobMonths {
  claim every contents: Contents {
    entries = contents.entries(source.number)
    if succeeds and contents.index_reads_back() and blocks.entry_count == entries.size {
      result.are_of(entries)
    }
  }

  JobMonths.of(source.terms_in(Field.months.all_terms()), blocks.entry_count)
}

fn JobMonths.of(lists: [(Text, TermList)], entry_count: Size) -> JobMonths {
  claim every contents: Contents, number: Size {
    entries = contents.entries(number)
    if are_lists_in(Field.months.all_terms(), lists, entries) and entry_count == entries.size {
      result.are_of(entries)
    }
  } by {
    prove every i, entry in contents.entries(number) { result.at(i) == months_in(entry) } by {
      is_listed_under_its_months(lists, contents.entries(number), i)
    }
  }

  var by_entry = List.filled(entry_count, u16(0))
  for at, (term, list) in lists {
    invariant every entry in 0..entry_count {
      (by_entry[entry] == 0 and every i in 0..at { not lists[i].1.has(entry) }) or any i in 0..at {
        lists[i].1.has(entry) and Field.months.number_in(lists[i].0) == by_entry[entry]
      }
    }

    months = Field.months.number_in(term) else panic("a term for months has a number")
    fill(edit by_entry, list, months)
  }

  JobMonths { by_entry }
}

fn fill(edit by_entry: List<u16>, list: TermList, months: u16) {
  claim by_entry.size == old by_entry.size
  claim every entry in 0..by_entry.size {
    by_entry[entry] == if list.has(entry) { months } else { (old by_entry)[entry] }
  }

  match list {
    :sparse(listed) => for entry in listed.entries { by_entry[entry] = months }
    :dense(set) => {
      listed = set.list()
      for at, entry in listed {
        invariant by_entry.size == old by_entry.size and every other in 0..by_entry.size {
          by_entry[other] == if listed[..at].has(other) { months } else { (old by_entry)[other] }
        }

        by_entry[entry] = months
      }
    }
  }
}

pub spec fn JobMonths.share_of(
  self,
  child: Int,
  jobs: BitSet,
  parent: Size,
  blocks: Boundaries,
) -> Int {
  if 0 <= child < parent and blocks.is_parent_of(parent, child) and jobs.has(child) {
    @at(child)
  } else {
    0
  }
}

pub spec fn JobMonths.sum_of(self, jobs: BitSet, parent: Size, blocks: Boundaries) -> Int {
  range_list(0, parent).sum(child => @share_of(child, jobs, parent, blocks))
}

// Adds up those of the `jobs` that are this parent's own.
pub fn JobMonths.add_up(self, jobs: BitSet, parent: Size, blocks: Boundaries) -> Size {
  claim result == @sum_of(jobs, parent, blocks)

  if not blocks.parents.has(parent) { return 0 }
  var sum = 0
  for child in blocks.block_start(parent)..parent {
    invariant sum == range_list(0, child).sum(other => @share_of(other, jobs, parent, blocks))

    if jobs.has(child) { sum += @by_entry[child] }
  }

  sum
}

proof fn a_term_for_months_reads_back(months: u16) {
  term = Field.months.number_term(months)
  claim Field.months.all_terms().covers(term)
  claim Field.months.number_in(term) == months
}

proof fn no_other_term_is_for_months(entry: Entry, term: Text) {
  require Field.months.all_terms().covers(term), entry.has_term(term)
  claim entry is :job(job) and term == Field.months.number_term(job.months)

  prove term.size > 0 and term[0] == 'm'
}

proof fn is_listed_under_its_months(lists: [(Text, TermList)], entries: [Entry], number: Size) {
  require are_lists_in(Field.months.all_terms(), lists, entries), number < entries.size
  claim entries[number] is not :job(_) or any pair in lists { pair.1.has(number) }
  claim every pair in lists {
    if pair.1.has(number) {
      entries[number] is :job(job) and Field.months.number_in(pair.0) == job.months
    }
  } by {
    no_other_term_is_for_months(entries[number], pair.0)
  }

  if entries[number] is :job(job) { a_term_for_months_reads_back(job.months) }
}
