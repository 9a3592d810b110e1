// Runs a query on each segment of a snapshot, and puts the answers together.
import bitset { BitSet }
import cli
import json { Json }
import ./boundaries { Boundaries }
import ./contents { Contents }
import ./entries { Entry, are_lists_in, entries_of, marks_parents }
import ./meaning {
  is_plan_for, rows_match_as_their_profiles_do, satisfies, stand_for, lists_stand_for_their_range,
}
import ./manifest { Listing }
import ./matching { Plan }
import ./profile { Certificate, Job, Label, Profile }
import ./query { Query }
import ./segment { Segment }
import ./snapshot { Part, Snapshot }
import ./term_list { TermList }
import ./terms { Field, TermRange }

// What candidates can be counted by. Each is a field of the profile's own entry, and not of its
// children, so that a candidate counts once however many of their jobs match.
pub table Facet | field: Field {
  language      | :language
  home_port     | :home_port
}

pub Facet is cli.Cli { home_port as "port" }

pub data Request {
  query: Query,
  facets: List<Facet> = [],
  limit: Size,
  after: Text? = none,  // only candidates with a later id are shown, though all are counted
}

pub data Results {
  total: Size = 0,
  candidates: List<Candidate> = [],        // in the order of their ids
  counts: Map<Text, List<Count>> = Map(),  // for each facet, with the commonest value first
}

pub data Count { value: Text, candidates: Size }

pub Results is Json

pub data Candidate {
  id: Label,
  name: Label,
  home_port: Label,
  languages: List<Label>,
  matching_jobs: List<Job>,
  matching_certificates: List<Certificate>,
}

pub Candidate is Json { home_port as "port" }

pub fn run(store: Snapshot, request: Request) -> Results {
  var results = Results {}
  var tallies = Map.of(request.facets, facet => (facet.field, Map<Text, Size>()))
  for part in store.parts {
    matches = Matches.find(part, request.query)
    results.total += matches.hits.count()
    results.candidates.append(matches.first_candidates(request.after, request.limit))
    results.candidates.sort_by(candidate => candidate.id[..])
    results.candidates.truncate(request.limit)
    for field, edit tally in tallies { matches.count_by(field, edit tally) }
  }

  for field, tally in tallies { results.counts[field.word] = commonest_first(tally) }
  results
}

fn commonest_first(tally: Map<Text, Size>) -> List<Count> {
  counts = tally.map((value, candidates) => Count { value, candidates })
  counts.sorted_by(count => (-count.candidates, count.value[..]))
}

// What a query found in one segment.
type Matches {
  segment: read Segment,
  plan: Plan,
  blocks: Boundaries,
  parent_of_row: List<Size>,
  hits: BitSet,  // the entries of the live profiles that match
}

// Whether this row holds a live profile that the query asks for.
spec fn is_match(contents: Contents, listing: Listing, row: Size, asked: Query) -> Bool {
  contents.live_at(listing, row) is some(profile) and satisfies(:parent(profile), asked)
}

// The hits are exactly the rows that match, and each row's entry is that of its own profile.
spec fn Matches.answer(self, contents: Contents, listing: Listing, asked: Query) -> Bool {
  entries = contents.entries(listing.number)
  @segment.number == listing.number
    and marks_parents(@blocks, entries)
    and is_plan_for(@plan, asked, entries)
    and @parent_of_row.size == listing.row_count
    and contents.rows(listing.number).size == listing.row_count
    and every row, profile in contents.rows(listing.number) {
      entries.get(@parent_of_row[row]) == Entry.parent(profile)
        and @hits.has(@parent_of_row[row]) == is_match(contents, listing, row, asked)
    }
}

fn Matches.find(part: Part, asked: Query) -> Matches {
  from part
  claim every contents: Contents {
    if succeeds and contents.index_reads_back() { result.answer(contents, part.listing, asked) }
  }

  blocks = part.segment.boundaries()
  parent_of_row = blocks.parents.list()
  live = live_parents(blocks, parent_of_row, part.listing)
  plan = plan_for(asked, part.segment)
  hits = matching.select(plan, blocks, live)
  prove every contents: Contents {
    profiles = contents.rows(part.listing.number)
    if contents.index_reads_back() {
      parent_of_row.size == profiles.size and every row, profile in profiles {
        entries_of(profiles).get(parent_of_row[row]) == Entry.parent(profile)
          and matching.meets(parent_of_row[row], plan, blocks) == satisfies(:parent(profile), asked)
      }
    }
  } by {
    if contents.index_reads_back() {
      rows_match_as_their_profiles_do(
        plan,
        asked,
        blocks,
        contents.rows(part.listing.number),
        parent_of_row,
      )
    }
  }

  Matches { segment: part.segment, plan, blocks, parent_of_row, hits }
}

// A replaced or deleted block stays in its segment, so this is what hides it from a search.
fn live_parents(blocks: Boundaries, parent_of_row: [Size], listing: Listing) -> BitSet {
  require parent_of_row.size == listing.row_count
  proved require blocks.has_parents(parent_of_row)
  claim every entry: Size {
    if result.has(entry) { blocks.parents.has(entry) }
  }

  claim every row, parent in parent_of_row { result.has(parent) == listing.is_live(row) }

  var live = copy blocks.parents
  deleted = listing.deleted.list()
  for at, row in deleted {
    invariant every entry: Size {
      live.has(entry)
        == (blocks.parents.has(entry)
          and every i in 0..at { parent_of_row.get(deleted[i]) != entry })
    }

    live.remove(parent_of_row[row])
  }

  live
}

// Reads the term lists that the query names, and no others.
fn plan_for(asked: Query, source: Segment) -> Plan {
  claim every contents: Contents {
    if succeeds and contents.index_reads_back() {
      is_plan_for(result, asked, contents.entries(source.number))
    }
  }

  match asked {
    :has_term(range) => :has_term(lists_for(range, source))
    :all_of(parts) => :all_of(plans_for(parts, source))
    :any_of(parts) => :any_of(plans_for(parts, source))
    :unless(inner) => :unless(plan_for(inner, source))
    :has_child(inner) => :has_child(plan_for(inner, source))
  }
}

fn plans_for(parts: [Query], source: Segment) -> List<Plan> {
  claim if succeeds {
    result.size == parts.size and are_plans_for(result, parts, source)
  }

  var plans = List<Plan>()
  for at, part in parts {
    invariant plans.size == at and are_plans_for(plans, parts, source)

    plans.push(plan_for(part, source))
  }

  plans
}

spec fn are_plans_for(plans: [Plan], parts: [Query], source: Segment) -> Bool {
  plans.size <= parts.size and every contents: Contents {
    if contents.index_reads_back() {
      every i, plan in plans { is_plan_for(plan, parts[i], contents.entries(source.number)) }
    }
  }
}

fn lists_for(range: TermRange, source: Segment) -> List<TermList> {
  claim every contents: Contents {
    if succeeds and contents.index_reads_back() {
      stand_for(range, result, contents.entries(source.number))
    }
  }

  pairs = source.terms_in(range)
  spec found = pairs
  prove every contents: Contents {
    if contents.index_reads_back() { are_lists_in(range, found, contents.entries(source.number)) }
  }

  var lists = List<TermList>()
  for (_, list) in take pairs { lists.push(list) }
  prove identical(lists, found.map(pair => pair.1))
  prove every contents: Contents {
    if contents.index_reads_back() { stand_for(range, lists, contents.entries(source.number)) }
  } by {
    lists_stand_for_their_range(range, found, lists, contents.entries(source.number))
  }

  lists
}

fn Matches.count_by(self, field: Field, edit tally: Map<Text, Size>) {
  for (term, list) in @segment.terms_in(field.all_terms()) {
    candidates = list.count_among(@hits)
    if candidates > 0 { tally.get_or_insert(field.value_in(term), 0) += candidates }
  }
}

// Only the blocks of these candidates are read.
fn Matches.first_candidates(self, after: Text?, limit: Size) -> List<Candidate> {
  rows = @first_rows(after, limit)
  shown = BitSet.of(rows.map(row => @parent_of_row[row]))
  reasons = matching.reasons(@plan, @blocks, shown)
  var stored = @segment.blocks()
  rows.map(row => {
    Candidate.of(stored.profile_at(row), @blocks.block_start(@parent_of_row[row]), reasons)
  })
}

fn Matches.first_rows(self, after: Text?, limit: Size) -> List<Size> {
  var rows = List<Size>()
  start = if after is some(id) { @segment.rows_through(id) } else { 0 }
  for row in start..@parent_of_row.size {
    if rows.size == limit { break }
    if @hits.has(@parent_of_row[row]) { rows.push(row) }
  }

  rows
}

fn Candidate.of(take profile: Profile, block_start: Size, reasons: BitSet) -> Candidate {
  Profile { id, name, home_port, languages, jobs, certificates } = take profile
  Candidate {
    id,
    name,
    home_port,
    languages,
    matching_jobs: chosen_entries(jobs, block_start, reasons),
    matching_certificates: chosen_entries(certificates, block_start + jobs.size, reasons),
  }
}

// The entries are numbered from `first`.
fn chosen_entries<T: Copy>(entries: [T], first: Size, chosen: BitSet) -> List<T> {
  var kept = List<T>()
  for i, entry in entries {
    if chosen.has(first + i) { kept.push(entry) }
  }

  kept
}
