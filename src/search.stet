// Runs a query on each segment of a snapshot, and puts the answers together.
import bitset { BitSet }
import cli
import json { Json }
import ./boundaries { Boundaries }
import ./matching { Plan }
import ./profile { Certificate, Job, Label, Profile }
import ./query { Query }
import ./segment { Segment }
import ./snapshot { Part, Snapshot }
import ./term_list { TermList }
import ./terms { Field }

// What candidates can be counted by. Each is a field of the profile's own entry, and not of its
// children, so that a candidate counts once however many of their jobs match.
pub table Facet | field: Field {
  language      | :language
  home_port     | :home_port
}

pub Facet is cli.Cli { home_port as "port" }

pub data Request {
  query: Query,
  facets: List<Facet> = [],
  limit: Size,
  after: Text? = none,  // only candidates with a later id are shown, though all are counted
}

pub data Results {
  total: Size = 0,
  candidates: List<Candidate> = [],        // in the order of their ids
  counts: Map<Text, List<Count>> = Map(),  // for each facet, with the commonest value first
}

pub data Count { value: Text, candidates: Size }

pub Results is Json

pub data Candidate {
  id: Label,
  name: Label,
  home_port: Label,
  languages: List<Label>,
  matching_jobs: List<Job>,
  matching_certificates: List<Certificate>,
}

pub Candidate is Json { home_port as "port" }

pub fn run(store: Snapshot, request: Request) -> Results {
  var results = Results {}
  var tallies = Map.of(request.facets, facet => (facet.field, Map<Text, Size>()))
  for part in store.parts {
    matches = Matches.find(part, request.query)
    results.total += matches.hits.count()
    results.candidates.append(matches.first_candidates(request.after, request.limit))
    results.candidates.sort_by(candidate => candidate.id[..])
    results.candidates.truncate(request.limit)
    for field, edit tally in tallies { matches.count_by(field, edit tally) }
  }

  for field, tally in tallies { results.counts[field.word] = commonest_first(tally) }
  results
}

fn commonest_first(tally: Map<Text, Size>) -> List<Count> {
  counts = tally.map((value, candidates) => Count { value, candidates })
  counts.sorted_by(count => (-count.candidates, count.value[..]))
}

// What a query found in one segment.
type Matches {
  segment: read Segment,
  plan: Plan,
  blocks: Boundaries,
  parent_of_row: List<Size>,
  hits: BitSet,  // the entries of the live profiles that match
}

fn Matches.find(part: Part, asked: Query) -> Matches {
  from part

  blocks = part.segment.boundaries()
  parent_of_row = blocks.parents.list()
  var live = copy blocks.parents
  for row in part.listing.deleted.iter() { live.remove(parent_of_row[row]) }

  plan = plan_for(asked, part.segment)
  hits = matching.select(plan, blocks, live)
  Matches { segment: part.segment, plan, blocks, parent_of_row, hits }
}

// Reads the term lists that the query names, and no others.
fn plan_for(asked: Query, source: Segment) -> Plan {
  match asked {
    :has_term(range) => {
      var lists = List<TermList>()
      for (_, list) in take source.terms_in(range) { lists.push(list) }
      :has_term(lists)
    }
    :all_of(parts) => :all_of(parts.map(part => plan_for(part, source)))
    :any_of(parts) => :any_of(parts.map(part => plan_for(part, source)))
    :unless(inner) => :unless(plan_for(inner, source))
    :has_child(inner) => :has_child(plan_for(inner, source))
  }
}

fn Matches.count_by(self, field: Field, edit tally: Map<Text, Size>) {
  for (term, list) in @segment.terms_in(field.all_terms()) {
    candidates = list.count_among(@hits)
    if candidates > 0 { tally.get_or_insert(field.value_in(term), 0) += candidates }
  }
}

// Only the blocks of these candidates are read.
fn Matches.first_candidates(self, after: Text?, limit: Size) -> List<Candidate> {
  rows = @first_rows(after, limit)
  shown = BitSet.of(rows.map(row => @parent_of_row[row]))
  reasons = matching.reasons(@plan, @blocks, shown)
  var stored = @segment.blocks()
  rows.map(row => {
    Candidate.of(stored.profile_at(row), @blocks.block_start(@parent_of_row[row]), reasons)
  })
}

fn Matches.first_rows(self, after: Text?, limit: Size) -> List<Size> {
  var rows = List<Size>()
  start = if after is some(id) { @segment.rows_through(id) } else { 0 }
  for row in start..@parent_of_row.size {
    if rows.size == limit { break }
    if @hits.has(@parent_of_row[row]) { rows.push(row) }
  }

  rows
}

fn Candidate.of(take profile: Profile, block_start: Size, reasons: BitSet) -> Candidate {
  Profile { id, name, home_port, languages, jobs, certificates } = take profile
  Candidate {
    id,
    name,
    home_port,
    languages,
    matching_jobs: chosen_entries(jobs, block_start, reasons),
    matching_certificates: chosen_entries(certificates, block_start + jobs.size, reasons),
  }
}

// The entries are numbered from `first`.
fn chosen_entries<T: Copy>(entries: [T], first: Size, chosen: BitSet) -> List<T> {
  var kept = List<T>()
  for i, entry in entries {
    if chosen.has(first + i) { kept.push(entry) }
  }

  kept
}
