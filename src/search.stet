// Runs a query on each segment of a snapshot, and puts the answers together.
part matches, candidates, counts

import bitset { BitSet }
import cli
import json { Json }
import ./boundaries { Boundaries }
import ./contents { Contents }
import ./entries { Entry, are_lists_in, entries_of, marks_parents }
import ./meaning {
  is_plan_for, rows_match_as_their_profiles_do, satisfies, stand_for, lists_stand_for_their_range,
}
import ./manifest { Listing }
import ./matching { Plan }
import ./profile { Certificate, Job, Label, Profile }
import ./query { Query }
import ./segment { Segment }
import ./snapshot { Part, Snapshot }
import ./terms { Field, TermRange }
import ./planner

// What candidates can be counted by. Each is a field of the profile's own entry, and not of its
// children, so that a candidate counts once however many of their jobs match.
pub table Facet | field: Field {
  language      | :language
  home_port     | :home_port
}

pub Facet is cli.Cli { home_port as "port" }

pub data Request {
  query: Query,
  facets: List<Facet> = [],
  limit: Size,
  after: Text? = none,  // only candidates with a later id are shown, though all are counted
}

pub data Results {
  total: Size = 0,
  candidates: List<Candidate> = [],        // in the order of their ids
  counts: Map<Text, List<Count>> = Map(),  // for each facet, with the commonest value first
}

pub data Count { value: Text, candidates: Size }

pub Results is Json

pub data Candidate {
  id: Label,
  name: Label,
  home_port: Label,
  languages: List<Label>,
  matching_jobs: List<Job>,
  matching_certificates: List<Certificate>,
}

pub Candidate is Json { home_port as "port" }

pub fn run(store: Snapshot, request: Request) -> Results {
  var results = Results {}
  var tallies = Map.of(request.facets, facet => (facet.field, Map<Text, Size>()))
  for part in store.parts {
    matches = Matches.find(part, request.query)
    results.total += matches.hits.count()
    results.candidates.append(matches.first_candidates(request.after, request.limit))
    results.candidates.sort_by(candidate => candidate.id[..])
    results.candidates.truncate(request.limit)
    for field, edit tally in tallies { matches.count_by(field, edit tally) }
  }

  for field, tally in tallies { results.counts[field.word] = commonest_first(tally) }
  results
}
