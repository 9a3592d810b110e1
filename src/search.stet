// Runs a query on each segment of a snapshot, and puts the answers together.
part matches, candidates, pages, ranking, ranked_pages, counts, segment_counts, tallies

import bitset { BitSet }
import cli
import json { Json }
import ./boundaries { Boundaries }
import ./contents { Contents, have_ascending_ids }
import ./entries {
  Entry, are_exact, blocks_are_whole, children_are_the_profiles_own, entries_of, has_term_at,
  is_list_of, is_term_of_job_field, marks_parents,
}
import ./job_months { JobMonths }
import ./manifest { Listing }
import ./matching { Plan }
import ./meaning {
  a_reason_with_a_jobs_term_is_a_job_that_helped, are_helpful, are_months_for, experience,
  has_matching_job_with, helped, is_plan_for, reasons_are_helpful, rows_add_up_as_their_profiles_do,
  rows_match_as_their_profiles_do, satisfies,
}
import ./number_sets {
  bit_counts_are_right, is_ascending, lists_each_once, same_members_same_count,
}
import ./planner
import ./profile { Certificate, Job, Label, Profile }
import ./query { Query }
import ./segment { Segment }
import ./snapshot { Part, Snapshot }
import ./term_list { TermList }
import ./terms { Field }

// What candidates can be counted by. A field of a job goes by the jobs that matched.
pub table Facet | field: Field {
  language      | :language
  home_port     | :home_port
  role          | :role
}

pub Facet is cli.Cli { home_port as "port" }

pub data Request {
  query: Query,
  facets: List<Facet> = [],
  rank: Query? = none,  // the jobs whose months the candidates are ordered by
  limit: Size,
  after: Text? = none,  // only those who come after this id are shown, though all are counted
}

pub data Results {
  total: Size = 0,
  candidates: List<Candidate> = [],        // the most experienced first, and then by id
  counts: Map<Text, List<Count>> = Map(),  // for each facet, with the commonest value first
}

pub data Count { value: Text, candidates: Size }

pub Results is Json

pub data Candidate {
  id: Label,
  name: Label,
  home_port: Label,
  languages: List<Label>,
  matching_jobs: List<Job>,
  matching_certificates: List<Certificate>,
  experience: Size? = none,  // in months, if the search is ranked
}

pub Candidate is Json { home_port as "port" }

pub fn run(store: Snapshot, request: Request) -> Results {
  claim every contents: Contents {
    if succeeds and contents.index_reads_back() {
      result.total == total_of(contents, store.parts, request.query)
    }
  }

  claim every contents: Contents, facet: Facet {
    if succeeds and contents.index_reads_back() and request.facets.has(facet) {
      result.counts.get(facet.field.word) is some(counts)
        and are_counts_by(facet.field, counts, contents, store.parts, request.query)
    }
  }

  claim every contents: Contents {
    if succeeds and contents.index_reads_back() and contents.rows_read_back() {
      (every candidate in result.candidates {
        candidate.is_found_in(contents, store, request.query)
      }) and if request.after is none { result.candidates.size == min(result.total, request.limit) }
    }
  }

  claim if succeeds { result.candidates.size <= request.limit }

  // A ranked page has the next matches, each once and in order, with their own sums.
  claim every contents: Contents {
    if succeeds and contents.all_reads_back() {
      any after: Place? {
        request.starts_after(after, contents, store)
          and request.has_page(result.candidates, contents, store, store.parts.size, after)
      }
    }
  }

  var total = 0, page = Page(request, store)
  var tallies = Set.of(request.facets).map(facet => Tally { field: facet.field })
  for at, part in store.parts {
    invariant every contents: Contents {
      if contents.index_reads_back() {
        total == total_of(contents, store.parts[..at], request.query)
          and every tally in tallies { tally.sums_up(contents, store.parts[..at], request.query) }
      }
    }

    invariant identical(page.request, request)
    invariant every contents: Contents {
      if contents.index_reads_back() and contents.rows_read_back() {
        page.is_filled_from(contents, store, at)
      }
    }

    invariant every contents: Contents {
      if contents.all_reads_back() { page.is_ranked_from(contents, store, at) }
    }

    invariant every facet in request.facets {
      any tally in tallies { tally.field == facet.field }
    }

    matches = Matches.find(part, request.query)
    total += matches.total()
    page.add(matches)
    add_to_each(edit tallies, matches)
  }

  Results { total, candidates: take page.candidates, counts: counts_by_field(tallies) }
}
