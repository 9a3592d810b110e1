// Runs a query on each segment of a snapshot, and puts the answers together.
part matches, candidates, ranking, ranked_pages, counts

import bitset { BitSet }
import cli
import json { Json }
import ./boundaries { Boundaries }
import ./contents { Contents, have_ascending_ids }
import ./counting { bit_counts_are_right, lists_each_once, same_members_same_count }
import ./entries {
  Entry, are_exact, blocks_are_whole, children_are_the_profiles_own, entries_of, has_term_at,
  is_list_of, marks_parents,
}
import ./job_months { JobMonths }
import ./manifest { Listing }
import ./matching { Plan }
import ./meaning {
  a_reason_with_a_role_is_a_job_that_helped, are_helpful, are_months_for, experience,
  has_matching_job_with, helped, is_plan_for, reasons_are_helpful, rows_add_up_as_their_profiles_do,
  rows_match_as_their_profiles_do, satisfies,
}
import ./planner
import ./profile { Certificate, Job, Label, Profile }
import ./query { Query }
import ./segment { Segment }
import ./snapshot { Part, Snapshot }
import ./term_list { TermList }
import ./terms { Field }

// What candidates can be counted by. A role goes by the jobs that matched.
pub table Facet | field: Field {
  language      | :language
  home_port     | :home_port
  role          | :role
}

pub Facet is cli.Cli { home_port as "port" }

pub data Request {
  query: Query,
  facets: List<Facet> = [],
  rank: Query? = none,  // the jobs whose months the candidates are ordered by
  limit: Size,
  after: Text? = none,  // only those who come after this id are shown, though all are counted
}

pub data Results {
  total: Size = 0,
  candidates: List<Candidate> = [],        // the most experienced first, and then by id
  counts: Map<Text, List<Count>> = Map(),  // for each facet, with the commonest value first
}

pub data Count { value: Text, candidates: Size }

pub Results is Json

pub data Candidate {
  id: Label,
  name: Label,
  home_port: Label,
  languages: List<Label>,
  matching_jobs: List<Job>,
  matching_certificates: List<Certificate>,
  experience: Size? = none,  // in months, if the search is ranked
}

pub Candidate is Json { home_port as "port" }

pub fn run(store: Snapshot, request: Request) -> Results {
  claim every contents: Contents {
    if succeeds and contents.index_reads_back() {
      result.total == total_of(contents, store.parts, request.query)
    }
  }

  claim every contents: Contents, facet: Facet {
    if succeeds and contents.index_reads_back() and request.facets.has(facet) {
      result.counts.get(facet.field.word) is some(counts)
        and are_counts_by(facet.field, counts, contents, store.parts, request.query)
    }
  }

  claim every contents: Contents {
    if succeeds and contents.index_reads_back() and contents.rows_read_back() {
      (every candidate in result.candidates {
        candidate.is_found_in(contents, store, request.query)
      }) and if request.after is none { result.candidates.size == min(result.total, request.limit) }
    }
  }

  claim if succeeds { result.candidates.size <= request.limit }

  // A ranked page has the next matches, each once and in order, with their own sums.
  claim every contents: Contents {
    if succeeds and contents.all_reads_back() {
      any after: Place? {
        request.starts_after(after, contents, store)
          and request.has_page(result.candidates, contents, store, store.parts.size, after)
      }
    }
  }

  start = request.start_in(store)
  var results = Results {}
  var tallies = Set.of(request.facets).map(facet => Tally { field: facet.field })
  for at, part in store.parts {
    invariant every contents: Contents {
      if contents.index_reads_back() {
        results.total == total_of(contents, store.parts[..at], request.query)
          and every tally in tallies { tally.sums_up(contents, store.parts[..at], request.query) }
      }
    }

    invariant every contents: Contents {
      if contents.index_reads_back() and contents.rows_read_back() {
        (every candidate in results.candidates {
          candidate.is_found_in(contents, store, request.query)
        })
          and if request.after is none {
            results.candidates.size == min(results.total, request.limit)
          }
      }
    }

    invariant every contents: Contents {
      if contents.all_reads_back() {
        request.has_page(results.candidates, contents, store, at, start)
      }
    }

    invariant every facet in request.facets {
      any tally in tallies { tally.field == facet.field }
    }

    matches = Matches.find(part, request.query)
    results.total += matches.total()
    more = match request.rank {
      some(group) => matches.best_candidates(group, start, request.limit)
      none => matches.first_candidates(request.after, request.limit)
    }

    spec shown = results.candidates
    spec added = more
    add_to_page(edit results.candidates, more, request.limit)
    prove every contents: Contents {
      if contents.all_reads_back() {
        request.has_page(results.candidates, contents, store, at + 1, start)
      }
    } by {
      if contents.all_reads_back()
          and request.rank is some(group)
          and share_no_id(contents, store.parts) {
        ranking = Ranking { contents, asked: request.query, group, after: start }
        one_more_ranked_part(
          ranking, results.candidates, shown, added, store.parts, at, request.limit,
        )
      }
    }

    spec earlier = tallies
    add_to_each(edit tallies, matches)
    prove every contents: Contents {
      if contents.index_reads_back() {
        every tally in tallies {
          tally.sums_up(contents, store.parts[..at + 1], request.query)
        }
      }
    } by {
      prove every i, tally in tallies {
        tally.sums_up(contents, store.parts[..at + 1], request.query)
      } by {
        one_more_part(earlier[i], tally, contents, store.parts, at, request.query)
      }
    }
  }

  results.counts = counts_by_field(tallies)
  results
}

fn add_to_page(edit page: List<Candidate>, take more: List<Candidate>, limit: Size) {
  claim page.size == min(old page.size + more.size, limit)
  claim every shown in page { (old page).has(shown) or more.has(shown) }
  claim is_best_of_both(page, old page, more, limit)

  spec added = more
  page.append(more)
  page.sort_by(candidate => (-(candidate.experience else 0), candidate.id[..]))
  spec sorted = page
  page.truncate(limit)
  prove every place: Place {
    if does_not_skip(old page, place, limit) or does_not_skip(added, place, limit) {
      does_not_skip(page, place, limit)
    }
  } by {
    a_cut_skips_nobody(sorted, old page, added, place, limit)
  }
}
