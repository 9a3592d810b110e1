// Counts the candidates, in all and by language, home port or role.
part of search

// A profile is one row, so it counts once however many of its jobs match.
spec fn matches_in(contents: Contents, listing: Listing, asked: Query) -> Int {
  range_list(0, listing.row_count).count(row => is_match(contents, listing, row, asked))
}

spec fn matches_under(term: Text, contents: Contents, listing: Listing, asked: Query) -> Int {
  opaque
  range_list(0, listing.row_count).count(row => is_match_under(term, contents, listing, row, asked))
}

spec fn is_match_under(
  term: Text,
  contents: Contents,
  listing: Listing,
  row: Size,
  asked: Query,
) -> Bool {
  is_match(contents, listing, row, asked)
    and contents.live_at(listing, row) is some(profile)
    and Entry.parent(profile).has_term(term)
}

spec fn total_of(contents: Contents, parts: [Part], asked: Query) -> Int {
  parts.sum(part => matches_in(contents, part.listing, asked))
}

spec fn total_under(term: Text, contents: Contents, parts: [Part], asked: Query) -> Int {
  parts.sum(part => matches_under(term, contents, part.listing, asked))
}

// Each count is that of one of the field's terms, and no term with a match is left out.
spec fn are_counts_by(
  field: Field,
  counts: [Count],
  contents: Contents,
  parts: [Part],
  asked: Query,
) -> Bool {
  opaque
  (every count in counts {
    any term: Text {
      field.all_terms().covers(term)
        and count.reports(field, term, total_under(term, contents, parts, asked))
    }
  })
    and every term: Text {
      candidates = total_under(term, contents, parts, asked)
      if field.all_terms().covers(term) and candidates > 0 {
        any count in counts { count.reports(field, term, candidates) }
      }
    }
}

spec fn Count.reports(self, field: Field, term: Text, candidates: Int) -> Bool {
  @value == field.value_in(term) and @candidates == candidates and candidates > 0
}

// Nobody is promised more candidates in a port, or with a language, than were found in all.
pub proof fn no_count_exceeds_the_total(
  field: Field,
  counts: [Count],
  contents: Contents,
  parts: [Part],
  asked: Query,
) {
  require are_counts_by(field, counts, contents, parts, asked)
  claim every count in counts { count.candidates <= total_of(contents, parts, asked) }

  prove every term: Text {
    total_under(term, contents, parts, asked) <= total_of(contents, parts, asked)
  }
}

fn Matches.total(self) -> Size {
  claim every contents: Contents, listing: Listing, asked: Query {
    if bit_counts_are_right() and @answer(contents, listing, asked) {
      result == matches_in(contents, listing, asked)
    }
  }

  @hits.count()
}

// Returns how many candidates count under each of the field's terms.
fn Matches.count_each(self, field: Field, lists: [(Text, TermList)]) -> List<Size> {
  if field != :role { return lists.map(((_, list)) => @count_in(list)) }
  reasons = matching.explain(@plan, @blocks, @months, @hits).reasons
  lists.map(((_, list)) => @count_by_jobs(list, reasons))
}

// This counts the jobs' parents, so several jobs in one role are still one candidate.
fn Matches.count_by_jobs(self, list: TermList, reasons: BitSet) -> Size {
  @blocks.list_parents(list.entries_among(reasons)).size
}

fn Matches.count_in(self, list: TermList) -> Size {
  claim every contents: Contents, listing: Listing, asked: Query, term: Text {
    if bit_counts_are_right()
        and @answer(contents, listing, asked)
        and is_list_of(term, list, contents.entries(listing.number)) {
      result == matches_under(term, contents, listing, asked)
    }
  } by {
    listed_hits_are_matching_rows(self, contents, listing, asked, term, list)
  }

  list.count_among(@hits)
}

proof fn listed_hits_are_matching_rows(
  found: Matches,
  contents: Contents,
  listing: Listing,
  asked: Query,
  term: Text,
  list: TermList,
) {
  require found.answer(contents, listing, asked)
  require is_list_of(term, list, contents.entries(listing.number))
  claim found.parent_of_row.count(entry => found.hits.has(entry) and list.has(entry))
    == matches_under(term, contents, listing, asked)

  prove every row, parent in found.parent_of_row {
    (found.hits.has(parent) and list.has(parent))
      == is_match_under(term, contents, listing, row, asked)
  }
}

proof fn an_unlisted_term_has_no_matches(
  found: Matches,
  contents: Contents,
  listing: Listing,
  asked: Query,
  term: Text,
) {
  require found.answer(contents, listing, asked)
  claim matches_under(term, contents, listing, asked) == 0
    or any number: Size { has_term_at(contents.entries(listing.number), number, term) }

  prove every row in 0..listing.row_count {
    if is_match_under(term, contents, listing, row, asked) {
      has_term_at(contents.entries(listing.number), found.parent_of_row[row], term)
    }
  }
}

// How many candidates have each of one field's terms.
type Tally { field: Field, by_term: Map<Text, Size> = Map() }
  claim every _, candidates in @by_term { candidates > 0 }

spec fn Tally.under(self, term: Text) -> Int { @by_term.get(term) else 0 }

spec fn Tally.sums_up(self, contents: Contents, parts: [Part], asked: Query) -> Bool {
  opaque
  every term: Text {
    @under(term)
      == if @field.all_terms().covers(term) { total_under(term, contents, parts, asked) } else { 0 }
  }
}

// Whether this is the `earlier` tally, with one more segment's matches.
spec fn Tally.has_gained(
  self,
  earlier: Tally,
  contents: Contents,
  listing: Listing,
  asked: Query,
) -> Bool {
  opaque
  @field == earlier.field and every term: Text {
    @under(term) - earlier.under(term)
      == if @field.all_terms().covers(term) {
        matches_under(term, contents, listing, asked)
      } else {
        0
      }
  }
}

proof fn one_more_part(
  earlier: Tally,
  later: Tally,
  contents: Contents,
  parts: [Part],
  at: Size,
  asked: Query,
) {
  require at < parts.size, earlier.sums_up(contents, parts[..at], asked)
  require later.has_gained(earlier, contents, parts[at].listing, asked)
  claim later.sums_up(contents, parts[..at + 1], asked)
}

fn add_to_each(edit tallies: List<Tally>, matches: Matches) {
  claim tallies.size == old tallies.size
  claim every i, tally in tallies { tally.field == (old tallies)[i].field }
  claim every contents: Contents, listing: Listing, asked: Query {
    if succeeds and contents.index_reads_back() and matches.answer(contents, listing, asked) {
      every i, tally in tallies { tally.has_gained((old tallies)[i], contents, listing, asked) }
    }
  }

  for at in 0..tallies.size {
    invariant every contents: Contents, listing: Listing, asked: Query {
      if contents.index_reads_back() and matches.answer(contents, listing, asked) {
        every i in 0..at {
          tallies[i].has_gained((old tallies)[i], contents, listing, asked)
        }
      }
    }

    tallies[at].add(matches)
  }
}

fn Tally.add(edit self, matches: Matches) {
  claim every contents: Contents, listing: Listing, asked: Query {
    if succeeds and contents.index_reads_back() and matches.answer(contents, listing, asked) {
      @has_gained(old self, contents, listing, asked)
    }
  }

  lists = matches.segment.terms_in(@field.all_terms())
  prove every contents: Contents, listing: Listing, asked: Query, term: Text {
    if contents.index_reads_back() and matches.answer(contents, listing, asked) {
      are_exact(lists, contents.entries(listing.number))
        and if any pair in lists { pair.0 == term } {
          @field.all_terms().covers(term)
        } else {
          not @field.all_terms().covers(term) or matches_under(term, contents, listing, asked) == 0
        }
    }
  } by {
    an_unlisted_term_has_no_matches(matches, contents, listing, asked, term)
  }

  counts = matches.count_each(@field, lists)
  for at, (term, _) in lists {
    invariant every contents: Contents, listing: Listing, asked: Query, other: Text {
      if bit_counts_are_right()
          and matches.answer(contents, listing, asked)
          and are_exact(lists, contents.entries(listing.number)) {
        @under(other)
          == (old self).under(other)
            + if any i in 0..at { lists[i].0 == other } {
              matches_under(other, contents, listing, asked)
            } else {
              0
            }
      }
    }

    @raise(term, counts[at])
  }
}

fn Tally.raise(edit self, term: Text, candidates: Size) {
  claim every other: Text {
    @under(other) == (old self).under(other) + if other == term { candidates } else { 0 }
  }

  if candidates > 0 { @by_term.get_or_insert(term, 0) += candidates }
}

fn Tally.commonest_first(self) -> List<Count> {
  claim every contents: Contents, store: Snapshot, asked: Query {
    if @sums_up(contents, store.parts, asked) {
      are_counts_by(@field, result, contents, store.parts, asked)
    }
  }

  counts = @by_term.map((term, candidates) => Count { value: @field.value_in(term), candidates })
  counts.sorted_by(count => (-count.candidates, count.value[..]))
}

fn counts_by_field(tallies: [Tally]) -> Map<Text, List<Count>> {
  claim every contents: Contents, store: Snapshot, asked: Query {
    if every tally in tallies { tally.sums_up(contents, store.parts, asked) } {
      every tally in tallies {
        result.get(tally.field.word) is some(counts)
          and are_counts_by(tally.field, counts, contents, store.parts, asked)
      }
    }
  }

  var by_field = Map<Text, List<Count>>()
  for tally in tallies { by_field[tally.field.word] = tally.commonest_first() }

  by_field
}
