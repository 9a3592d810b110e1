// Adds up the segments' counts, and puts them in order.
part of search

// How many candidates have each of one field's terms.
type Tally { field: Field, by_term: Map<Text, Size> = Map() }
  claim every _, candidates in @by_term { candidates > 0 }

spec fn Tally.under(self, term: Text) -> Int { @by_term.get(term) else 0 }

spec fn Tally.sums_up(self, contents: Contents, parts: [Part], asked: Query) -> Bool {
  opaque
  every term: Text {
    @under(term)
      == if @field.all_terms().covers(term) {
        total_under(@field, term, contents, parts, asked)
      } else {
        0
      }
  }
}

// Whether this is the `earlier` tally, with one more segment's matches.
spec fn Tally.has_gained(
  self,
  earlier: Tally,
  contents: Contents,
  listing: Listing,
  asked: Query,
) -> Bool {
  opaque
  @field == earlier.field and every term: Text {
    @under(term) - earlier.under(term)
      == if @field.all_terms().covers(term) {
        matches_under(@field, term, contents, listing, asked)
      } else {
        0
      }
  }
}

proof fn one_more_part(
  earlier: Tally,
  later: Tally,
  contents: Contents,
  parts: [Part],
  at: Size,
  asked: Query,
) {
  require at < parts.size, earlier.sums_up(contents, parts[..at], asked)
  require later.has_gained(earlier, contents, parts[at].listing, asked)
  claim later.sums_up(contents, parts[..at + 1], asked)
}

fn add_to_each(edit tallies: List<Tally>, matches: Matches) {
  claim tallies.size == old tallies.size
  claim every i, tally in tallies { tally.field == (old tallies)[i].field }
  claim every contents: Contents, store: Snapshot, at: Size, asked: Query {
    if succeeds
        and contents.index_reads_back()
        and matches.answer_at(contents, store, at, asked)
        and every tally in old tallies { tally.sums_up(contents, store.parts[..at], asked) } {
      every tally in tallies { tally.sums_up(contents, store.parts[..at + 1], asked) }
    }
  } by {
    prove every i, tally in tallies { tally.sums_up(contents, store.parts[..at + 1], asked) } by {
      one_more_part((old tallies)[i], tally, contents, store.parts, at, asked)
    }
  }

  for at in 0..tallies.size {
    invariant every contents: Contents, listing: Listing, asked: Query {
      if contents.index_reads_back() and matches.answer(contents, listing, asked) {
        every i in 0..at {
          tallies[i].has_gained((old tallies)[i], contents, listing, asked)
        }
      }
    }

    tallies[at].add(matches)
  }
}

fn Tally.add(edit self, matches: Matches) {
  claim every contents: Contents, listing: Listing, asked: Query {
    if succeeds and contents.index_reads_back() and matches.answer(contents, listing, asked) {
      @has_gained(old self, contents, listing, asked)
    }
  }

  lists = matches.segment.terms_in(@field.all_terms())
  prove every contents: Contents, listing: Listing, asked: Query, term: Text {
    if contents.index_reads_back() and matches.answer(contents, listing, asked) {
      are_exact(lists, contents.entries(listing.number))
        and if any pair in lists { pair.0 == term } {
          @field.all_terms().covers(term)
        } else {
          not @field.all_terms().covers(term)
            or matches_under(@field, term, contents, listing, asked) == 0
        }
    }
  } by {
    an_unlisted_term_has_no_matches(matches, contents, listing, asked, @field, term)
  }

  counts = matches.count_each(@field, lists)
  for at, (term, _) in lists {
    invariant every contents: Contents, listing: Listing, asked: Query, other: Text {
      if bit_counts_are_right()
          and matches.answer(contents, listing, asked)
          and are_exact(lists, contents.entries(listing.number))
          and every pair in lists { @field.all_terms().covers(pair.0) } {
        @under(other)
          == (old self).under(other)
            + if any i in 0..at { lists[i].0 == other } {
              matches_under(@field, other, contents, listing, asked)
            } else {
              0
            }
      }
    }

    @raise(term, counts[at])
  }
}

fn Tally.raise(edit self, term: Text, candidates: Size) {
  claim every other: Text {
    @under(other) == (old self).under(other) + if other == term { candidates } else { 0 }
  }

  if candidates > 0 { @by_term.get_or_insert(term, 0) += candidates }
}

fn Tally.commonest_first(self) -> List<Count> {
  claim every contents: Contents, store: Snapshot, asked: Query {
    if @sums_up(contents, store.parts, asked) {
      are_counts_by(@field, result, contents, store.parts, asked)
    }
  }

  counts = @by_term.map((term, candidates) => Count { value: @field.value_in(term), candidates })
  counts.sorted_by(count => (-count.candidates, count.value[..]))
}

fn counts_by_field(tallies: [Tally]) -> Map<Text, List<Count>> {
  claim every contents: Contents, store: Snapshot, asked: Query {
    if every tally in tallies { tally.sums_up(contents, store.parts, asked) } {
      every tally in tallies {
        result.get(tally.field.word) is some(counts)
          and are_counts_by(tally.field, counts, contents, store.parts, asked)
      }
    }
  }

  var by_field = Map<Text, List<Count>>()
  for tally in tallies { by_field[tally.field.word] = tally.commonest_first() }

  by_field
}
