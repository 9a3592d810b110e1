// Counts the candidates, in all and by language, home port or role.
part of search

// A profile is one row, so it counts once however many of its jobs match.
spec fn matches_in(contents: Contents, listing: Listing, asked: Query) -> Int {
  range_list(0, listing.row_count).count(row => is_match(contents, listing, row, asked))
}

spec fn matches_under(
  field: Field,
  term: Text,
  contents: Contents,
  listing: Listing,
  asked: Query,
) -> Int {
  opaque
  range_list(0, listing.row_count)
    .count(row => is_match_under(field, term, contents, listing, row, asked))
}

// A job's field counts through the jobs that matched, and any other through the profile itself.
spec fn is_match_under(
  field: Field,
  term: Text,
  contents: Contents,
  listing: Listing,
  row: Size,
  asked: Query,
) -> Bool {
  is_match(contents, listing, row, asked)
    and contents.live_at(listing, row) is some(profile)
    and if field.owner == :job {
      has_matching_job_with(term, profile, asked)
    } else {
      Entry.parent(profile).has_term(term)
    }
}

spec fn total_of(contents: Contents, parts: [Part], asked: Query) -> Int {
  parts.sum(part => matches_in(contents, part.listing, asked))
}

spec fn total_under(
  field: Field,
  term: Text,
  contents: Contents,
  parts: [Part],
  asked: Query,
) -> Int {
  parts.sum(part => matches_under(field, term, contents, part.listing, asked))
}

// Each count is that of one of the field's terms, and no term with a match is left out.
spec fn are_counts_by(
  field: Field,
  counts: [Count],
  contents: Contents,
  parts: [Part],
  asked: Query,
) -> Bool {
  opaque
  (every count in counts {
    any term: Text {
      field.all_terms().covers(term)
        and count.reports(field, term, total_under(field, term, contents, parts, asked))
    }
  })
    and every term: Text {
      candidates = total_under(field, term, contents, parts, asked)
      if field.all_terms().covers(term) and candidates > 0 {
        any count in counts { count.reports(field, term, candidates) }
      }
    }
}

spec fn Count.reports(self, field: Field, term: Text, candidates: Int) -> Bool {
  @value == field.value_in(term) and @candidates == candidates and candidates > 0
}

// Nobody is promised more candidates in a port, language or role than were found in all.
pub proof fn no_count_exceeds_the_total(
  field: Field,
  counts: [Count],
  contents: Contents,
  parts: [Part],
  asked: Query,
) {
  require are_counts_by(field, counts, contents, parts, asked)
  claim every count in counts { count.candidates <= total_of(contents, parts, asked) }

  prove every term: Text {
    total_under(field, term, contents, parts, asked) <= total_of(contents, parts, asked)
  }
}

// Nobody counts under a role that isn't in their profile as it's now stored.
pub proof fn a_counted_role_was_held(
  term: Text,
  contents: Contents,
  listing: Listing,
  row: Size,
  asked: Query,
) {
  require Field.role.all_terms().covers(term)
  require is_match_under(:role, term, contents, listing, row, asked)
  claim contents.live_at(listing, row) is some(profile)
    and any job in profile.jobs { term == Field.role.words_term(job.role) }
}

fn Matches.total(self) -> Size {
  claim every contents: Contents, listing: Listing, asked: Query {
    if bit_counts_are_right() and @answer(contents, listing, asked) {
      result == matches_in(contents, listing, asked)
    }
  }

  @hits.count()
}

// Returns how many candidates count under each of the field's terms.
fn Matches.count_each(self, field: Field, lists: [(Text, TermList)]) -> List<Size> {
  claim result.size == lists.size
  claim every contents: Contents, listing: Listing, asked: Query {
    if bit_counts_are_right()
        and @answer(contents, listing, asked)
        and are_exact(lists, contents.entries(listing.number)) {
      every i, pair in lists {
        if field.all_terms().covers(pair.0) {
          result[i] == matches_under(field, pair.0, contents, listing, asked)
        }
      }
    }
  }

  if field.owner == :job {
    reasons = matching.explain(@plan, @blocks, @months, @hits).reasons
    lists.map(((_, list)) => @count_by_jobs(list, reasons))
  } else {
    lists.map(((_, list)) => @count_by_profiles(list))
  }
}

// This counts the jobs' parents, so several jobs with one term are still one candidate.
fn Matches.count_by_jobs(self, list: TermList, reasons: BitSet) -> Size {
  proved require @has_reasons(reasons)
  claim every contents: Contents, listing: Listing, asked: Query, field: Field, term: Text {
    if @answer(contents, listing, asked)
        and is_term_of_job_field(term, field)
        and is_list_of(term, list, contents.entries(listing.number)) {
      result == matches_under(field, term, contents, listing, asked)
    }
  } by {
    parents = @blocks.list_parents(list.entries_among(reasons))
    listed_parents_are_matching_rows(self, contents, listing, asked, field, term, parents)
  }

  @blocks.list_parents(list.entries_among(reasons)).size
}

spec fn Matches.is_reason_for(self, parent: Size, child: Size) -> Bool {
  @hits.has(parent) and matching.is_reason(child, parent, @plan, @blocks, @months)
}

spec fn Matches.has_reasons(self, reasons: BitSet) -> Bool {
  every parent: Size, child: Size {
    if @blocks.is_parent_of(parent, child) { reasons.has(child) == @is_reason_for(parent, child) }
  }
}

proof fn listed_parents_are_matching_rows(
  found: Matches,
  contents: Contents,
  listing: Listing,
  asked: Query,
  field: Field,
  term: Text,
  parents: [Size],
) {
  entries = contents.entries(listing.number)

  require found.answer(contents, listing, asked), is_term_of_job_field(term, field)
  require every i in 1..parents.size { parents[i - 1] < parents[i] }
  require every parent: Size {
    parents.has(parent) == any child: Size {
      found.blocks.is_parent_of(parent, child)
        and found.is_reason_for(parent, child)
        and has_term_at(entries, child, term)
    }
  }

  claim parents.size == matches_under(field, term, contents, listing, asked)

  prove parents.size == found.parent_of_row.count(entry => parents.has(entry)) by {
    same_members_same_count(parents, found.parent_of_row, _ => true, entry => parents.has(entry))
  }

  prove every row, parent in found.parent_of_row {
    parents.has(parent) == is_match_under(field, term, contents, listing, row, asked)
  } by {
    profiles = contents.rows(listing.number)
    a_reason_with_a_jobs_term_is_a_job_that_helped(
      found.plan,
      asked,
      found.blocks,
      found.months,
      profiles,
      parent,
      profiles[row],
      field,
      term,
    )
  }
}

fn Matches.count_by_profiles(self, list: TermList) -> Size {
  claim every contents: Contents, listing: Listing, asked: Query, field: Field, term: Text {
    if bit_counts_are_right()
        and field.owner != :job
        and @answer(contents, listing, asked)
        and is_list_of(term, list, contents.entries(listing.number)) {
      result == matches_under(field, term, contents, listing, asked)
    }
  } by {
    listed_hits_are_matching_rows(self, contents, listing, asked, field, term, list)
  }

  list.count_among(@hits)
}

proof fn listed_hits_are_matching_rows(
  found: Matches,
  contents: Contents,
  listing: Listing,
  asked: Query,
  field: Field,
  term: Text,
  list: TermList,
) {
  require found.answer(contents, listing, asked), field.owner != :job
  require is_list_of(term, list, contents.entries(listing.number))
  claim found.parent_of_row.count(entry => found.hits.has(entry) and list.has(entry))
    == matches_under(field, term, contents, listing, asked)

  prove every row, parent in found.parent_of_row {
    (found.hits.has(parent) and list.has(parent))
      == is_match_under(field, term, contents, listing, row, asked)
  }
}

proof fn an_unlisted_term_has_no_matches(
  found: Matches,
  contents: Contents,
  listing: Listing,
  asked: Query,
  field: Field,
  term: Text,
) {
  require found.answer(contents, listing, asked)
  claim matches_under(field, term, contents, listing, asked) == 0
    or any number: Size { has_term_at(contents.entries(listing.number), number, term) }

  if matches_under(field, term, contents, listing, asked) != 0 {
    prove every row in 0..listing.row_count {
      if is_match_under(field, term, contents, listing, row, asked) {
        any number: Size { has_term_at(contents.entries(listing.number), number, term) }
      }
    } by {
      blocks_are_whole(contents.rows(listing.number))
      children_are_the_profiles_own(
        found.blocks,
        contents.entries(listing.number),
        found.parent_of_row[row],
      )
    }
  }
}

// How many candidates have each of one field's terms.
type Tally { field: Field, by_term: Map<Text, Size> = Map() }
  claim every _, candidates in @by_term { candidates > 0 }

spec fn Tally.under(self, term: Text) -> Int { @by_term.get(term) else 0 }

spec fn Tally.sums_up(self, contents: Contents, parts: [Part], asked: Query) -> Bool {
  opaque
  every term: Text {
    @under(term)
      == if @field.all_terms().covers(term) {
        total_under(@field, term, contents, parts, asked)
      } else {
        0
      }
  }
}

// Whether this is the `earlier` tally, with one more segment's matches.
spec fn Tally.has_gained(
  self,
  earlier: Tally,
  contents: Contents,
  listing: Listing,
  asked: Query,
) -> Bool {
  opaque
  @field == earlier.field and every term: Text {
    @under(term) - earlier.under(term)
      == if @field.all_terms().covers(term) {
        matches_under(@field, term, contents, listing, asked)
      } else {
        0
      }
  }
}

proof fn one_more_part(
  earlier: Tally,
  later: Tally,
  contents: Contents,
  parts: [Part],
  at: Size,
  asked: Query,
) {
  require at < parts.size, earlier.sums_up(contents, parts[..at], asked)
  require later.has_gained(earlier, contents, parts[at].listing, asked)
  claim later.sums_up(contents, parts[..at + 1], asked)
}

fn add_to_each(edit tallies: List<Tally>, matches: Matches) {
  claim tallies.size == old tallies.size
  claim every i, tally in tallies { tally.field == (old tallies)[i].field }
  claim every contents: Contents, store: Snapshot, at: Size, asked: Query {
    if succeeds
        and contents.index_reads_back()
        and matches.answer_at(contents, store, at, asked)
        and every tally in old tallies { tally.sums_up(contents, store.parts[..at], asked) } {
      every tally in tallies { tally.sums_up(contents, store.parts[..at + 1], asked) }
    }
  } by {
    prove every i, tally in tallies { tally.sums_up(contents, store.parts[..at + 1], asked) } by {
      one_more_part((old tallies)[i], tally, contents, store.parts, at, asked)
    }
  }

  for at in 0..tallies.size {
    invariant every contents: Contents, listing: Listing, asked: Query {
      if contents.index_reads_back() and matches.answer(contents, listing, asked) {
        every i in 0..at {
          tallies[i].has_gained((old tallies)[i], contents, listing, asked)
        }
      }
    }

    tallies[at].add(matches)
  }
}

fn Tally.add(edit self, matches: Matches) {
  claim every contents: Contents, listing: Listing, asked: Query {
    if succeeds and contents.index_reads_back() and matches.answer(contents, listing, asked) {
      @has_gained(old self, contents, listing, asked)
    }
  }

  lists = matches.segment.terms_in(@field.all_terms())
  prove every contents: Contents, listing: Listing, asked: Query, term: Text {
    if contents.index_reads_back() and matches.answer(contents, listing, asked) {
      are_exact(lists, contents.entries(listing.number))
        and if any pair in lists { pair.0 == term } {
          @field.all_terms().covers(term)
        } else {
          not @field.all_terms().covers(term)
            or matches_under(@field, term, contents, listing, asked) == 0
        }
    }
  } by {
    an_unlisted_term_has_no_matches(matches, contents, listing, asked, @field, term)
  }

  counts = matches.count_each(@field, lists)
  for at, (term, _) in lists {
    invariant every contents: Contents, listing: Listing, asked: Query, other: Text {
      if bit_counts_are_right()
          and matches.answer(contents, listing, asked)
          and are_exact(lists, contents.entries(listing.number))
          and every pair in lists { @field.all_terms().covers(pair.0) } {
        @under(other)
          == (old self).under(other)
            + if any i in 0..at { lists[i].0 == other } {
              matches_under(@field, other, contents, listing, asked)
            } else {
              0
            }
      }
    }

    @raise(term, counts[at])
  }
}

fn Tally.raise(edit self, term: Text, candidates: Size) {
  claim every other: Text {
    @under(other) == (old self).under(other) + if other == term { candidates } else { 0 }
  }

  if candidates > 0 { @by_term.get_or_insert(term, 0) += candidates }
}

fn Tally.commonest_first(self) -> List<Count> {
  claim every contents: Contents, store: Snapshot, asked: Query {
    if @sums_up(contents, store.parts, asked) {
      are_counts_by(@field, result, contents, store.parts, asked)
    }
  }

  counts = @by_term.map((term, candidates) => Count { value: @field.value_in(term), candidates })
  counts.sorted_by(count => (-count.candidates, count.value[..]))
}

fn counts_by_field(tallies: [Tally]) -> Map<Text, List<Count>> {
  claim every contents: Contents, store: Snapshot, asked: Query {
    if every tally in tallies { tally.sums_up(contents, store.parts, asked) } {
      every tally in tallies {
        result.get(tally.field.word) is some(counts)
          and are_counts_by(tally.field, counts, contents, store.parts, asked)
      }
    }
  }

  var by_field = Map<Text, List<Count>>()
  for tally in tallies { by_field[tally.field.word] = tally.commonest_first() }

  by_field
}
