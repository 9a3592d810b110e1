// What a search's total and its counts mean, for claims. None of this runs.
part of search

// A profile is one row, so it counts once however many of its jobs match.
spec fn matches_in(contents: Contents, listing: Listing, asked: Query) -> Int {
  range_list(0, listing.row_count).count(row => is_match(contents, listing, row, asked))
}

spec fn matches_under(
  field: Field,
  term: Text,
  contents: Contents,
  listing: Listing,
  asked: Query,
) -> Int {
  opaque
  range_list(0, listing.row_count)
    .count(row => is_match_under(field, term, contents, listing, row, asked))
}

// A job's field counts through the jobs that matched, and any other through the profile itself.
spec fn is_match_under(
  field: Field,
  term: Text,
  contents: Contents,
  listing: Listing,
  row: Size,
  asked: Query,
) -> Bool {
  is_match(contents, listing, row, asked)
    and contents.live_at(listing, row) is some(profile)
    and if field.owner == :job {
      has_matching_job_with(term, profile, asked)
    } else {
      Entry.parent(profile).has_term(term)
    }
}

spec fn total_of(contents: Contents, parts: [Part], asked: Query) -> Int {
  parts.sum(part => matches_in(contents, part.listing, asked))
}

spec fn total_under(
  field: Field,
  term: Text,
  contents: Contents,
  parts: [Part],
  asked: Query,
) -> Int {
  parts.sum(part => matches_under(field, term, contents, part.listing, asked))
}

// Each count is that of one of the field's terms, and no term with a match is left out.
spec fn are_counts_by(
  field: Field,
  counts: [Count],
  contents: Contents,
  parts: [Part],
  asked: Query,
) -> Bool {
  opaque
  (every count in counts {
    any term: Text {
      field.all_terms().covers(term)
        and count.reports(field, term, total_under(field, term, contents, parts, asked))
    }
  })
    and every term: Text {
      candidates = total_under(field, term, contents, parts, asked)
      if field.all_terms().covers(term) and candidates > 0 {
        any count in counts { count.reports(field, term, candidates) }
      }
    }
}

spec fn Count.reports(self, field: Field, term: Text, candidates: Int) -> Bool {
  @value == field.value_in(term) and @candidates == candidates and candidates > 0
}

// Nobody is promised more candidates in a port, language or role than were found in all.
pub proof fn no_count_exceeds_the_total(
  field: Field,
  counts: [Count],
  contents: Contents,
  parts: [Part],
  asked: Query,
) {
  require are_counts_by(field, counts, contents, parts, asked)
  claim every count in counts { count.candidates <= total_of(contents, parts, asked) }

  prove every term: Text {
    total_under(field, term, contents, parts, asked) <= total_of(contents, parts, asked)
  }
}

// Nobody counts under a role that isn't in their profile as it's now stored. No proof uses this. It
// guards against a slip in `is_match_under` or in the terms, such as a yacht's name that passes for
// a role, since those judge every count.
pub proof fn a_counted_role_was_held(
  term: Text,
  contents: Contents,
  listing: Listing,
  row: Size,
  asked: Query,
) {
  require Field.role.all_terms().covers(term)
  require is_match_under(:role, term, contents, listing, row, asked)
  claim contents.live_at(listing, row) is some(profile)
    and any job in profile.jobs { term == Field.role.words_term(job.role) }
}
