// Counts one segment's matches, in all and under each of a field's terms.
part of search

fn Matches.total(self) -> Size {
  claim every contents: Contents, listing: Listing, asked: Query {
    if bit_counts_are_right() and @answer(contents, listing, asked) {
      result == matches_in(contents, listing, asked)
    }
  }

  @hits.count()
}

// Returns how many candidates count under each of the field's terms.
fn Matches.count_each(self, field: Field, lists: [(Text, TermList)]) -> List<Size> {
  claim result.size == lists.size
  claim every contents: Contents, listing: Listing, asked: Query {
    if bit_counts_are_right()
        and @answer(contents, listing, asked)
        and are_exact(lists, contents.entries(listing.number)) {
      every i, pair in lists {
        if field.all_terms().covers(pair.0) {
          result[i] == matches_under(field, pair.0, contents, listing, asked)
        }
      }
    }
  }

  if field.owner == :job {
    reasons = matching.explain(@plan, @blocks, @months, @hits).reasons
    lists.map(((_, list)) => @count_by_jobs(list, reasons))
  } else {
    lists.map(((_, list)) => @count_by_profiles(list))
  }
}

// This counts the jobs' parents, so several jobs with one term are still one candidate.
fn Matches.count_by_jobs(self, list: TermList, reasons: BitSet) -> Size {
  proved require @has_reasons(reasons)
  claim every contents: Contents, listing: Listing, asked: Query, field: Field, term: Text {
    if @answer(contents, listing, asked)
        and is_term_of_job_field(term, field)
        and is_list_of(term, list, contents.entries(listing.number)) {
      result == matches_under(field, term, contents, listing, asked)
    }
  } by {
    parents = @blocks.list_parents(list.entries_among(reasons))
    listed_parents_are_matching_rows(self, contents, listing, asked, field, term, parents)
  }

  @blocks.list_parents(list.entries_among(reasons)).size
}

spec fn Matches.is_reason_for(self, parent: Size, child: Size) -> Bool {
  @hits.has(parent) and matching.is_reason(child, parent, @plan, @blocks, @months)
}

spec fn Matches.has_reasons(self, reasons: BitSet) -> Bool {
  every parent: Size, child: Size {
    if @blocks.is_parent_of(parent, child) { reasons.has(child) == @is_reason_for(parent, child) }
  }
}

proof fn listed_parents_are_matching_rows(
  found: Matches,
  contents: Contents,
  listing: Listing,
  asked: Query,
  field: Field,
  term: Text,
  parents: [Size],
) {
  entries = contents.entries(listing.number)

  require found.answer(contents, listing, asked), is_term_of_job_field(term, field)
  require is_ascending(parents)
  require every parent: Size {
    parents.has(parent) == any child: Size {
      found.blocks.is_parent_of(parent, child)
        and found.is_reason_for(parent, child)
        and has_term_at(entries, child, term)
    }
  }

  claim parents.size == matches_under(field, term, contents, listing, asked)

  prove parents.size == found.parent_of_row.count(entry => parents.has(entry)) by {
    same_members_same_count(parents, found.parent_of_row, _ => true, entry => parents.has(entry))
  }

  prove every row, parent in found.parent_of_row {
    parents.has(parent) == is_match_under(field, term, contents, listing, row, asked)
  } by {
    profiles = contents.rows(listing.number)
    a_reason_with_a_jobs_term_is_a_job_that_helped(
      found.plan,
      asked,
      found.blocks,
      found.months,
      profiles,
      parent,
      profiles[row],
      field,
      term,
    )
  }
}

fn Matches.count_by_profiles(self, list: TermList) -> Size {
  claim every contents: Contents, listing: Listing, asked: Query, field: Field, term: Text {
    if bit_counts_are_right()
        and field.owner != :job
        and @answer(contents, listing, asked)
        and is_list_of(term, list, contents.entries(listing.number)) {
      result == matches_under(field, term, contents, listing, asked)
    }
  } by {
    listed_hits_are_matching_rows(self, contents, listing, asked, field, term, list)
  }

  list.count_among(@hits)
}

proof fn listed_hits_are_matching_rows(
  found: Matches,
  contents: Contents,
  listing: Listing,
  asked: Query,
  field: Field,
  term: Text,
  list: TermList,
) {
  require found.answer(contents, listing, asked), field.owner != :job
  require is_list_of(term, list, contents.entries(listing.number))
  claim found.parent_of_row.count(entry => found.hits.has(entry) and list.has(entry))
    == matches_under(field, term, contents, listing, asked)

  prove every row, parent in found.parent_of_row {
    (found.hits.has(parent) and list.has(parent))
      == is_match_under(field, term, contents, listing, row, asked)
  }
}

proof fn an_unlisted_term_has_no_matches(
  found: Matches,
  contents: Contents,
  listing: Listing,
  asked: Query,
  field: Field,
  term: Text,
) {
  require found.answer(contents, listing, asked)
  claim matches_under(field, term, contents, listing, asked) == 0
    or any number: Size { has_term_at(contents.entries(listing.number), number, term) }

  if matches_under(field, term, contents, listing, asked) != 0 {
    prove every row in 0..listing.row_count {
      if is_match_under(field, term, contents, listing, row, asked) {
        any number: Size { has_term_at(contents.entries(listing.number), number, term) }
      }
    } by {
      blocks_are_whole(contents.rows(listing.number))
      children_are_the_profiles_own(
        found.blocks,
        contents.entries(listing.number),
        found.parent_of_row[row],
      )
    }
  }
}
