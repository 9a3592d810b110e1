// Finds the live profiles of one segment that meet a query.
part of search

// What a query found in one segment.
type Matches {
  segment: read Segment,
  plan: Plan,
  blocks: Boundaries,
  months: JobMonths,
  parent_of_row: List<Size>,
  hits: BitSet,  // the entries of the live profiles that match
}
  claim every entry: Size {
    if @hits.has(entry) { matching.meets(entry, @plan, @blocks, @months) }
  }

// Whether this row holds a live profile that the query asks for.
spec fn is_match(contents: Contents, listing: Listing, row: Size, asked: Query) -> Bool {
  contents.live_at(listing, row) is some(profile) and satisfies(:parent(profile), asked)
}

// The hits are exactly the rows that match, and each row's entry is that of its own profile.
spec fn Matches.answer(self, contents: Contents, listing: Listing, asked: Query) -> Bool {
  entries = contents.entries(listing.number)
  @segment.number == listing.number
    and marks_parents(@blocks, entries)
    and lists_each_once(@parent_of_row, @hits)
    and is_plan_for(@plan, asked, entries)
    and are_months_for(@months, asked, entries)
    and @parent_of_row.size == listing.row_count
    and contents.rows(listing.number).size == listing.row_count
    and every row, profile in contents.rows(listing.number) {
      entries.get(@parent_of_row[row]) == Entry.parent(profile)
        and @hits.has(@parent_of_row[row]) == is_match(contents, listing, row, asked)
    }
}

spec fn Matches.answer_at(
  self,
  contents: Contents,
  store: Snapshot,
  at: Size,
  asked: Query,
) -> Bool {
  at < store.parts.size and @answer(contents, store.parts[at].listing, asked)
}

fn Matches.find(part: Part, asked: Query) -> Matches {
  from part
  claim every contents: Contents {
    if succeeds and contents.index_reads_back() { result.answer(contents, part.listing, asked) }
  }

  blocks = part.segment.boundaries()
  parent_of_row = blocks.parents.list()
  live = live_parents(blocks, parent_of_row, part.listing)
  plan = planner.plan_for(asked, part.segment, :separate)
  months = if query.asks_for_experience(asked) {
    JobMonths.load(part.segment, blocks)
  } else {
    JobMonths.unread()
  }

  hits = matching.select(plan, blocks, months, live)
  prove every contents: Contents {
    profiles = contents.rows(part.listing.number)
    if contents.index_reads_back() {
      parent_of_row.size == profiles.size and every row, profile in profiles {
        entries_of(profiles).get(parent_of_row[row]) == Entry.parent(profile)
          and matching.meets(parent_of_row[row], plan, blocks, months)
            == satisfies(:parent(profile), asked)
      }
    }
  } by {
    if contents.index_reads_back() {
      rows_match_as_their_profiles_do(
        plan,
        asked,
        blocks,
        months,
        contents.rows(part.listing.number),
        parent_of_row,
      )
    }
  }

  Matches { segment: part.segment, plan, blocks, months, parent_of_row, hits }
}

// Returns the first `limit` rows that match, from `start` on.
fn Matches.hit_rows(self, start: Size, limit: Size) -> List<Size> {
  claim every j, row in result {
    row < @parent_of_row.size
      and @hits.has(@parent_of_row[row])
      and every i in 0..j { result[i] < row }
  }

  claim if start == 0 {
    result.size == min(@parent_of_row.count(parent => @hits.has(parent)), limit)
  }

  claim if start == 0 and limit >= @parent_of_row.size {
    every row, parent in @parent_of_row { result.has(row) == @hits.has(parent) }
  }

  var rows = List<Size>()
  for row in start..@parent_of_row.size {
    invariant every j in 0..rows.size {
      rows[j] < row and every i in 0..j { rows[i] < rows[j] }
    }

    if rows.size == limit { break }
    if @hits.has(@parent_of_row[row]) { rows.push(row) }
  }

  rows
}

// A replaced or deleted block stays in its segment, so this is what hides it from a search.
fn live_parents(blocks: Boundaries, parent_of_row: [Size], listing: Listing) -> BitSet {
  require parent_of_row.size == listing.row_count
  proved require blocks.has_parents(parent_of_row)
  claim every entry: Size {
    if result.has(entry) { blocks.parents.has(entry) }
  }

  claim every row, parent in parent_of_row { result.has(parent) == listing.is_live(row) }

  var live = copy blocks.parents
  deleted = listing.deleted.list()
  for at, row in deleted {
    invariant every entry: Size {
      live.has(entry)
        == (blocks.parents.has(entry)
          and every i in 0..at { parent_of_row.get(deleted[i]) != entry })
    }

    live.remove(parent_of_row[row])
  }

  live
}
