// What a page of a ranked search has to hold, for claims. None of this runs.
part of search

spec fn Place.is_ahead_of(self, other: Place) -> Bool {
  @experience > other.experience or (@experience == other.experience and @id < other.id)
}

spec fn Candidate.place(self) -> Place { Place { experience: @experience else 0, id: @id } }

// The matches that come after a place, or all of them.
spec data Ranking { contents: Contents, asked: Query, group: Query, after: Place? }

spec fn Ranking.has_at(self, place: Place, listing: Listing, row: Size) -> Bool {
  is_match(@contents, listing, row, @asked)
    and @contents.live_at(listing, row) is some(profile)
    and place.is_of(profile, @group)
    and if @after is some(start) { start.is_ahead_of(place) }
}

spec fn Ranking.has(self, place: Place, listing: Listing) -> Bool {
  opaque
  any row: Size { @has_at(place, listing, row) }
}

spec fn is_in_order(page: [Candidate]) -> Bool {
  every j in 0..page.size {
    every i in 0..j { not page[j].place().is_ahead_of(page[i].place()) }
  }
}

spec fn has_nobody_twice(page: [Candidate]) -> Bool {
  every j in 0..page.size {
    every i in 0..j { page[i].id != page[j].id }
  }
}

// This place is on the page, or else the page was full before it came to it.
spec fn does_not_skip(page: [Candidate], place: Place, limit: Size) -> Bool {
  opaque
  (any shown in page { shown.place() == place })
    or (page.size == limit and every shown in page { not place.is_ahead_of(shown.place()) })
}

// The page has the best of one segment's matches, in any order.
spec fn Ranking.has_as_best(self, page: [Candidate], listing: Listing, limit: Size) -> Bool {
  opaque
  has_nobody_twice(page)
    and (every shown in page {
      shown.experience is not none and @has(shown.place(), listing)
    })
    and every place: Place {
      if @has(place, listing) { does_not_skip(page, place, limit) }
    }
}

// The page has the first of these segments' matches, each once and in order.
spec fn Ranking.starts_with(self, page: [Candidate], parts: [Part], limit: Size) -> Bool {
  opaque
  is_in_order(page)
    and has_nobody_twice(page)
    and (every shown in page {
      shown.experience is not none and any part in parts { @has(shown.place(), part.listing) }
    })
    and every part in parts {
      every place: Place {
        if @has(place, part.listing) { does_not_skip(page, place, limit) }
      }
    }
}

// If the search is ranked, this is its page for the first `count` segments.
spec fn Request.has_page(
  self,
  page: [Candidate],
  contents: Contents,
  store: Snapshot,
  count: Int,
  after: Place?,
) -> Bool {
  0 <= count <= store.parts.size
    and if @rank is some(group) and share_no_id(contents, store.parts) {
      Ranking { contents, asked: @query, group, after }.starts_with(
        page,
        store.parts[..count],
        @limit,
      )
    }
}

// The place is that of the live profile that a ranked request names, if it names one.
spec fn Request.starts_after(self, after: Place?, contents: Contents, store: Snapshot) -> Bool {
  opaque
  (some(id), some(group)) = (@after, @rank) else return after is none
  after is some(place) and place.id == id and any profile: Profile {
    store.holds(contents, profile) and place.is_of(profile, group)
  }
}

// No id is live in two segments. Each commit is proved to keep that so.
spec fn share_no_id(contents: Contents, parts: [Part]) -> Bool {
  opaque
  every j in 0..parts.size {
    every i in 0..j {
      every row: Size, other_row: Size {
        if contents.live_at(parts[i].listing, row) is some(one)
            and contents.live_at(parts[j].listing, other_row) is some(other) {
          one.id != other.id
        }
      }
    }
  }
}

spec fn is_best_of_both(page: [Candidate], a: [Candidate], b: [Candidate], limit: Size) -> Bool {
  opaque
  is_in_order(page)
    and (if has_nobody_twice(a + b) { has_nobody_twice(page) })
    and (every shown in page { a.has(shown) or b.has(shown) })
    and every place: Place {
      if does_not_skip(a, place, limit) or does_not_skip(b, place, limit) {
        does_not_skip(page, place, limit)
      }
    }
}

// If a full page came before this place, then at least `limit` candidates still do.
proof fn a_cut_skips_nobody(
  sorted: [Candidate],
  a: [Candidate],
  b: [Candidate],
  place: Place,
  limit: Size,
) {
  require is_in_order(sorted), is_permutation(sorted, a + b)
  require does_not_skip(a, place, limit) or does_not_skip(b, place, limit)
  claim does_not_skip(sorted[..min(limit, sorted.size)], place, limit)

  if not any shown in sorted { shown.place() == place } {
    prove count_up_to(place, a) >= limit or count_up_to(place, b) >= limit
    prove count_up_to(place, sorted) >= limit
    prove every i in 0..limit { not place.is_ahead_of(sorted[i].place()) } by {
      prove count_up_to(place, sorted)
        == count_up_to(place, sorted[..i]) + count_up_to(place, sorted[i..])
    }
  }
}

spec fn count_up_to(place: Place, page: [Candidate]) -> Int {
  page.count(shown => not place.is_ahead_of(shown.place()))
}

proof fn one_more_ranked_part(
  ranking: Ranking,
  page: [Candidate],
  earlier: [Candidate],
  more: [Candidate],
  parts: [Part],
  at: Size,
  limit: Size,
) {
  require at < parts.size, share_no_id(ranking.contents, parts)
  require ranking.starts_with(earlier, parts[..at], limit)
  require ranking.has_as_best(more, parts[at].listing, limit)
  require is_best_of_both(page, earlier, more, limit)
  claim ranking.starts_with(page, parts[..at + 1], limit)

  // The two come from different segments, which share no live id.
  prove has_nobody_twice(earlier + more)
}

// Within a segment, an earlier row has an earlier id.
spec fn beats(row: Size, other: Size, sums: [Size]) -> Bool {
  row < sums.size
    and other < sums.size
    and (sums[row] > sums[other] or (sums[row] == sums[other] and row < other))
}

spec fn is_chosen_or_beaten(row: Size, chosen: [Size], sums: [Size], limit: Size) -> Bool {
  chosen.has(row) or (chosen.size == limit and every other in chosen { beats(other, row, sums) })
}

spec fn Matches.is_eligible(
  self,
  row: Size,
  profiles: [Profile],
  sums: [Size],
  after: Place?,
) -> Bool {
  row < min(profiles.size, min(sums.size, @parent_of_row.size))
    and @hits.has(@parent_of_row[row])
    and if after is some(start) {
      start.is_ahead_of(Place { experience: sums[row], id: profiles[row].id })
    }
}

spec fn Matches.are_best_rows(
  self,
  rows: [Size],
  profiles: [Profile],
  sums: [Size],
  after: Place?,
  limit: Size,
) -> Bool {
  opaque
  (every j, row in rows {
    @is_eligible(row, profiles, sums, after) and every i in 0..j { rows[i] != row }
  })
    and every row: Size {
      if @is_eligible(row, profiles, sums, after) { is_chosen_or_beaten(row, rows, sums, limit) }
    }
}

proof fn best_rows_make_the_best_page(
  found: Matches,
  ranking: Ranking,
  listing: Listing,
  sums: [Size],
  rows: [Size],
  page: [Candidate],
  limit: Size,
) {
  profiles = ranking.contents.rows(listing.number)

  require found.answer(ranking.contents, listing, ranking.asked)
  require have_ascending_ids(profiles), are_sums_of(sums, profiles, ranking.group)
  require found.are_best_rows(rows, profiles, sums, ranking.after, limit), page.size == rows.size
  require every i, shown in page {
    shown.is_found_at(ranking.contents, listing, rows[i], ranking.asked)
      and shown.experience == sums.get(rows[i])
  }

  claim ranking.has_as_best(page, listing, limit)

  prove every i, shown in page {
    rows[i] < profiles.size
      and shown.id == profiles[rows[i]].id
      and shown.experience == sums[rows[i]]
  }

  prove every place: Place, row: Size {
    if ranking.has_at(place, listing, row) { does_not_skip(page, place, limit) }
  } by {
    prove is_chosen_or_beaten(row, rows, sums, limit)
  }
}
