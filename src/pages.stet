// Chooses the candidates to show. Each segment offers its own first ones, by id or by rank, and the
// page keeps the first of them all.
part of search

type Page {
  request: read Request,
  start: Place?,  // what a ranked page comes after
  candidates: List<Candidate> = [],
}

// The page has only matches. A first page has as many as the first `count` segments can give it.
spec fn Page.is_filled_from(self, contents: Contents, store: Snapshot, count: Int) -> Bool {
  opaque
  0 <= count <= store.parts.size
    and (every candidate in @candidates { candidate.is_found_in(contents, store, @request.query) })
    and if @request.after is none {
      total = total_of(contents, store.parts[..count], @request.query)
      @start is none and @candidates.size == min(total, @request.limit)
    }
}

spec fn Page.is_ranked_from(self, contents: Contents, store: Snapshot, count: Int) -> Bool {
  @request.has_page(@candidates, contents, store, count, @start)
}

fn Page.new(request: Request, store: Snapshot) -> Page {
  from request

  Page { request, start: request.start_in(store) }
}

fn Page.add(edit self, matches: Matches) {
  claim identical(self, Page { ..old self, candidates: @candidates })
  claim if succeeds { @candidates.size <= @request.limit }
  claim every contents: Contents, store: Snapshot, at: Size {
    if succeeds
        and contents.rows_read_back()
        and matches.answer_at(contents, store, at, @request.query)
        and (old self).is_filled_from(contents, store, at) {
      @is_filled_from(contents, store, at + 1)
    }
  }

  claim every contents: Contents, store: Snapshot, at: Size {
    if succeeds
        and contents.all_reads_back()
        and matches.answer_at(contents, store, at, @request.query)
        and (old self).is_ranked_from(contents, store, at) {
      @is_ranked_from(contents, store, at + 1)
    }
  }

  more = match @request.rank {
    some(group) => matches.best_candidates(group, @start, @request.limit)
    none => matches.first_candidates(@request.after, @request.limit)
  }

  spec added = more
  keep_first(edit @candidates, more, @request.limit)
  prove every contents: Contents, store: Snapshot, at: Size {
    if contents.all_reads_back()
        and matches.answer_at(contents, store, at, @request.query)
        and (old self).is_ranked_from(contents, store, at) {
      @is_ranked_from(contents, store, at + 1)
    }
  } by {
    if @request.rank is some(group) and share_no_id(contents, store.parts) {
      ranking = Ranking { contents, asked: @request.query, group, after: @start }
      one_more_ranked_part(
        ranking,
        @candidates,
        old @candidates,
        added,
        store.parts,
        at,
        @request.limit,
      )
    }
  }
}

fn Matches.first_candidates(self, after: Text?, limit: Size) -> List<Candidate> {
  claim every contents: Contents, listing: Listing, asked: Query {
    if succeeds and contents.rows_read_back() and @answer(contents, listing, asked) {
      (every candidate in result {
        any row: Size { candidate.is_found_at(contents, listing, row, asked) }
      })
        and if after is none {
          result.size == min(matches_in(contents, listing, asked), limit)
        }
    }
  }

  start = if after is some(id) { @segment.rows_through(id) } else { 0 }
  @candidates_at(@hit_rows(start, limit))
}

// Leaves the page with the first `limit` of its own candidates and these.
fn keep_first(edit page: List<Candidate>, take more: List<Candidate>, limit: Size) {
  claim page.size == min(old page.size + more.size, limit)
  claim every shown in page { (old page).has(shown) or more.has(shown) }
  claim is_best_of_both(page, old page, more, limit)

  spec added = more
  page.append(more)

  // Nobody has a sum unless the search is ranked. So on a plain page they all tie, and go by id.
  page.sort_by(candidate => (-(candidate.experience else 0), candidate.id[..]))
  spec sorted = page
  page.truncate(limit)
  prove every place: Place {
    if does_not_skip(old page, place, limit) or does_not_skip(added, place, limit) {
      does_not_skip(page, place, limit)
    }
  } by {
    a_cut_skips_nobody(sorted, old page, added, place, limit)
  }
}
