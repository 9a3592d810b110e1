// Orders the matches by their experience.
part of search

// Where someone stands in a ranking. It names no row or segment, so a merge doesn't move it.
data Place { experience: Size, id: Text }

spec fn Place.is_of(self, profile: Profile, group: Query) -> Bool {
  @id == profile.id and @experience == experience(profile, group)
}

// A ranked page can't start after someone who isn't in the store.
pub data UnknownAfter { id: Text }

// Returns the place that a ranked page starts after.
fn Request.start_in(self, store: Snapshot) -> Place? {
  claim every contents: Contents {
    if succeeds and contents.index_reads_back() and contents.rows_read_back() {
      @starts_after(result, contents, store)
    }
  }

  claim if succeeds and @after is none { result is none }

  place_of(store, try @after, try @rank)
}

fn place_of(store: Snapshot, id: Str, group: Query) -> Place {
  claim every contents: Contents {
    if succeeds and contents.index_reads_back() and contents.rows_read_back() {
      result.id == id and any profile: Profile {
        store.holds(contents, profile) and result.is_of(profile, group)
      }
    }
  }

  claim every contents: Contents, profile: Profile {
    if fails UnknownAfter and contents.rows_read_back() and store.holds(contents, profile) {
      profile.id != id
    }
  }

  (at, row) = store.locate(id) else fail UnknownAfter { id }
  Place { experience: experience_by_row(store.parts[at].segment, group)[row], id }
}

spec fn are_sums_of(sums: [Size], profiles: [Profile], group: Query) -> Bool {
  sums.size == profiles.size
    and every row, profile in profiles { sums[row] == experience(profile, group) }
}

// Returns each row's months in the jobs that meet the group.
fn experience_by_row(source: Segment, group: Query) -> List<Size> {
  claim every contents: Contents {
    if succeeds and contents.index_reads_back() {
      are_sums_of(result, contents.rows(source.number), group)
    }
  }

  blocks = source.boundaries()
  months = JobMonths.load(source, blocks)
  plan = planner.plan_for(group, source, :united)
  jobs = matching.select(plan, blocks, months, blocks.children_of(blocks.parents))
  parents = blocks.parents.list()
  prove every contents: Contents {
    profiles = contents.rows(source.number)
    if contents.index_reads_back() {
      parents.size == profiles.size and every row, profile in profiles {
        months.sum_of(jobs, parents[row], blocks) == experience(profile, group)
      }
    }
  } by {
    if contents.index_reads_back() {
      matching.selected_jobs_add_up(jobs, plan, blocks, months, blocks.parents)
      rows_add_up_as_their_profiles_do(
        plan,
        group,
        blocks,
        months,
        contents.rows(source.number),
        parents,
      )
    }
  }

  parents.map(parent => months.add_up(jobs, parent, blocks))
}

fn Matches.best_candidates(self, group: Query, after: Place?, limit: Size) -> List<Candidate> {
  claim every contents: Contents, listing: Listing, asked: Query {
    if succeeds and contents.rows_read_back() and @answer(contents, listing, asked) {
      (every candidate in result {
        any row: Size { candidate.is_found_at(contents, listing, row, asked) }
      })
        and if after is none {
          result.size == min(matches_in(contents, listing, asked), limit)
        }
    }
  }

  claim every contents: Contents, listing: Listing, asked: Query {
    if succeeds and contents.all_reads_back() and @answer(contents, listing, asked) {
      Ranking { contents, asked, group, after }.has_as_best(result, listing, limit)
    }
  }

  sums = experience_by_row(@segment, group)
  rows = @best_rows(sums, after, limit)
  var candidates = @candidates_at(rows)
  for at, row in rows {
    invariant candidates.size == rows.size
    invariant every i in 0..at { candidates[i].experience == sums.get(rows[i]) }
    invariant every contents: Contents, listing: Listing, asked: Query {
      if contents.rows_read_back() and @answer(contents, listing, asked) {
        every i, candidate in candidates {
          candidate.is_found_at(contents, listing, rows[i], asked)
        }
      }
    }

    candidates[at].experience = sums[row]
  }

  prove every contents: Contents, listing: Listing, asked: Query {
    if contents.all_reads_back() and @answer(contents, listing, asked) {
      Ranking { contents, asked, group, after }.has_as_best(candidates, listing, limit)
    }
  } by {
    best_rows_make_the_best_page(
      self,
      Ranking { contents, asked, group, after },
      listing,
      sums,
      rows,
      candidates,
      limit,
    )
  }

  candidates
}

fn Matches.best_rows(self, sums: [Size], after: Place?, limit: Size) -> List<Size> {
  claim if succeeds {
    every row in result { row < @parent_of_row.size and @hits.has(@parent_of_row[row]) }
  }

  claim if succeeds and after is none {
    result.size == min(@parent_of_row.count(parent => @hits.has(parent)), limit)
  }

  claim every contents: Contents {
    profiles = contents.rows(@segment.number)
    if succeeds
        and contents.order_reads_back()
        and profiles.size == sums.size == @parent_of_row.size {
      @are_best_rows(result, profiles, sums, after, limit)
    }
  }

  var rows = @hit_rows(0, @parent_of_row.size)
  if after is some(place) {
    first_later_id = @segment.rows_through(place.id)
    rows.retain(row => {
      sums[row] < place.experience or (sums[row] == place.experience and row >= first_later_id)
    })
  }

  most_experienced(rows, sums, limit)
}

// Returns the chosen rows in ascending order, so that each page of blocks is read just once.
fn most_experienced(take rows: List<Size>, sums: [Size], limit: Size) -> List<Size> {
  proved require every j in 0..rows.size {
    every i in 0..j { rows[i] < rows[j] }
  }

  claim result.size == min(rows.size, limit)
  claim every j, row in result {
    rows.has(row) and every i in 0..j { result[i] != row }
  }

  claim if every row in rows { row < sums.size } {
    every row in rows { is_chosen_or_beaten(row, result, sums, limit) }
  }

  // The sort is stable, so ties stay in the order of their ids.
  rows.sort_by_int(row => -sums[row])
  prove every j in 0..rows.size {
    every i in 0..j { rows[i] != rows[j] }
  }

  rows.truncate(limit)
  rows.sort()
  rows
}
