// Turns hits into candidates, with the jobs and certificates that matched.
part of search

// The candidate is this profile, with just the jobs and certificates that helped it to match.
spec fn Candidate.shows(self, profile: Profile, asked: Query) -> Bool {
  opaque
  (@id, @name, @home_port, @languages)
      == (profile.id, profile.name, profile.home_port, profile.languages)
    and @matching_jobs == profile.jobs.filter(job => helped(:job(job), profile, asked))
    and @matching_certificates
      == profile.certificates.filter(held => helped(:certificate(held), profile, asked))
}

spec fn Candidate.is_found_at(
  self,
  contents: Contents,
  listing: Listing,
  row: Size,
  asked: Query,
) -> Bool {
  is_match(contents, listing, row, asked)
    and contents.live_at(listing, row) is some(profile)
    and @shows(profile, asked)
}

spec fn Candidate.is_found_in(self, contents: Contents, store: Snapshot, asked: Query) -> Bool {
  any part in store.parts {
    any row: Size { @is_found_at(contents, part.listing, row, asked) }
  }
}

// Only the blocks of these candidates are read.
fn Matches.candidates_at(self, rows: [Size]) -> List<Candidate> {
  proved require every row in rows { row < @parent_of_row.size and @hits.has(@parent_of_row[row]) }
  claim if succeeds { result.size == rows.size }
  claim every contents: Contents, listing: Listing, asked: Query {
    if succeeds and contents.rows_read_back() and @answer(contents, listing, asked) {
      every i, candidate in result { candidate.is_found_at(contents, listing, rows[i], asked) }
    }
  }

  reasons = @reasons_for(rows)
  var stored = @segment.blocks(), candidates = List<Candidate>()
  for at, row in rows {
    invariant candidates.size == at
    invariant every contents: Contents, listing: Listing, asked: Query {
      if contents.rows_read_back() and @answer(contents, listing, asked) {
        every i, candidate in candidates {
          candidate.is_found_at(contents, listing, rows[i], asked)
        }
      }
    }

    candidates.push(Candidate.of(stored.profile_at(row), @block_start(row), reasons))
  }

  candidates
}

fn Matches.block_start(self, row: Size) -> Size { @blocks.block_start(@parent_of_row[row]) }

fn Matches.reasons_for(self, rows: [Size]) -> BitSet {
  proved require every row in rows { row < @parent_of_row.size and @hits.has(@parent_of_row[row]) }
  claim every contents: Contents, listing: Listing, asked: Query, row: Size {
    if @answer(contents, listing, asked) and rows.has(row) {
      are_helpful(result, @block_start(row), contents.rows(listing.number)[row], asked)
    }
  } by {
    profiles = contents.rows(listing.number)
    reasons_are_helpful(
      @plan,
      asked,
      @blocks,
      @months,
      profiles,
      @parent_of_row[row],
      profiles[row],
      @block_start(row),
      result,
    )
  }

  matching.explain(@plan, @blocks, @months, BitSet.of(rows.map(row => @parent_of_row[row]))).reasons
}

fn Candidate.of(take profile: Profile, block_start: Size, reasons: BitSet) -> Candidate {
  claim every asked: Query {
    if are_helpful(reasons, block_start, profile, asked) { result.shows(profile, asked) }
  }

  Profile { id, name, home_port, languages, jobs, certificates } = take profile
  Candidate {
    id,
    name,
    home_port,
    languages,
    matching_jobs: chosen_entries(jobs, block_start, reasons),
    matching_certificates: chosen_entries(certificates, block_start + jobs.size, reasons),
  }
}

// The entries are numbered from `first`.
fn chosen_entries<T: Copy>(entries: [T], first: Size, chosen: BitSet) -> List<T> {
  var kept = List<T>()
  for i, entry in entries {
    if chosen.has(first + i) { kept.push(entry) }
  }

  kept
}
