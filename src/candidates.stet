// Turns hits into candidates, with the jobs and certificates that matched.
part of search

// Only the blocks of these candidates are read.
fn Matches.first_candidates(self, after: Text?, limit: Size) -> List<Candidate> {
  rows = @first_rows(after, limit)
  shown = BitSet.of(rows.map(row => @parent_of_row[row]))
  reasons = matching.reasons(@plan, @blocks, shown)
  var stored = @segment.blocks()
  rows.map(row => {
    Candidate.of(stored.profile_at(row), @blocks.block_start(@parent_of_row[row]), reasons)
  })
}

fn Matches.first_rows(self, after: Text?, limit: Size) -> List<Size> {
  var rows = List<Size>()
  start = if after is some(id) { @segment.rows_through(id) } else { 0 }
  for row in start..@parent_of_row.size {
    if rows.size == limit { break }
    if @hits.has(@parent_of_row[row]) { rows.push(row) }
  }

  rows
}

fn Candidate.of(take profile: Profile, block_start: Size, reasons: BitSet) -> Candidate {
  Profile { id, name, home_port, languages, jobs, certificates } = take profile
  Candidate {
    id,
    name,
    home_port,
    languages,
    matching_jobs: chosen_entries(jobs, block_start, reasons),
    matching_certificates: chosen_entries(certificates, block_start + jobs.size, reasons),
  }
}

// The entries are numbered from `first`.
fn chosen_entries<T: Copy>(entries: [T], first: Size, chosen: BitSet) -> List<T> {
  var kept = List<T>()
  for i, entry in entries {
    if chosen.has(first + i) { kept.push(entry) }
  }

  kept
}
