// Orders the matches by their experience.
part of search

// Returns each row's months in the jobs that meet the group.
fn experience_by_row(source: Segment, group: Query) -> List<Size> {
  blocks = source.boundaries()
  months = JobMonths.load(source, blocks)
  plan = planner.plan_for(group, source)
  jobs = matching.select(plan, blocks, months, blocks.children_of(blocks.parents))
  blocks.parents.list().map(parent => months.add_up(jobs, parent, blocks))
}

fn Matches.best_candidates(self, group: Query, limit: Size) -> List<Candidate> {
  sums = experience_by_row(@segment, group)
  rows = @best_rows(sums, limit)
  var candidates = @candidates_at(rows)
  for at, row in rows { candidates[at].experience = sums[row] }
  candidates
}

fn Matches.best_rows(self, sums: [Size], limit: Size) -> List<Size> {
  var rows = List<Size>()
  for row, parent in @parent_of_row {
    if @hits.has(parent) { rows.push(row) }
  }

  // The sort is stable, so ties stay in the order of their ids.
  rows.sort_by_int(row => -sums[row])
  rows.truncate(limit)
  rows.sort()  // This way each page of blocks is read just once.
  rows
}
