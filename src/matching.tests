// Ana (2) was chief engineer on a sailing yacht (1). Ben (5) was chief engineer on a motor yacht
// (3), and a deckhand on a sailing one (4). Chloé (6) has had no jobs.
fn three_blocks() -> Boundaries {
  var blocks = Boundaries()
  for jobs in [2, 2, 0] { blocks.add_block(jobs) }
  blocks
}

fn term(entries: [Size]) -> Plan { :has_term([:dense(BitSet.of(entries))]) }
fn chief_engineer() -> Plan { term([1, 3]) }
fn sail() -> Plan { term([0, 1, 4]) }

// Returns the parents that match, and the children that are shown with them.
fn run(plan: Plan) -> (List<Size>, List<Size>) {
  blocks = three_blocks()
  months = JobMonths.unread()
  Explained { hits, reasons } = explain(plan, blocks, months, blocks.parents)
  expect select(plan, blocks, months, blocks.parents).list() == hits.list()
  (hits.list(), reasons.list())
}

test "grouped conditions have to be met by one job" {
  expect run(:has_child(:all_of([chief_engineer(), sail()]))) == ([2], [1])
}

test "separate groups may be met by different jobs" {
  expect run(:all_of([:has_child(chief_engineer()), :has_child(sail())])) == ([2, 5], [0, 1, 3, 4])
}

test "having a job that isn't under sail differs from having no job that is" {
  expect run(:has_child(:unless(sail()))) == ([5], [3])
  expect run(:unless(:has_child(sail()))) == ([6], [])
}

test "an alternative that fails shows no jobs" {
  is_ana = term([2])
  plan: Plan = :any_of([:all_of([is_ana, :has_child(sail())]), :has_child(chief_engineer())])
  expect run(plan) == ([2, 5], [0, 1, 3])
}
