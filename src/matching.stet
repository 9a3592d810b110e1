// Finds the entries of one segment that meet a condition.
import bitset { BitSet }
import ./boundaries { Boundaries }
import ./job_months { JobMonths }
import ./term_list { TermList }
import ./terms { Comparison }

// A query names its terms, and a Plan holds one segment's lists for them.
pub type Condition<Terms> =
  | has_term(Terms)
  | all_of(List<Condition<Terms>>)
  | any_of(List<Condition<Terms>>)
  | unless(Condition<Terms>)
  | has_child(Condition<Terms>)
  | has_experience(Condition<Terms>, Threshold)

// What a sum of months is compared with, and how.
pub data Threshold { comparison: Comparison, months: u16 }

pub spec fn Threshold.allows(self, sum: Int) -> Bool {
  if sum < @months { return @comparison is :below | :at_most }
  if sum > @months { return @comparison is :above | :at_least }
  @comparison is :at_most | :equal | :at_least
}

fn Threshold.is_met_by(self, sum: Size) -> Bool {
  claim result == @allows(sum)

  match @comparison {
    :at_most => sum <= @months
    :at_least => sum >= @months
    :below => sum < @months
    :above => sum > @months
    :equal => sum == @months
  }
}

pub type Plan = Condition<List<TermList>>

// What a condition means. `has_child` asks for one child that meets all of its condition.
pub spec fn meets(entry: Size, plan: Plan, blocks: Boundaries, months: JobMonths) -> Bool {
  decreases (node_count(plan), 0)

  match plan {
    :has_term(lists) => any list in lists { list.has(entry) }
    :all_of(parts) => every part in parts { meets(entry, part, blocks, months) }
    :any_of(parts) => any part in parts { meets(entry, part, blocks, months) }
    :unless(inner) => not meets(entry, inner, blocks, months)
    :has_child(inner) => any child in 0..entry {
      blocks.is_parent_of(entry, child) and meets(child, inner, blocks, months)
    }
    :has_experience(inner, threshold) =>
      threshold.allows(months_under(entry, entry, inner, blocks, months))
  }
}

// The months of this parent's children that meet the plan, and come before `end`.
pub spec fn months_under(
  parent: Size,
  end: Size,
  plan: Plan,
  blocks: Boundaries,
  months: JobMonths,
) -> Int {
  decreases (node_count(plan), end)

  if end == 0 { return 0 }
  child = end - 1
  is_added = blocks.is_parent_of(parent, child) and meets(child, plan, blocks, months)
  months_under(parent, child, plan, blocks, months) + if is_added { months.at(child) } else { 0 }
}

spec fn node_count(plan: Plan) -> Int {
  claim result > 0

  match plan {
    :has_term(_) => 1
    :all_of(parts) | :any_of(parts) => 1 + parts.sum(part => node_count(part))
    :unless(inner) | :has_child(inner) | :has_experience(inner, _) => 1 + node_count(inner)
  }
}

pub proof fn selected_jobs_add_up(
  jobs: BitSet,
  plan: Plan,
  blocks: Boundaries,
  months: JobMonths,
  candidates: BitSet,
) {
  require every parent: Size, child: Size {
    if candidates.has(parent) and blocks.is_parent_of(parent, child) {
      jobs.has(child) == meets(child, plan, blocks, months)
    }
  }

  claim every parent: Size {
    if candidates.has(parent) {
      months.sum_of(jobs, parent, blocks) == months_under(parent, parent, plan, blocks, months)
    }
  } by {
    prove every end in 0..=parent {
      range_list(0, end).sum(child => months.share_of(child, jobs, parent, blocks))
        == months_under(parent, end, plan, blocks, months)
    }
  }
}

spec fn condition_count(plan: Plan) -> Int {
  match plan {
    :has_term(_) => 1
    :all_of(parts) | :any_of(parts) => parts.sum(part => condition_count(part))
    :unless(inner) | :has_child(inner) | :has_experience(inner, _) => condition_count(inner)
  }
}

// Each part of the plan only looks at the candidates that the parts before it have left.
pub fn select(plan: Plan, blocks: Boundaries, months: JobMonths, candidates: BitSet) -> BitSet {
  claim every entry: Size {
    result.has(entry) == (candidates.has(entry) and meets(entry, plan, blocks, months))
  }

  // Each condition is tried once, however deeply it's nested.
  claim if succeeds { term_list.listed_among.calls.size <= condition_count(plan) }

  match plan {
    :has_term(lists) => term_list.listed_among(lists, candidates)
    :all_of(parts) => {
      var left = copy candidates
      for at, part in parts {
        invariant term_list.listed_among.calls.size
          <= parts[..at].sum(done => condition_count(done))

        left = select(part, blocks, months, left)
      }

      left
    }
    :any_of(parts) => {
      var found = BitSet()
      for at, part in parts {
        invariant term_list.listed_among.calls.size
          <= parts[..at].sum(done => condition_count(done))

        found.add_all(select(part, blocks, months, candidates))
      }

      found
    }
    :unless(inner) => {
      var left = copy candidates
      left.remove_all(select(inner, blocks, months, candidates))
      left
    }
    :has_child(inner) =>
      blocks.parents_of(select(inner, blocks, months, blocks.children_of(candidates)))
    :has_experience(inner, threshold) => {
      jobs = select(inner, blocks, months, blocks.children_of(candidates))
      proof selected_jobs_add_up(jobs, inner, blocks, months, candidates)
      with_experience(threshold, jobs, blocks, months, candidates)
    }
  }
}

// Returns the candidates whose own `jobs` add up to a sum that meets the threshold.
fn with_experience(
  threshold: Threshold,
  jobs: BitSet,
  blocks: Boundaries,
  months: JobMonths,
  candidates: BitSet,
) -> BitSet {
  claim every entry: Size {
    result.has(entry)
      == (candidates.has(entry) and threshold.allows(months.sum_of(jobs, entry, blocks)))
  }

  var found = BitSet()
  for parent in candidates.list() {
    if threshold.is_met_by(months.add_up(jobs, parent, blocks)) { found.add(parent) }
  }

  found
}

// Whether `child` is one of the reasons that `parent` meets the plan. A child under `unless` is
// never a reason, and nor is one in an alternative that the parent doesn't meet.
pub spec fn is_reason(
  child: Size,
  parent: Size,
  plan: Plan,
  blocks: Boundaries,
  months: JobMonths,
) -> Bool {
  match plan {
    :has_term(_) | :unless(_) => false
    :all_of(parts) | :any_of(parts) => any part in parts {
      meets(parent, part, blocks, months) and is_reason(child, parent, part, blocks, months)
    }
    :has_child(inner) | :has_experience(inner, _) =>
      blocks.is_parent_of(parent, child) and meets(child, inner, blocks, months)
  }
}

// The candidates that meet a plan, and the jobs and certificates to show with them.
pub data Explained { hits: BitSet, reasons: BitSet = BitSet() }

pub fn explain(plan: Plan, blocks: Boundaries, months: JobMonths, candidates: BitSet) -> Explained {
  claim every entry: Size {
    result.hits.has(entry) == (candidates.has(entry) and meets(entry, plan, blocks, months))
  }

  // So what's shown with one candidate doesn't depend on the others.
  claim every parent: Size, child: Size {
    if blocks.is_parent_of(parent, child) {
      result.reasons.has(child)
        == (result.hits.has(parent) and is_reason(child, parent, plan, blocks, months))
    }
  }

  claim if succeeds { term_list.listed_among.calls.size <= condition_count(plan) }

  match plan {
    :has_term(_) | :unless(_) => Explained { hits: select(plan, blocks, months, candidates) }
    :all_of(parts) => {
      var found = Explained { hits: copy candidates }
      for at, part in parts {
        invariant term_list.listed_among.calls.size
          <= parts[..at].sum(done => condition_count(done))
        invariant every entry: Size {
          found.hits.has(entry)
            == (candidates.has(entry)
              and every i in 0..at { meets(entry, parts[i], blocks, months) })
        }

        invariant every parent: Size, child: Size {
          if blocks.is_parent_of(parent, child) and found.hits.has(parent) {
            found.reasons.has(child)
              == any i in 0..at { is_reason(child, parent, parts[i], blocks, months) }
          }
        }

        Explained { hits, reasons } = explain(part, blocks, months, found.hits)
        found.hits = hits
        found.reasons.add_all(reasons)
      }

      // An earlier part may have given reasons for a candidate that a later one ruled out.
      found.reasons.retain_all(blocks.children_of(found.hits))
      found
    }
    :any_of(parts) => {
      var found = Explained { hits: BitSet() }
      for at, part in parts {
        invariant term_list.listed_among.calls.size
          <= parts[..at].sum(done => condition_count(done))
        invariant every entry: Size {
          found.hits.has(entry)
            == (candidates.has(entry) and any i in 0..at { meets(entry, parts[i], blocks, months) })
        }

        invariant every parent: Size, child: Size {
          if blocks.is_parent_of(parent, child) {
            found.reasons.has(child)
              == (candidates.has(parent) and any i in 0..at {
                meets(parent, parts[i], blocks, months)
                  and is_reason(child, parent, parts[i], blocks, months)
              })
          }
        }

        Explained { hits, reasons } = explain(part, blocks, months, candidates)
        found.hits.add_all(hits)
        found.reasons.add_all(reasons)
      }

      found
    }
    :has_child(inner) => {
      reasons = select(inner, blocks, months, blocks.children_of(candidates))
      Explained { hits: blocks.parents_of(reasons), reasons }
    }
    :has_experience(inner, threshold) => {
      var reasons = select(inner, blocks, months, blocks.children_of(candidates))
      proof selected_jobs_add_up(reasons, inner, blocks, months, candidates)
      hits = with_experience(threshold, reasons, blocks, months, candidates)
      reasons.retain_all(blocks.children_of(hits))
      Explained { hits, reasons }
    }
  }
}

// Nobody is found for having done one thing on one boat and the other thing on another. No proof
// uses this. It guards against a slip that `select` shares with `meets`, which judges it.
pub proof fn two_jobs_never_share_a_group(
  a: TermList,
  b: TermList,
  blocks: Boundaries,
  months: JobMonths,
  parent: Size,
) {
  both = Plan.has_child(:all_of([:has_term([a]), :has_term([b])]))

  require every child in 0..parent {
    not (blocks.is_parent_of(parent, child) and a.has(child) and b.has(child))
  }

  claim if select(both, blocks, months, blocks.parents) returns hits { not hits.has(parent) }
}
