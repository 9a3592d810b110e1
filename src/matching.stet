// Finds the entries of one segment that meet a condition.
import bitset { BitSet }
import ./boundaries { Boundaries }
import ./term_list { TermList }

// A query names its terms, and a Plan holds one segment's lists for them.
pub type Condition<Terms> =
  | has_term(Terms)
  | all_of(List<Condition<Terms>>)
  | any_of(List<Condition<Terms>>)
  | unless(Condition<Terms>)
  | has_child(Condition<Terms>)

pub type Plan = Condition<List<TermList>>

// What a condition means. `has_child` asks for one child that meets all of its condition.
pub spec fn meets(entry: Size, plan: Plan, blocks: Boundaries) -> Bool {
  match plan {
    :has_term(lists) => any list in lists { list.has(entry) }
    :all_of(parts) => every part in parts { meets(entry, part, blocks) }
    :any_of(parts) => any part in parts { meets(entry, part, blocks) }
    :unless(inner) => not meets(entry, inner, blocks)
    :has_child(inner) => any child in 0..entry {
      blocks.is_parent_of(entry, child) and meets(child, inner, blocks)
    }
  }
}

spec fn condition_count(plan: Plan) -> Int {
  match plan {
    :has_term(_) => 1
    :all_of(parts) | :any_of(parts) => parts.sum(part => condition_count(part))
    :unless(inner) | :has_child(inner) => condition_count(inner)
  }
}

// Each part of the plan only looks at the candidates that the parts before it have left.
pub fn select(plan: Plan, blocks: Boundaries, candidates: BitSet) -> BitSet {
  claim every entry: Size {
    result.has(entry) == (candidates.has(entry) and meets(entry, plan, blocks))
  }

  // Each condition is tried once, however deeply it's nested.
  claim if succeeds { term_list.listed_among.calls.size <= condition_count(plan) }

  match plan {
    :has_term(lists) => term_list.listed_among(lists, candidates)
    :all_of(parts) => {
      var left = copy candidates
      for at, part in parts {
        invariant term_list.listed_among.calls.size
          <= parts[..at].sum(done => condition_count(done))

        left = select(part, blocks, left)
      }

      left
    }
    :any_of(parts) => {
      var found = BitSet()
      for at, part in parts {
        invariant term_list.listed_among.calls.size
          <= parts[..at].sum(done => condition_count(done))

        found.add_all(select(part, blocks, candidates))
      }

      found
    }
    :unless(inner) => {
      var left = copy candidates
      left.remove_all(select(inner, blocks, candidates))
      left
    }
    :has_child(inner) => blocks.parents_of(select(inner, blocks, blocks.children_of(candidates)))
  }
}

// Whether `child` is one of the reasons that `parent` meets the plan. A child under `unless` is
// never a reason, and nor is one in an alternative that the parent doesn't meet.
pub spec fn is_reason(child: Size, parent: Size, plan: Plan, blocks: Boundaries) -> Bool {
  match plan {
    :has_term(_) | :unless(_) => false
    :all_of(parts) | :any_of(parts) => any part in parts {
      meets(parent, part, blocks) and is_reason(child, parent, part, blocks)
    }
    :has_child(inner) => blocks.is_parent_of(parent, child) and meets(child, inner, blocks)
  }
}

// The candidates that meet a plan, and the jobs and certificates to show with them.
pub data Explained { hits: BitSet, reasons: BitSet = BitSet() }

pub fn explain(plan: Plan, blocks: Boundaries, candidates: BitSet) -> Explained {
  claim every entry: Size {
    result.hits.has(entry) == (candidates.has(entry) and meets(entry, plan, blocks))
  }

  // So what's shown with one candidate doesn't depend on the others.
  claim every parent: Size, child: Size {
    if blocks.is_parent_of(parent, child) {
      result.reasons.has(child)
        == (result.hits.has(parent) and is_reason(child, parent, plan, blocks))
    }
  }

  claim if succeeds { term_list.listed_among.calls.size <= condition_count(plan) }

  match plan {
    :has_term(_) | :unless(_) => Explained { hits: select(plan, blocks, candidates) }
    :all_of(parts) => {
      var found = Explained { hits: copy candidates }
      for at, part in parts {
        invariant term_list.listed_among.calls.size
          <= parts[..at].sum(done => condition_count(done))
        invariant every entry: Size {
          found.hits.has(entry)
            == (candidates.has(entry) and every i in 0..at { meets(entry, parts[i], blocks) })
        }

        invariant every parent: Size, child: Size {
          if blocks.is_parent_of(parent, child) and found.hits.has(parent) {
            found.reasons.has(child)
              == any i in 0..at { is_reason(child, parent, parts[i], blocks) }
          }
        }

        Explained { hits, reasons } = explain(part, blocks, found.hits)
        found.hits = hits
        found.reasons.add_all(reasons)
      }

      // An earlier part may have given reasons for a candidate that a later one ruled out.
      found.reasons.retain_all(blocks.children_of(found.hits))
      found
    }
    :any_of(parts) => {
      var found = Explained { hits: BitSet() }
      for at, part in parts {
        invariant term_list.listed_among.calls.size
          <= parts[..at].sum(done => condition_count(done))
        invariant every entry: Size {
          found.hits.has(entry)
            == (candidates.has(entry) and any i in 0..at { meets(entry, parts[i], blocks) })
        }

        invariant every parent: Size, child: Size {
          if blocks.is_parent_of(parent, child) {
            found.reasons.has(child)
              == (candidates.has(parent) and any i in 0..at {
                meets(parent, parts[i], blocks) and is_reason(child, parent, parts[i], blocks)
              })
          }
        }

        Explained { hits, reasons } = explain(part, blocks, candidates)
        found.hits.add_all(hits)
        found.reasons.add_all(reasons)
      }

      found
    }
    :has_child(inner) => {
      reasons = select(inner, blocks, blocks.children_of(candidates))
      Explained { hits: blocks.parents_of(reasons), reasons }
    }
  }
}

// Nobody is found for having done one thing on one boat and the other thing on another.
pub proof fn two_jobs_never_add_up(a: TermList, b: TermList, blocks: Boundaries, parent: Size) {
  require every child in 0..parent {
    not (blocks.is_parent_of(parent, child) and a.has(child) and b.has(child))
  }

  claim not select(:has_child(:all_of([:has_term([a]), :has_term([b])])), blocks, blocks.parents)
    .has(parent)
}

// Nobody is shown with someone else's job.
pub proof fn a_reason_is_the_parents_own(
  child: Size,
  parent: Size,
  plan: Plan,
  blocks: Boundaries,
) {
  claim if is_reason(child, parent, plan, blocks) { blocks.is_parent_of(parent, child) }

  if plan is :all_of(parts) | :any_of(parts) {
    prove every part in parts {
      if is_reason(child, parent, part, blocks) { blocks.is_parent_of(parent, child) }
    } by {
      a_reason_is_the_parents_own(child, parent, part, blocks)
    }
  }
}
