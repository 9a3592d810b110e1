// Makes the plan for a query from one segment's term lists.
import ./contents
import ./entries
import ./matching
import ./meaning
import ./query
import ./segment
import ./term_list
import ./terms

// Reads the term lists that the query names, and no others.
pub fn plan_for(asked: query.Query, source: segment.Segment) -> matching.Plan {
  claim every contents: contents.Contents {
    if succeeds and contents.index_reads_back() {
      meaning.is_plan_for(result, asked, contents.entries(source.number))
    }
  }

  match asked {
    :has_term(range) => :has_term(lists_for(range, source))
    :all_of(parts) => :all_of(plans_for(parts, source))
    :any_of(parts) => :any_of(plans_for(parts, source))
    :unless(inner) => :unless(plan_for(inner, source))
    :has_child(inner) => :has_child(plan_for(inner, source))
  }
}

fn plans_for(parts: [query.Query], source: segment.Segment) -> List<matching.Plan> {
  claim if succeeds {
    result.size == parts.size and are_plans_for(result, parts, source)
  }

  var plans = List<matching.Plan>()
  for at, part in parts {
    invariant plans.size == at and are_plans_for(plans, parts, source)

    plans.push(plan_for(part, source))
  }

  plans
}

spec fn are_plans_for(
  plans: [matching.Plan],
  parts: [query.Query],
  source: segment.Segment,
) -> Bool {
  plans.size <= parts.size and every contents: contents.Contents {
    if contents.index_reads_back() {
      every i, plan in plans {
        meaning.is_plan_for(plan, parts[i], contents.entries(source.number))
      }
    }
  }
}

fn lists_for(range: terms.TermRange, source: segment.Segment) -> List<term_list.TermList> {
  claim every contents: contents.Contents {
    if succeeds and contents.index_reads_back() {
      meaning.stand_for(range, result, contents.entries(source.number))
    }
  }

  pairs = source.terms_in(range)
  spec found = pairs
  prove every contents: contents.Contents {
    if contents.index_reads_back() {
      entries.are_lists_in(range, found, contents.entries(source.number))
    }
  }

  var lists = List<term_list.TermList>()
  for (_, list) in take pairs { lists.push(list) }
  prove identical(lists, found.map(pair => pair.1))
  prove every contents: contents.Contents {
    if contents.index_reads_back() {
      meaning.stand_for(range, lists, contents.entries(source.number))
    }
  } by {
    meaning.lists_stand_for_their_range(range, found, lists, contents.entries(source.number))
  }

  lists
}
