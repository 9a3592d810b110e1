// Makes the plan for a query from one segment's term lists.
import ./contents { Contents }
import ./matching { Plan }
import ./meaning { is_plan_for, lists_stand_for_their_range, stand_for }
import ./query { Query }
import ./segment { Segment }
import ./term_list { TermList }
import ./terms { TermRange }

// How a plan holds the lists for a range of terms. Separate ones are quicker to read, and a search
// can skip through them. United ones take a bit for each entry, however wide the range is.
pub type Ranges = separate | united

// Reads the term lists that the query names, and no others.
pub fn plan_for(asked: Query, source: Segment, ranges: Ranges) -> Plan {
  claim every contents: Contents {
    if succeeds and contents.index_reads_back() {
      is_plan_for(result, asked, contents.entries(source.number))
    }
  }

  match asked {
    :has_term(range) => :has_term(lists_for(range, source, ranges))
    :all_of(parts) => :all_of(plans_for(parts, source, ranges))
    :any_of(parts) => :any_of(plans_for(parts, source, ranges))
    :unless(inner) => :unless(plan_for(inner, source, ranges))
    :has_child(inner) => :has_child(plan_for(inner, source, ranges))
    :has_experience(inner, threshold) =>
      :has_experience(plan_for(inner, source, :united), threshold)
  }
}

fn plans_for(parts: [Query], source: Segment, ranges: Ranges) -> List<Plan> {
  claim if succeeds {
    result.size == parts.size and are_plans_for(result, parts, source)
  }

  var plans = List<Plan>()
  for part in parts { plans.push(plan_for(part, source, ranges)) }

  plans
}

spec fn are_plans_for(plans: [Plan], parts: [Query], source: Segment) -> Bool {
  plans.size <= parts.size and every contents: Contents {
    if contents.index_reads_back() {
      every i, plan in plans { is_plan_for(plan, parts[i], contents.entries(source.number)) }
    }
  }
}

fn lists_for(range: TermRange, source: Segment, ranges: Ranges) -> List<TermList> {
  claim every contents: Contents {
    if succeeds and contents.index_reads_back() {
      stand_for(range, result, contents.entries(source.number))
    }
  }

  pairs = source.terms_in(range)
  spec found = pairs

  var lists = List<TermList>()
  for (_, list) in take pairs { lists.push(list) }
  prove every contents: Contents {
    if contents.index_reads_back() { stand_for(range, lists, contents.entries(source.number)) }
  } by {
    lists_stand_for_their_range(range, found, lists, contents.entries(source.number))
  }

  if ranges == :united and lists.size > 1 { [:dense(term_list.union(lists))] } else { lists }
}
