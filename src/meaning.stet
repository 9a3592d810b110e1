// What a query asks of a whole profile, and why matching entry numbers gives the same answer.
import bitset { BitSet }
import ./boundaries { Boundaries }
import ./entries {
  Entry, are_lists_in, blocks_are_whole, child_count, children_are_the_profiles_own, entries_of,
  has_term_at, has_whole_blocks, is_term_of_job_field, marks_parents, parents_follow_rows,
}
import ./job_months { JobMonths }
import ./matching { Plan, is_reason, meets, months_under }
import ./profile { Profile }
import ./query { Query, has_a_sum }
import ./term_list { TermList }
import ./terms { Field, TermRange }

// One job or one certificate has to meet all of a group.
pub spec fn satisfies(entry: Entry, asked: Query) -> Bool {
  match asked {
    :has_term(range) => has_term_in(entry, range)
    :all_of(parts) => every part in parts { satisfies(entry, part) }
    :any_of(parts) => any part in parts { satisfies(entry, part) }
    :unless(inner) => not satisfies(entry, inner)
    :has_child(inner) => entry is :parent(profile)
      and ((any job in profile.jobs { satisfies(:job(job), inner) })
        or any held in profile.certificates { satisfies(:certificate(held), inner) })
    :has_experience(inner, threshold) => threshold.allows(match entry {
      :parent(profile) =>
        profile.jobs.sum(job => if satisfies(:job(job), inner) { Int(job.months) } else { 0 })
      else => 0
    })
  }
}

// The months of this profile's jobs that each meet all of a group.
pub spec fn experience(profile: Profile, group: Query) -> Int {
  profile.jobs.sum(job => if satisfies(:job(job), group) { Int(job.months) } else { 0 })
}

// Whether this job or certificate meets a group that helped the profile to match.
pub spec fn helped(child: Entry, profile: Profile, asked: Query) -> Bool {
  match asked {
    :has_term(_) | :unless(_) => false
    :all_of(parts) | :any_of(parts) => any part in parts {
      satisfies(:parent(profile), part) and helped(child, profile, part)
    }
    :has_child(inner) | :has_experience(inner, _) => satisfies(child, inner)
  }
}

// Whether one of the jobs that helped the profile to match has this term.
pub spec fn has_matching_job_with(term: Text, profile: Profile, asked: Query) -> Bool {
  any job in profile.jobs {
    helped(:job(job), profile, asked) and Entry.job(job).has_term(term)
  }
}

pub spec fn has_term_in(entry: Entry, range: TermRange) -> Bool {
  any term: Text { range.covers(term) and entry.has_term(term) }
}

// Together, the lists have just the entries that have a term in the range.
pub spec fn stand_for(range: TermRange, lists: [TermList], entries: [Entry]) -> Bool {
  opaque
  every number: Size {
    (any list in lists { list.has(number) })
      == (entries.get(number) is some(entry) and has_term_in(entry, range))
  }
}

// The plan has the query's shape, with lists in place of its terms.
pub spec fn is_plan_for(plan: Plan, asked: Query, entries: [Entry]) -> Bool {
  match asked {
    :has_term(range) => plan is :has_term(lists) and stand_for(range, lists, entries)
    :all_of(parts) => plan is :all_of(plans)
      and plans.size == parts.size
      and every i, part in parts { is_plan_for(plans[i], part, entries) }
    :any_of(parts) => plan is :any_of(plans)
      and plans.size == parts.size
      and every i, part in parts { is_plan_for(plans[i], part, entries) }
    :unless(inner) => plan is :unless(planned) and is_plan_for(planned, inner, entries)
    :has_child(inner) => plan is :has_child(planned) and is_plan_for(planned, inner, entries)
    :has_experience(inner, threshold) => plan is :has_experience(planned, kept)
      and kept == threshold
      and is_plan_for(planned, inner, entries)
  }
}

// The jobs' months are only read for a query that adds them up.
pub spec fn are_months_for(months: JobMonths, asked: Query, entries: [Entry]) -> Bool {
  not has_a_sum(asked) or months.are_of(entries)
}

pub proof fn a_plan_means_its_query(
  plan: Plan,
  asked: Query,
  blocks: Boundaries,
  months: JobMonths,
  entries: [Entry],
  number: Size,
) {
  require has_whole_blocks(entries), marks_parents(blocks, entries)
  require is_plan_for(plan, asked, entries), number < entries.size
  require are_months_for(months, asked, entries)
  claim meets(number, plan, blocks, months) == satisfies(entries[number], asked)

  if asked is :all_of(parts) | :any_of(parts) and plan is :all_of(plans) | :any_of(plans) {
    prove every i, part in parts {
      meets(number, plans[i], blocks, months) == satisfies(entries[number], part)
    } by {
      a_plan_means_its_query(plans[i], part, blocks, months, entries, number)
    }
  }

  if asked is :unless(inner) | :has_child(inner) | :has_experience(inner, _)
      and plan is :unless(planned) | :has_child(planned) | :has_experience(planned, _) {
    prove every other in 0..=number {
      meets(other, planned, blocks, months) == satisfies(entries[other], inner)
    } by {
      a_plan_means_its_query(planned, inner, blocks, months, entries, other)
    }

    children_are_the_profiles_own(blocks, entries, number)
    if asked is :has_experience(_, _) {
      a_sum_is_the_profiles_own(planned, inner, blocks, months, entries, number)
    }
  }
}

proof fn a_sum_is_the_profiles_own(
  plan: Plan,
  group: Query,
  blocks: Boundaries,
  months: JobMonths,
  entries: [Entry],
  number: Size,
) {
  require has_whole_blocks(entries), marks_parents(blocks, entries)
  require months.are_of(entries), number < entries.size
  require every child in 0..number {
    meets(child, plan, blocks, months) == satisfies(entries[child], group)
  }

  claim months_under(number, number, plan, blocks, months)
    == if entries[number] is :parent(profile) { experience(profile, group) } else { 0 }

  children_are_the_profiles_own(blocks, entries, number)
  if entries[number] is :parent(profile) {
    start = number - child_count(profile)
    prove every end in 0..=start { months_under(number, end, plan, blocks, months) == 0 }
    prove every count in 0..=profile.jobs.size {
      months_under(number, start + count, plan, blocks, months)
        == profile.jobs[..count].sum(job => if satisfies(:job(job), group) {
          Int(job.months)
        } else {
          0
        })
    }

    prove every count in 0..=profile.certificates.size {
      months_under(number, start + profile.jobs.size + count, plan, blocks, months)
        == experience(profile, group)
    }
  }
}

proof fn a_reason_is_an_entry_that_helped(
  plan: Plan,
  asked: Query,
  blocks: Boundaries,
  months: JobMonths,
  entries: [Entry],
  parent: Size,
  profile: Profile,
  child: Size,
) {
  require has_whole_blocks(entries), marks_parents(blocks, entries)
  require is_plan_for(plan, asked, entries), are_months_for(months, asked, entries)
  require entries.get(parent) == Entry.parent(profile), blocks.is_parent_of(parent, child)
  claim is_reason(child, parent, plan, blocks, months) == helped(entries[child], profile, asked)

  if asked is :all_of(parts) | :any_of(parts) and plan is :all_of(plans) | :any_of(plans) {
    prove every i, part in parts {
      meets(parent, plans[i], blocks, months) == satisfies(:parent(profile), part)
        and is_reason(child, parent, plans[i], blocks, months)
          == helped(entries[child], profile, part)
    } by {
      a_plan_means_its_query(plans[i], part, blocks, months, entries, parent)
      a_reason_is_an_entry_that_helped(
        plans[i],
        part,
        blocks,
        months,
        entries,
        parent,
        profile,
        child,
      )
    }
  }

  if asked is :has_child(inner) | :has_experience(inner, _)
      and plan is :has_child(planned) | :has_experience(planned, _) {
    a_plan_means_its_query(planned, inner, blocks, months, entries, child)
  }
}

// Whether `chosen` has just those entries that helped, of the block that begins at `start`.
pub spec fn are_helpful(chosen: BitSet, start: Size, profile: Profile, asked: Query) -> Bool {
  opaque
  (every i, job in profile.jobs { chosen.has(start + i) == helped(:job(job), profile, asked) })
    and every i, held in profile.certificates {
      chosen.has(start + profile.jobs.size + i) == helped(:certificate(held), profile, asked)
    }
}

pub proof fn reasons_are_helpful(
  plan: Plan,
  asked: Query,
  blocks: Boundaries,
  months: JobMonths,
  profiles: [Profile],
  parent: Size,
  profile: Profile,
  start: Size,
  reasons: BitSet,
) {
  entries = entries_of(profiles)

  require marks_parents(blocks, entries), is_plan_for(plan, asked, entries)
  require are_months_for(months, asked, entries)
  require entries.get(parent) == Entry.parent(profile), start <= parent
  require every child: Size {
    blocks.is_parent_of(parent, child) == (start <= child < parent)
  }

  require every child in start..parent {
    reasons.has(child) == is_reason(child, parent, plan, blocks, months)
  }

  claim are_helpful(reasons, start, profile, asked)

  blocks_are_whole(profiles)
  children_are_the_profiles_own(blocks, entries, parent)
  prove child_count(profile) == 0 or blocks.is_parent_of(parent, parent - child_count(profile))
  prove every child in start..parent {
    reasons.has(child) == helped(entries[child], profile, asked)
  } by {
    a_reason_is_an_entry_that_helped(plan, asked, blocks, months, entries, parent, profile, child)
  }
}

pub proof fn a_reason_with_a_jobs_term_is_a_job_that_helped(
  plan: Plan,
  asked: Query,
  blocks: Boundaries,
  months: JobMonths,
  profiles: [Profile],
  parent: Size,
  profile: Profile,
  field: Field,
  term: Text,
) {
  entries = entries_of(profiles)

  require marks_parents(blocks, entries), is_plan_for(plan, asked, entries)
  require are_months_for(months, asked, entries)
  require entries.get(parent) == Entry.parent(profile), is_term_of_job_field(term, field)

  claim has_matching_job_with(term, profile, asked) == any child: Size {
    blocks.is_parent_of(parent, child)
      and is_reason(child, parent, plan, blocks, months)
      and has_term_at(entries, child, term)
  }

  blocks_are_whole(profiles)
  children_are_the_profiles_own(blocks, entries, parent)
  start = parent - child_count(profile)
  prove every child in start..parent {
    (is_reason(child, parent, plan, blocks, months) and has_term_at(entries, child, term))
      == (profile.jobs.get(child - start) is some(job)
        and helped(:job(job), profile, asked)
        and Entry.job(job).has_term(term))
  } by {
    a_reason_is_an_entry_that_helped(plan, asked, blocks, months, entries, parent, profile, child)
  }
}

pub proof fn rows_match_as_their_profiles_do(
  plan: Plan,
  asked: Query,
  blocks: Boundaries,
  months: JobMonths,
  profiles: [Profile],
  parent_of_row: [Size],
) {
  entries = entries_of(profiles)

  require marks_parents(blocks, entries), blocks.has_parents(parent_of_row)
  require is_plan_for(plan, asked, entries), are_months_for(months, asked, entries)

  claim parent_of_row.size == profiles.size
  claim every row, profile in profiles {
    entries.get(parent_of_row[row]) == Entry.parent(profile)
      and meets(parent_of_row[row], plan, blocks, months) == satisfies(:parent(profile), asked)
  }

  blocks_are_whole(profiles)
  parents_follow_rows(profiles, parent_of_row)
  prove every parent in parent_of_row {
    meets(parent, plan, blocks, months) == satisfies(entries[parent], asked)
  } by {
    a_plan_means_its_query(plan, asked, blocks, months, entries, parent)
  }
}

pub proof fn rows_add_up_as_their_profiles_do(
  plan: Plan,
  group: Query,
  blocks: Boundaries,
  months: JobMonths,
  profiles: [Profile],
  parent_of_row: [Size],
) {
  entries = entries_of(profiles)

  require marks_parents(blocks, entries), blocks.has_parents(parent_of_row)
  require is_plan_for(plan, group, entries), months.are_of(entries)

  claim parent_of_row.size == profiles.size
  claim every row, parent in parent_of_row {
    months_under(parent, parent, plan, blocks, months) == experience(profiles[row], group)
  }

  blocks_are_whole(profiles)
  parents_follow_rows(profiles, parent_of_row)
  prove every number: Size {
    if number < entries.size {
      meets(number, plan, blocks, months) == satisfies(entries[number], group)
    }
  } by {
    a_plan_means_its_query(plan, group, blocks, months, entries, number)
  }

  prove every row, parent in parent_of_row {
    months_under(parent, parent, plan, blocks, months) == experience(profiles[row], group)
  } by {
    a_sum_is_the_profiles_own(plan, group, blocks, months, entries, parent)
  }
}

// Nobody is credited with more time than they've served. No proof uses this. It guards against a
// slip in `experience` itself, such as a job that's added twice, since that judges every sum.
pub proof fn experience_is_within_a_career(profile: Profile, group: Query) {
  claim 0 <= experience(profile, group) <= profile.jobs.sum(job => Int(job.months))
}

pub proof fn lists_stand_for_their_range(
  range: TermRange,
  pairs: [(Text, TermList)],
  lists: [TermList],
  entries: [Entry],
) {
  require are_lists_in(range, pairs, entries), identical(lists, pairs.map(pair => pair.1))
  claim stand_for(range, lists, entries)
}
