// What a segment's index has to say about its profiles, for claims. None of this runs.
import ./boundaries { Boundaries }
import ./number_sets { is_ascending }
import ./profile { Certificate, Job, Profile }
import ./term_list { TermList }
import ./terms { EntryKind, Field, TermRange }

pub spec type Entry = job(Job) | certificate(Certificate) | parent(Profile)

pub spec fn Entry.has_term(self, term: Text) -> Bool {
  opaque
  match self {
    :job(job) => term == EntryKind.job.term()
      or term == Field.role.words_term(job.role)
      or term == Field.yacht.words_term(job.yacht)
      or term == Field.yacht_type.words_term(job.yacht_type.name)
      or term == Field.length.number_term(job.length)
      or term == Field.year.number_term(job.year)
      or term == Field.months.number_term(job.months)
    :certificate(held) => term == EntryKind.certificate.term()
      or term == Field.title.words_term(held.title)
      or term == Field.issuer.words_term(held.issuer)
      or term == Field.expires.date_term(held.expires)
    :parent(profile) => term == Field.full_name.words_term(profile.name)
      or term == Field.home_port.words_term(profile.home_port)
      or any language in profile.languages { term == Field.language.words_term(language) }
  }
}

pub spec fn is_term_of_job_field(term: Text, field: Field) -> Bool {
  field.owner == :job and field.all_terms().covers(term)
}

pub spec fn block_of(profile: Profile) -> [Entry] {
  profile.jobs.map(job => Entry.job(job))
    + profile.certificates.map(held => Entry.certificate(held))
    + [Entry.parent(profile)]
}

// An entry's number is its position in this list.
pub spec fn entries_of(profiles: [Profile]) -> [Entry] {
  profiles.flat_map(profile => block_of(profile))
}

pub spec fn marks_parents(blocks: Boundaries, entries: [Entry]) -> Bool {
  blocks.entry_count == entries.size and every number: Size {
    blocks.parents.has(number) == (entries.get(number) is some(:parent(_)))
  }
}

pub spec fn has_term_at(entries: [Entry], number: Size, term: Text) -> Bool {
  entries.get(number) is some(entry) and entry.has_term(term)
}

pub spec fn is_list_of(term: Text, list: TermList, entries: [Entry]) -> Bool {
  every number: Size { list.has(number) == has_term_at(entries, number, term) }
}

// No term comes twice, and each lists exactly the entries that have it.
pub spec fn are_exact(lists: [(Text, TermList)], entries: [Entry]) -> Bool {
  every j, pair in lists {
    is_list_of(pair.0, pair.1, entries) and every i in 0..j { lists[i].0 != pair.0 }
  }
}

// These are the exact lists of all the terms in the range that any entry has.
pub spec fn are_lists_in(range: TermRange, lists: [(Text, TermList)], entries: [Entry]) -> Bool {
  opaque
  are_exact(lists, entries)
    and (every pair in lists { range.covers(pair.0) })
    and every term: Text, number: Size {
      if range.covers(term) and has_term_at(entries, number, term) {
        any pair in lists { pair.0 == term }
      }
    }
}

pub spec fn child_count(profile: Profile) -> Int { profile.jobs.size + profile.certificates.size }

// The profile's jobs and certificates come directly before `parent`, and after the last block.
pub spec fn has_block_at(entries: [Entry], parent: Int, profile: Profile) -> Bool {
  start = parent - child_count(profile)
  0 <= start
    and parent < entries.size
    and (start == 0 or entries[start - 1] is :parent(_))
    and entries[start..parent + 1] == block_of(profile)
}

pub spec fn has_whole_blocks(entries: [Entry]) -> Bool {
  every parent, entry in entries {
    if entry is :parent(profile) { has_block_at(entries, parent, profile) }
  }
}

pub proof fn blocks_are_whole(profiles: [Profile]) {
  claim has_whole_blocks(entries_of(profiles))

  if profiles.last() is some(last) {
    earlier = profiles[..profiles.size - 1]
    blocks_are_whole(earlier)
  }
}

pub proof fn children_are_the_profiles_own(blocks: Boundaries, entries: [Entry], parent: Size) {
  require has_whole_blocks(entries), marks_parents(blocks, entries)
  claim if entries.get(parent) is some(:parent(profile)) {
    start = parent - child_count(profile)
    has_block_at(entries, parent, profile)
      and (every child: Size {
        blocks.is_parent_of(parent, child) == (start <= child < parent)
      })
      and (every i, job in profile.jobs { entries[start + i] == :job(job) })
      and every i, held in profile.certificates {
        entries[start + profile.jobs.size + i] == :certificate(held)
      }
  }
}

// The first parent is the first row's, and so on.
pub proof fn parents_follow_rows(profiles: [Profile], parents: [Size]) {
  entries = entries_of(profiles)

  require is_ascending(parents)
  require every parent in parents { entries.get(parent) is some(:parent(_)) }
  require every number, entry in entries {
    if entry is :parent(_) {
      any parent in parents { parent == number }
    }
  }

  claim parents.size == profiles.size
  claim every row, profile in profiles { entries[parents[row]] == :parent(profile) }

  if profiles.last() is some(last) {
    earlier = profiles[..profiles.size - 1]
    prove entries == entries_of(earlier) + block_of(last)
    parents_follow_rows(earlier, parents[..parents.size - 1])
  }
}
