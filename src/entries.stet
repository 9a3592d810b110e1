// What a segment's index has to say about its profiles, for claims. None of this runs.
import ./boundaries { Boundaries }
import ./profile { Certificate, Job, Profile }
import ./term_list { TermList }
import ./terms { EntryKind, Field }

pub spec type Entry = job(Job) | certificate(Certificate) | parent(Profile)

pub spec fn Entry.has_term(self, term: Text) -> Bool {
  match self {
    :job(job) => term == EntryKind.job.term()
      or term == Field.role.words_term(job.role)
      or term == Field.yacht.words_term(job.yacht)
      or term == Field.yacht_type.words_term(job.yacht_type.name)
      or term == Field.length.number_term(job.length)
      or term == Field.year.number_term(job.year)
      or term == Field.months.number_term(job.months)
    :certificate(held) => term == EntryKind.certificate.term()
      or term == Field.title.words_term(held.title)
      or term == Field.issuer.words_term(held.issuer)
      or term == Field.expires.date_term(held.expires)
    :parent(profile) => term == Field.full_name.words_term(profile.name)
      or term == Field.home_port.words_term(profile.home_port)
      or any language in profile.languages { term == Field.language.words_term(language) }
  }
}

pub spec fn block_of(profile: Profile) -> [Entry] {
  profile.jobs.map(job => Entry.job(job))
    + profile.certificates.map(held => Entry.certificate(held))
    + [Entry.parent(profile)]
}

// An entry's number is its position in this list.
pub spec fn entries_of(profiles: [Profile]) -> [Entry] {
  profiles.flat_map(profile => block_of(profile))
}

pub spec fn marks_parents(blocks: Boundaries, entries: [Entry]) -> Bool {
  every number: Size {
    blocks.parents.has(number) == (entries.get(number) is some(:parent(_)))
  }
}

pub spec fn has_term_at(entries: [Entry], number: Size, term: Text) -> Bool {
  entries.get(number) is some(entry) and entry.has_term(term)
}

// No term comes twice, and each lists exactly the entries that have it.
pub spec fn are_exact(lists: [(Text, TermList)], entries: [Entry]) -> Bool {
  (every j in 0..lists.size {
    every i in 0..j { lists[i].0 != lists[j].0 }
  })
    and every pair in lists {
      every number: Size { pair.1.has(number) == has_term_at(entries, number, pair.0) }
    }
}
