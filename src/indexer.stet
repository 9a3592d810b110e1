// Builds a segment's boundaries and term lists in memory, one profile at a time.
import ./boundaries { Boundaries }
import ./entries { Entry, are_exact, block_of, has_term_at, marks_parents }
import ./profile { Certificate, Job, Profile }
import ./term_list { Ascending, TermList }
import ./terms { EntryKind, Field }

pub type Indexer {
  pub readonly blocks: Boundaries,
  lists: Lists,
  pub readonly entries: ProofOnly<List<Entry>> = proof_only([]),
}
  claim @blocks.is_sealed()
  claim marks_parents(@blocks, @entries)
  // A job's terms are on that job's entry, and on no other.
  claim every term: Text, entry: Size {
    @lists.has(term, entry) == has_term_at(@entries, entry, term)
  }

type Lists { by_term: Map<Text, Ascending> }

spec fn Lists.has(self, term: Text, entry: Size) -> Bool {
  @by_term.get(term) is some(listed) and listed.has(entry)
}

// Whether these are the lists of the first `count` entries.
spec fn Lists.cover(self, entries: [Entry], count: Int) -> Bool {
  every term: Text, entry: Size {
    @has(term, entry) == (entry < count and has_term_at(entries, entry, term))
  }
}

// Whether these are the `earlier` lists, with just the terms of one more entry.
spec fn Lists.have_gained(self, earlier: Lists, added: Entry, number: u32) -> Bool {
  every term: Text, entry: Size {
    @has(term, entry) == (earlier.has(term, entry) or (entry == number and added.has_term(term)))
  }
}

pub fn Indexer.new() -> Indexer {
  Indexer { blocks: Boundaries(), lists: Lists { by_term: Map() } }
}

// Numbers the entries in the order that `Profile.into_block` stores them.
pub fn Indexer.add(edit self, profile: Profile) {
  claim @blocks.entry_count
    == old @blocks.entry_count + profile.jobs.size + profile.certificates.size + 1
  claim @entries == old @entries + block_of(profile)

  first_job = @blocks.entry_count
  first_certificate = first_job + profile.jobs.size
  parent = first_certificate + profile.certificates.size
  spec entries = @entries + block_of(profile)
  for i, job in profile.jobs {
    invariant @lists.cover(entries, first_job + i)

    @lists.add_job(job, u32(first_job + i))
  }

  for i, held in profile.certificates {
    invariant @lists.cover(entries, first_certificate + i)

    @lists.add_certificate(held, u32(first_certificate + i))
  }

  @lists.add_parent(profile, u32(parent))
  @blocks.add_block(parent - first_job)
  @entries = proof_only(entries)
}

// Returns the lists in the order of their terms.
pub fn Indexer.into_term_lists(take self) -> List<(Text, TermList)> {
  claim are_exact(result, @entries)
  claim every term: Text, entry: Size {
    if has_term_at(@entries, entry, term) {
      any pair in result { pair.0 == term }
    }
  }

  (take @lists).into_sorted(@blocks.entry_count)
}

fn Lists.into_sorted(take self, entry_count: Size) -> List<(Text, TermList)> {
  claim every j, pair in result {
    every i in 0..j { result[i].0 != pair.0 }
  }

  claim every pair in result {
    every entry: Size { pair.1.has(entry) == @has(pair.0, entry) }
  }

  claim every term: Text {
    if @by_term.has(term) {
      any pair in result { pair.0 == term }
    }
  }

  var sorted = List<(Text, TermList)>()
  for term, listed in take @by_term { sorted.push((term, TermList.of(listed, entry_count))) }
  sorted.sort_by(pair => pair.0[..])
  sorted
}

fn Lists.add_job(edit self, job: Job, entry: u32) {
  claim @have_gained(old self, :job(job), entry)

  @add(EntryKind.job.term(), entry)
  @add(Field.role.words_term(job.role), entry)
  @add(Field.yacht.words_term(job.yacht), entry)
  @add(Field.yacht_type.words_term(job.yacht_type.name), entry)
  @add(Field.length.number_term(job.length), entry)
  @add(Field.year.number_term(job.year), entry)
  @add(Field.months.number_term(job.months), entry)
}

fn Lists.add_certificate(edit self, certificate: Certificate, entry: u32) {
  claim @have_gained(old self, :certificate(certificate), entry)

  @add(EntryKind.certificate.term(), entry)
  @add(Field.title.words_term(certificate.title), entry)
  @add(Field.issuer.words_term(certificate.issuer), entry)
  @add(Field.expires.date_term(certificate.expires), entry)
}

fn Lists.add_parent(edit self, profile: Profile, entry: u32) {
  claim @have_gained(old self, :parent(profile), entry)

  @add(Field.full_name.words_term(profile.name), entry)
  @add(Field.home_port.words_term(profile.home_port), entry)
  spec earlier = self
  for at, language in profile.languages {
    invariant every term: Text, number: Size {
      is_spoken = any i in 0..at { term == Field.language.words_term(profile.languages[i]) }
      @has(term, number) == (earlier.has(term, number) or (number == entry and is_spoken))
    }

    @add(Field.language.words_term(language), entry)
  }
}

fn Lists.add(edit self, term: Str, entry: u32) {
  claim every other: Text, number: Size {
    @has(other, number) == ((old self).has(other, number) or (other == term and number == entry))
  }

  @by_term.get_or_insert(term, Ascending()).add(entry)
}
