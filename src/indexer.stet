// Builds a segment's boundaries and term lists in memory, one profile at a time.
import ./boundaries { Boundaries }
import ./profile { Certificate, Job, Profile }
import ./term_list { Ascending, TermList }
import ./terms { EntryKind, Field }

pub type Indexer { pub readonly blocks: Boundaries, lists: Lists }
  claim @blocks.is_sealed()

type Lists { by_term: Map<Text, Ascending> }

pub fn Indexer.new() -> Indexer {
  Indexer { blocks: Boundaries(), lists: Lists { by_term: Map() } }
}

// Numbers the entries in the order that `Profile.into_block` stores them.
pub fn Indexer.add(edit self, profile: Profile) {
  claim @blocks.entry_count
    == old @blocks.entry_count + profile.jobs.size + profile.certificates.size + 1

  first_job = @blocks.entry_count
  first_certificate = first_job + profile.jobs.size
  parent = first_certificate + profile.certificates.size
  for i, job in profile.jobs { @lists.add_job(job, u32(first_job + i)) }
  for i, held in profile.certificates { @lists.add_certificate(held, u32(first_certificate + i)) }
  @lists.add_parent(profile, u32(parent))
  @blocks.add_block(parent - first_job)
}

// Returns the lists in the order of their terms.
pub fn Indexer.into_term_lists(take self) -> List<(Text, TermList)> {
  var sorted = List<(Text, TermList)>()
  for term, listed in take @lists.by_term {
    sorted.push((term, TermList.of(listed, @blocks.entry_count)))
  }

  sorted.sort_by(pair => pair.0[..])
  sorted
}

fn Lists.add_job(edit self, job: Job, entry: u32) {
  @add(EntryKind.job.term(), entry)
  @add(Field.role.words_term(job.role), entry)
  @add(Field.yacht.words_term(job.yacht), entry)
  @add(Field.yacht_type.words_term(job.yacht_type.name), entry)
  @add(Field.length.number_term(job.length), entry)
  @add(Field.year.number_term(job.year), entry)
  @add(Field.months.number_term(job.months), entry)
}

fn Lists.add_certificate(edit self, certificate: Certificate, entry: u32) {
  @add(EntryKind.certificate.term(), entry)
  @add(Field.title.words_term(certificate.title), entry)
  @add(Field.issuer.words_term(certificate.issuer), entry)
  @add(Field.expires.date_term(certificate.expires), entry)
}

fn Lists.add_parent(edit self, profile: Profile, entry: u32) {
  @add(Field.full_name.words_term(profile.name), entry)
  @add(Field.home_port.words_term(profile.home_port), entry)
  for language in profile.languages { @add(Field.language.words_term(language), entry) }
}

fn Lists.add(edit self, term: Str, entry: u32) {
  @by_term.get_or_insert(term, Ascending()).add(entry)
}
