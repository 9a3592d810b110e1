// A crew member's profile, and the block of bytes that it's stored as.
import bytes { Bytes }
import json { Json }
import time
import unicode
import ./terms { is_blank }

pub type Label = Text where is_label(it), "can't be blank or have a control character"

fn is_label(text: Str) -> Bool {
  not unicode.trim(text).is_empty() and text.bytes.all(byte => byte >= ' ')
}

pub type YachtType = sail | motor

pub data Job {
  role: Label,
  yacht: Label,
  yacht_type: YachtType,
  length: u16,  // in metres
  year: u16,    // when the job began
  months: u16,
}

pub Job is Json, Bytes { yacht_type as "type" }

// One with no `expires` is valid for life.
pub data Certificate { title: Label, issuer: Label, expires: time.Date? = none }

pub Certificate is Json, Bytes

pub data Profile {
  id: Label,
  name: Label,
  home_port: Label,
  languages: List<Label> = [],
  jobs: List<Job> = [],
  certificates: List<Certificate> = [],
}

pub Profile is Json { home_port as "port" }

// Says why a put can't take this profile. These rules aren't in its types, since older stores may
// have profiles that break them, and those still have to be read and merged.
pub fn Profile.objection(self) -> Text? {
  if @blank_field() is some(path) { return "\"{path}\": can't be blank" }
  if @id.chars.any(c => cannot_be_shown(c)) {
    return `"id": can't have an invisible or control character, or a line break`
  }

  none
}

// Returns where the first blank text is in the profile's JSON.
fn Profile.blank_field(self) -> Text? {
  if is_blank(@id) { return "id" }
  if is_blank(@name) { return "name" }
  if is_blank(@home_port) { return "port" }
  for i, language in @languages {
    if is_blank(language) { return "languages[{i}]" }
  }

  for i, job in @jobs {
    if is_blank(job.role) { return "jobs[{i}].role" }
    if is_blank(job.yacht) { return "jobs[{i}].yacht" }
  }

  for i, held in @certificates {
    if is_blank(held.title) { return "certificates[{i}].title" }
    if is_blank(held.issuer) { return "certificates[{i}].issuer" }
  }

  none
}

fn cannot_be_shown(c: Char) -> Bool {
  unicode.is_default_ignorable(c)
    or unicode.category(c) is :control | :line_separator | :paragraph_separator
}

// The profile's own entry, which ends its block.
data Person is Bytes { id: Label, name: Label, home_port: Label, languages: List<Label> }

// A block holds the jobs, then the certificates, and directly after them the profile's own entry.
pub fn Profile.into_block(take self) -> List<u8> {
  Profile { id, name, home_port, languages, jobs, certificates } = take self
  bytes.encode((jobs, certificates, Person { id, name, home_port, languages }))
}

pub fn Profile.from_block(block: [u8]) -> Profile? {
  (jobs, certificates, person) = try bytes.try_decode<(List<Job>, List<Certificate>, Person)>(block)
  Person { id, name, home_port, languages } = take person
  Profile { id, name, home_port, languages, jobs, certificates }
}

pub proof fn a_block_reads_back(profile: Profile) {
  claim Profile.from_block(profile.into_block()) == profile
}
