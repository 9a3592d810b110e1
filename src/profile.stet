// A crew member's profile, and the block of bytes that it's stored as.
import bytes { Bytes }
import json { Json }
import time
import ./text_rules { has_nothing_to_match, is_barred_from_ids, is_only_white_space }

// A text in any store, new or old. A put asks more of one, in `Profile.objection`.
pub type Label = Text where is_label(it), "can't be blank or have a control character"

fn is_label(text: Str) -> Bool {
  not is_only_white_space(text) and text.bytes.all(byte => byte >= ' ')
}

pub type YachtType = sail | motor

pub data Job {
  role: Label,
  yacht: Label,
  yacht_type: YachtType,
  length: u16,  // in metres
  year: u16,    // when the job began
  months: u16,
}

pub Job is Json, Bytes { yacht_type as "type" }

// One with no `expires` is valid for life.
pub data Certificate { title: Label, issuer: Label, expires: time.Date? = none }

pub Certificate is Json, Bytes

pub data Profile {
  id: Label,
  name: Label,
  home_port: Label,
  languages: List<Label> = [],
  jobs: List<Job> = [],
  certificates: List<Certificate> = [],
}

pub Profile is Json { home_port as "port" }

// Says why a put can't take this profile. These rules aren't in its types, since older stores may
// have profiles that break them, and those still have to be read and merged.
pub fn Profile.objection(self) -> Text? {
  if @blank_field() is some(path) { return "\"{path}\": can't be blank" }
  if @id.chars.any(c => is_barred_from_ids(c)) {
    return `"id": can't have an invisible or control character, or a line break`
  }

  none
}

// Returns where the first blank text is in the profile's JSON.
fn Profile.blank_field(self) -> Text? {
  if has_nothing_to_match(@id) { return "id" }
  if has_nothing_to_match(@name) { return "name" }
  if has_nothing_to_match(@home_port) { return "port" }
  for i, language in @languages {
    if has_nothing_to_match(language) { return "languages[{i}]" }
  }

  for i, job in @jobs {
    if has_nothing_to_match(job.role) { return "jobs[{i}].role" }
    if has_nothing_to_match(job.yacht) { return "jobs[{i}].yacht" }
  }

  for i, held in @certificates {
    if has_nothing_to_match(held.title) { return "certificates[{i}].title" }
    if has_nothing_to_match(held.issuer) { return "certificates[{i}].issuer" }
  }

  none
}

// The profile's own entry, which ends its block.
data Person is Bytes { id: Label, name: Label, home_port: Label, languages: List<Label> }

// A block holds the jobs, then the certificates, and directly after them the profile's own entry.
pub fn Profile.into_block(take self) -> List<u8> {
  Profile { id, name, home_port, languages, jobs, certificates } = take self
  bytes.encode((jobs, certificates, Person { id, name, home_port, languages }))
}

pub fn Profile.from_block(block: [u8]) -> Profile? {
  (jobs, certificates, person) = try bytes.try_decode<(List<Job>, List<Certificate>, Person)>(block)
  Person { id, name, home_port, languages } = take person
  Profile { id, name, home_port, languages, jobs, certificates }
}

pub proof fn a_block_reads_back(profile: Profile) {
  claim Profile.from_block(profile.into_block()) == profile
}
