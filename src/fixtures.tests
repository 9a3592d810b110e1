// The profiles and the files that several modules' tests share.
import file_details
import io
import json
import system
import ./profile { Profile }

// Ana was chief engineer on a large sailing yacht.
pub const ana = `{"id":"ana","name":"Ana Ruiz","port":"Palma","languages":["Spanish","English"],"jobs":[{"role":"Chief Engineer","yacht":"Petrel","type":"sail","length":56,"year":2021,"months":30},{"role":"Second Engineer","yacht":"Comet","type":"motor","length":70,"year":2018,"months":24}],"certificates":[{"title":"ENG1","issuer":"MCA","expires":"2028-03-01"}]}`

// A later version of Ana, which has none of the first one's entries.
pub const ana_ashore =
  `{"id":"ana","name":"Ana Ruiz","port":"Genoa","languages":[],"jobs":[],"certificates":[]}`

// Ben did each part of that on a different boat.
pub const ben = `{"id":"ben","name":"Ben Walsh","port":"Antibes","languages":["English","english"],"jobs":[{"role":"Chief Engineer","yacht":"Marlin","type":"motor","length":62,"year":2022,"months":20},{"role":"Deckhand","yacht":"Tern","type":"sail","length":58,"year":2015,"months":12},{"role":"Chief Engineer","yacht":"Heron","type":"sail","length":24,"year":2019,"months":1}],"certificates":[]}`

// Chloé has had no jobs.
pub const chloe = `{"id":"chloe","name":"Chloé Moreau","port":"Antibes","languages":["French"],"jobs":[],"certificates":[{"title":"Yachtmaster","issuer":"RYA"}]}`

pub fn parsed(line: Str) -> Profile {
  json.try_decode<Profile>(line) else panic("a test's profile is valid")
}

pub fn three_profiles() -> List<Profile> { [ana, ben, chloe].map(line => parsed(line)) }

pub fn db() -> io.Folder { io.Folder.open_or_create("db") }

// A file's time doesn't always show a write, as after `cp -p` or within a tick of the disk's clock.
pub type Rewrite = in_place | keeping_its_time | by_rename

pub fn rewrite_feed(how: Rewrite, contents: Str) {
  if how == :by_rename { return io.save("feed", contents) }
  file = io.open_to_write("feed")
  earlier = file.stat().modified
  file.resize(0)
  file.write_at(0, contents)
  time = if how == :in_place { system.FileTime.from_seconds(earlier.seconds + 1) } else { earlier }
  file_details.set_times("feed", time, time)
}
