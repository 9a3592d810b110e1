// The profiles and the folder that several modules' tests share.
import io
import json
import ./profile { Profile }

// Ana was chief engineer on a large sailing yacht.
pub const ana = `{"id":"ana","name":"Ana Ruiz","port":"Palma","languages":["Spanish","English"],"jobs":[{"role":"Chief Engineer","yacht":"Petrel","type":"sail","length":56,"year":2021,"months":30},{"role":"Second Engineer","yacht":"Comet","type":"motor","length":70,"year":2018,"months":24}],"certificates":[{"title":"ENG1","issuer":"MCA","expires":"2028-03-01"}]}`

// A later version of Ana, which has none of the first one's entries.
pub const ana_ashore =
  `{"id":"ana","name":"Ana Ruiz","port":"Genoa","languages":[],"jobs":[],"certificates":[]}`

// Ben did each part of that on a different boat.
pub const ben = `{"id":"ben","name":"Ben Walsh","port":"Antibes","languages":["English","english"],"jobs":[{"role":"Chief Engineer","yacht":"Marlin","type":"motor","length":62,"year":2022,"months":20},{"role":"Deckhand","yacht":"Tern","type":"sail","length":58,"year":2015,"months":12},{"role":"Chief Engineer","yacht":"Heron","type":"sail","length":24,"year":2019,"months":1}],"certificates":[]}`

// Chloé has had no jobs.
pub const chloe = `{"id":"chloe","name":"Chloé Moreau","port":"Antibes","languages":["French"],"jobs":[],"certificates":[{"title":"Yachtmaster","issuer":"RYA"}]}`

pub fn parsed(line: Str) -> Profile {
  json.try_decode<Profile>(line) else panic("a test's profile is valid")
}

pub fn db() -> io.Folder { io.Folder.open_or_create("db") }
