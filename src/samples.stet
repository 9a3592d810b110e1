// Made-up profiles, for trying the store at any size.
import random
import time
import ./profile { Certificate, Job, Label, Profile }

const first_names: List<Text> = [
  "Ana", "Ben", "Chloé", "Dario", "Elin", "Femi", "Greta", "Hugo", "Inès", "Jonas", "Kiri", "Luca",
  "Maya", "Nico", "Oona", "Piet", "Rosa", "Sami", "Tess", "Yann",
]

const last_names: List<Text> = [
  "Adler", "Botha", "Costa", "Dunne", "Eriksen", "Ferrer", "Gallo", "Horvat", "Ito", "Jansen",
  "Kaya", "Lund", "Moreau", "Novak", "Okafor", "Price", "Ruiz", "Silva", "Tane", "Walsh",
]

const yacht_adjectives: List<Text> = [
  "Amber", "Blue", "Northern", "Quiet", "Silver", "Swift", "Wild",
]

const yacht_nouns: List<Text> = ["Comet", "Heron", "Horizon", "Marlin", "Petrel", "Tern", "Zephyr"]

// In these lists, the commonest values come first.
const ports: List<Text> = [
  "Antibes", "Palma", "Fort Lauderdale", "Barcelona", "Genoa", "Cape Town", "Auckland", "Split",
  "Göcek", "Falmouth",
]

const languages: List<Text> = [
  "English", "French", "Spanish", "Italian", "German", "Afrikaans", "Croatian", "Dutch", "Turkish",
  "Greek",
]

const roles: List<Text> = [
  "Deckhand", "Steward", "Chef", "Bosun", "Second Engineer", "Chief Steward", "First Officer",
  "Captain", "Chief Engineer", "Purser",
]

const titles: List<Text> = [
  "STCW Basic", "ENG1", "Yachtmaster", "AEC", "OOW 3000", "Y3", "Master 3000", "Y1",
]

const issuers: List<Text> = ["MCA", "RYA", "USCG", "AMSA"]

// The same seed and number always give the same profile. Its id depends only on the number, so
// another seed gives a new version of it.
pub fn make_up(seed: Int, number: Size) -> Profile {
  var rng = random.stream(seed, number)
  Profile {
    id: "c{number.zero_pad(7)}",
    name: "{pick(edit rng, first_names)} {pick(edit rng, last_names)}",
    home_port: pick_skewed(edit rng, ports),
    languages: Set.of(List.filled_by(1 + rng.below(3), _ => pick_skewed(edit rng, languages)))
      .keys(),
    jobs: make_up_career(edit rng),
    certificates: List.filled_by(rng.below(4), _ => make_up_certificate(edit rng)),
  }
}

// The latest job comes first.
fn make_up_career(edit rng: random.Rng) -> List<Job> {
  var jobs = List<Job>(), year = 2026
  for _ in 0..rng.below(9) {
    months = 3 + rng.below(34)
    year -= months.ceil_div(12)
    jobs.push(Job {
      role: pick_skewed(edit rng, roles),
      yacht: "{pick(edit rng, yacht_adjectives)} {pick(edit rng, yacht_nouns)}",
      yacht_type: if rng.chance(0.3) { :sail } else { :motor },
      length: u16(18 + skewed_below(edit rng, 90)),
      year: u16(year),
      months: u16(months),
    })
  }

  jobs
}

fn make_up_certificate(edit rng: random.Rng) -> Certificate {
  expires = time.Date.of(2025 + rng.below(7), 1 + rng.below(12), 1 + rng.below(28))
  Certificate {
    title: pick_skewed(edit rng, titles),
    issuer: pick_skewed(edit rng, issuers),
    expires: if rng.chance(0.8) { expires } else { none },
  }
}

// allow(slow-guard): these labels are short.
fn pick(edit rng: random.Rng, values: [Text]) -> Label { values[rng.below(values.size)] }

fn pick_skewed(edit rng: random.Rng, values: [Text]) -> Label {
  // allow(slow-guard): these labels are short.
  values[skewed_below(edit rng, values.size)]
}

// Smaller numbers are likelier.
fn skewed_below(edit rng: random.Rng, end: Int) -> Int { min(rng.below(end), rng.below(end)) }
