// Profiles with what made-up ones lack: other spellings, awkward ids, limits and long careers.
import random { Rng }
import time
import ./model { pick }
import ./profile { Certificate, Job, Label, Profile, YachtType }

// Some begin with others, and some differ only in case, accents or spaces. The last two are in one
// order as UTF-8, and in the other as UTF-16.
const ids: List<Text> = ["a", "a ", "ab", "A", "9", "10", "é", "e\u{301}", "ｚ", "🌊"]

// Every field draws on these, so a term that strays into another field is noticed too.
const words: List<Text> = [
  "Göcek",
  "GOCEK",
  " gocek\u{a0}",
  "Go\u{308}cek",
  "\u{feff}Gö\u{200b}cek \u{200e}",
  "Göcek Marina",
  "Göcek \u{200b}\u{2009}Marina",
  "Français",
  "FRANÇAIS",
  "日本語",
  "김",
  "\u{1100}\u{1175}\u{11b7}",
  `Al "Salty" (Jr)`,
  "port=or",
  "never",
  "or",
  "Salt & Light",
  "’t Zandt",
  "O'Neil",
  "🌊",
]

const numbers: List<u16> = [0, 1, 9, 10, 9_999, 10_000, 65_534, 65_535]

const dates: List<Text> = ["0000-01-01", "0999-12-31", "1969-12-31", "2028-02-29", "9999-12-31"]

// The bitmaps have 64 entries to a word.
const entry_counts: List<Size> = [0, 0, 0, 1, 1, 2, 2, 3, 63, 64, 130]

// The id depends only on `who`, so another version replaces this one.
pub fn make_up(version: Int, who: Size) -> Profile {
  var rng = random.stream(version, who)
  Profile {
    id: ids[who],
    name: word(edit rng),
    home_port: word(edit rng),
    languages: List.filled_by(rng.below(5), _ => word(edit rng)),
    jobs: List.filled_by(pick(entry_counts, edit rng), _ => job(edit rng)),
    certificates: List.filled_by(pick(entry_counts, edit rng), _ => certificate(edit rng)),
  }
}

// One version of every odd profile, with these others, in the order that a segment takes them.
pub fn mixed_with(others: [Profile], version: Int) -> List<Profile> {
  (List.filled_by(ids.size, who => make_up(version, who)) + others).sorted_by(one => one.id[..])
}

fn job(edit rng: Rng) -> Job {
  Job {
    role: word(edit rng),
    yacht: word(edit rng),
    yacht_type: pick(YachtType.all, edit rng),
    length: pick(numbers, edit rng),
    year: pick(numbers, edit rng),
    months: pick(numbers, edit rng),
  }
}

fn certificate(edit rng: Rng) -> Certificate {
  day = time.Date.parse(pick(dates, edit rng)) else panic("these dates are valid")
  Certificate {
    title: word(edit rng),
    issuer: word(edit rng),
    expires: if rng.chance(0.8) { day } else { none },
  }
}

fn word(edit rng: Rng) -> Label { pick(words, edit rng) }
