// A slow and obvious search over whole profiles, written from the spec's words. It has no terms,
// bitmaps or segments, and calls nothing of the engine's.
import random { Rng }
import time
import ./profile { Certificate, Job, Profile, YachtType }
import ./search { Candidate, Count, Results }

pub type Wish =
  | named(Text)
  | based_in(Text)
  | speaks(Text)
  | role(Text)
  | yacht(Text)
  | yacht_type(YachtType)
  | length(Sign, Int)
  | year(Sign, Int)
  | months(Sign, Int)
  | title(Text)
  | issuer(Text)
  | expires(Sign, time.Date?)
  | one_job(Wish)
  | one_certificate(Wish)
  | any_job
  | experience(Wish, Sign, Int)
  | both(Wish, Wish)
  | either(Wish, Wish)
  | opposite(Wish)

pub table Sign | text: Str | if_less: Bool | if_same: Bool | if_more: Bool {
  less         | "<"       | true          | false         | false
  no_more      | "<="      | true          | true          | false
  same         | "="       | false         | true          | false
  no_less      | ">="      | false         | true          | true
  more         | ">"       | false         | false         | true
}

fn Sign.holds(self, left: Int, right: Int) -> Bool {
  if left < right { @if_less } else if left == right { @if_same } else { @if_more }
}

pub fn Wish.text(self) -> Text {
  match self {
    :named(name) => "name={quoted(name)}"
    :based_in(place) => "port={quoted(place)}"
    :speaks(language) => "language={quoted_if_needed(language)}"
    :role(role) => "role={quoted(role)}"
    :yacht(yacht) => "yacht={quoted(yacht)}"
    :yacht_type(kind) => "type={kind.name}"
    :length(sign, metres) => "length{sign.text}{metres}"
    :year(sign, year) => "year{sign.text}{year}"
    :months(sign, months) => "months{sign.text}{months}"
    :title(title) => "title={quoted(title)}"
    :issuer(issuer) => "issuer={quoted_if_needed(issuer)}"
    :expires(sign, some(day)) => "expires{sign.text}{day}"
    :expires(sign, none) => "expires{sign.text}never"
    :one_job(inner) => "job({inner.text()})"
    :one_certificate(inner) => "certificate({inner.text()})"
    :any_job => ""
    :experience(inner, sign, months) => "experience({inner.text()}){sign.text}{months}"
    :both(a, b) => "({a.text()} {b.text()})"
    :either(a, b) => "({a.text()} or {b.text()})"
    :opposite(inner) => "not {inner.text()}"
  }
}

fn quoted(text: Str) -> Text { `"` + text.replace(`"`, `""`) + `"` }

fn quoted_if_needed(text: Str) -> Text {
  needs_quotes = ` "()<=>,;|&*“”`.chars.any(mark => text.contains("{mark}"))
    or "'‘’".chars.any(mark => text.starts_with("{mark}"))
    or ["and", "or", "not"].has(text)

  if needs_quotes { quoted(text) } else { text }
}

// These are all that the tests' profiles need. They're written out, so that the model doesn't share
// the engine's folding.
const plain_spellings: List<(Text, Text)> = [
  ("ö", "o"),
  ("é", "e"),
  ("è", "e"),
  ("ç", "c"),
  ("Ç", "c"),
  ("’", "'"),
  ("\u{308}", ""),
  ("\u{a0}", " "),
  ("\u{2009}", " "),
  ("\u{200b}", ""),
  ("\u{200e}", ""),
  ("\u{feff}", ""),
  ("\u{1100}\u{1175}\u{11b7}", "김"),
]

// Returns the text in lower case, with whole letters and single spaces between its words, and
// without accents or invisible characters.
fn plain(text: Str) -> Text {
  var spelled = text.lower_ascii()
  if not spelled.is_ascii() {
    for (marked, bare) in plain_spellings { spelled = spelled.replace(marked, bare) }
  }

  spelled.words().list().join(" ")
}

fn days(date: time.Date?) -> Int {
  if date is some(day) { day.day_number() } else { Int.max_value() }
}

// `job` and `held` are the entry that the enclosing group is being tried on.
fn Wish.is_met(self, person: Profile, job: Job? = none, held: Certificate? = none) -> Bool {
  match self {
    :named(name) => plain(person.name) == plain(name)
    :based_in(place) => plain(person.home_port) == plain(place)
    :speaks(language) => person.languages.any(spoken => plain(spoken) == plain(language))
    :role(role) => job is some(it) and plain(it.role) == plain(role)
    :yacht(yacht) => job is some(it) and plain(it.yacht) == plain(yacht)
    :yacht_type(kind) => job is some(it) and it.yacht_type == kind
    :length(sign, metres) => job is some(it) and sign.holds(it.length, metres)
    :year(sign, year) => job is some(it) and sign.holds(it.year, year)
    :months(sign, months) => job is some(it) and sign.holds(it.months, months)
    :title(title) => held is some(it) and plain(it.title) == plain(title)
    :issuer(issuer) => held is some(it) and plain(it.issuer) == plain(issuer)
    :expires(sign, date) => held is some(it) and sign.holds(days(it.expires), days(date))
    :one_job(inner) => person.jobs.any(one => inner.is_met(person, job: one))
    :one_certificate(inner) => person.certificates.any(one => inner.is_met(person, held: one))
    :any_job => true
    :experience(inner, sign, months) => sign.holds(inner.months_served(person), months)
    :both(a, b) => a.is_met(person, job, held) and b.is_met(person, job, held)
    :either(a, b) => a.is_met(person, job, held) or b.is_met(person, job, held)
    :opposite(inner) => not inner.is_met(person, job, held)
  }
}

fn Wish.months_served(self, person: Profile) -> Int {
  person.jobs.filter(job => @is_met(person, job: job)).sum(job => Int(job.months))
}

// Returns the groups that helped this person to match.
fn Wish.helpful_groups(self, person: Profile) -> List<Wish> {
  if not @is_met(person) { return [] }
  match self {
    :one_job(_) | :one_certificate(_) | :experience(_, _, _) => [self]
    :both(a, b) | :either(a, b) => a.helpful_groups(person) + b.helpful_groups(person)
    else => []
  }
}

fn candidate(person: Profile, wish: Wish, rank: Wish?) -> Candidate {
  groups = wish.helpful_groups(person)
  Candidate {
    id: person.id,
    name: person.name,
    home_port: person.home_port,
    languages: person.languages,
    matching_jobs: person.jobs.filter(job => {
      groups.any(group => {
        group is :one_job(inner) | :experience(inner, _, _) and inner.is_met(person, job: job)
      })
    }),
    matching_certificates: person.certificates.filter(held => {
      groups.any(group => group is :one_certificate(inner) and inner.is_met(person, held: held))
    }),
    experience: rank.map(jobs => Size(jobs.months_served(person))),
  }
}

fn matching_roles(person: Profile, wish: Wish) -> List<Text> {
  candidate(person, wish, none).matching_jobs.map(job => plain(job.role))
}

// Each list has one candidate's values, and may repeat some.
fn tally(lists: [List<Text>]) -> List<Count> {
  var counts = Set.of(lists.flat_map(list => list))
    .map(value => Count { value, candidates: lists.count(list => list.has(value)) })

  counts.sort_by(count => count.value[..])
  counts.sort_by(count => -count.candidates)
  counts
}

// Returns none if the search has to be refused.
pub fn answer(everyone: [Profile], wish: Wish, rank: Wish?, after: Text?, limit: Size) -> Results? {
  found = everyone.filter(person => wish.is_met(person)).sorted_by(person => person.id[..])
  shown = match rank {
    some(jobs) => {
      ranked =
        everyone.sorted_by(person => person.id[..]).sorted_by(person => -jobs.months_served(person))
      skipped = if after is some(id) {
        1 + try ranked.find_where(person => person.id == id)
      } else {
        0
      }

      ranked[skipped..].filter(person => wish.is_met(person))
    }
    none => found.filter(person => person.id > (after else ""))
  }

  Results {
    total: found.size,
    candidates: shown.first_items(limit).map(person => candidate(person, wish, rank)),
    counts: Map.of_pairs([
      ("language", tally(found.map(person => person.languages.map(spoken => plain(spoken))))),
      ("port", tally(found.map(person => List.filled(1, plain(person.home_port))))),
      ("role", tally(found.map(person => matching_roles(person, wish)))),
    ]),
  }
}

// Makes up a wish from the parts of one person's profile, so that it often nearly matches.
pub fn wish_near(person: Profile, edit rng: Rng) -> Wish {
  parts = List.filled_by(1 + rng.below(3), _ => match rng.below(12) {
    0..=3 if not person.jobs.is_empty() => Wish.one_job(about_jobs(person.jobs, edit rng))
    4..=5 if not person.certificates.is_empty() => {
      Wish.one_certificate(about_certificates(person.certificates, edit rng))
    }
    6 => Wish.named(person.name)
    7 => Wish.based_in(person.home_port)
    8..=10 => about_experience(person, edit rng)
    else => Wish.speaks(rng.choice(person.languages) else person.home_port)
  })

  combine(parts, edit rng)
}

// The number is as close to this person's own sum as a query can say, or one away.
fn about_experience(person: Profile, edit rng: Rng) -> Wish {
  jobs = jobs_to_add(person, edit rng)
  months = jobs.months_served(person) + rng.below(3) - 1
  :experience(jobs, pick(Sign.all, edit rng), months.clamp(0, 65_535))
}

pub fn jobs_to_add(person: Profile, edit rng: Rng) -> Wish {
  if person.jobs.is_empty() or rng.chance(0.2) {
    :any_job
  } else {
    about_jobs(person.jobs, edit rng)
  }
}

// Each part may come from a different job.
fn about_jobs(jobs: [Job], edit rng: Rng) -> Wish {
  parts = List.filled_by(1 + rng.below(3), _ => {
    job = pick(jobs, edit rng)
    sign = pick(Sign.all, edit rng)
    choices: List<Wish> = [
      :role(job.role),
      :yacht(job.yacht),
      :yacht_type(job.yacht_type),
      :length(sign, job.length),
      :year(sign, job.year),
      :months(sign, job.months),
    ]
    pick(choices, edit rng)
  })

  combine(parts, edit rng)
}

fn about_certificates(certificates: [Certificate], edit rng: Rng) -> Wish {
  parts = List.filled_by(1 + rng.below(2), _ => {
    held = pick(certificates, edit rng)
    sign = pick(Sign.all, edit rng)
    pick(
      [Wish.title(held.title), Wish.issuer(held.issuer), Wish.expires(sign, held.expires)],
      edit rng,
    )
  })

  combine(parts, edit rng)
}

fn combine(parts: [Wish], edit rng: Rng) -> Wish {
  var wish = parts[0]
  if parts.size > 1 {
    cut = 1 + rng.below(parts.size - 1)
    (a, b) = (combine(parts[..cut], edit rng), combine(parts[cut..], edit rng))
    wish = if rng.chance(0.7) { :both(a, b) } else { :either(a, b) }
  }

  if rng.chance(0.15) { :opposite(wish) } else { wish }
}

pub fn pick<T: Copy>(choices: [T], edit rng: Rng) -> T { choices[rng.below(choices.size)] }
