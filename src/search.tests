import random
import system { FakeDisk }
import ./change { Tuning }
import ./fixtures { db }
import ./model
import ./odd_profiles
import ./samples

with Fs, Disk, FileInfo, FileControl = FakeDisk.new()

// One more search is about the `stranger`, whose id and values needn't be in the store.
fn expect_same_answers(
  everyone: [Profile],
  stranger: Profile,
  searches: Int,
  edit rng: random.Rng,
) {
  store = Snapshot.open(db())
  var stored = List<Profile>()
  store.each_profile(profile => stored.push(profile))
  expect stored == everyone.sorted_by(profile => profile.id[..])

  for near in List.filled_by(searches, _ => rng.choice(everyone) else stranger) + [stranger] {
    wish = model.wish_near(near, edit rng)
    after: Text? = if rng.chance(0.3) { near.id } else { none }
    rank: model.Wish? = if rng.chance(0.4) { model.jobs_to_add(near, edit rng) } else { none }
    request = Request {
      query: query.parse(wish.text()),
      facets: Facet.all,
      rank: rank.map(jobs => query.parse_rank("experience({jobs.text()})")),
      limit: rng.below(12),
      after,
    }

    match model.answer(everyone, wish, rank, after, request.limit) {
      some(answer) => expect (wish.text(), run(store, request)) == (wish.text(), answer)
      none => expect run(store, request) fails UnknownAfter { .. }
    }
  }
}

type Who = Size where it < 10  // With so few, steps often meet the same profile.
type Edit = put(Who, version: u8) | delete(Who) | merge
type Edits = List<Edit> where it.size <= 12
type History = List<Edits> where it.size <= 10

test "after any changes, searches agree with the model" (history: History, seed: u8) {
  expect_model_follows(history, seed, (version, who) => samples.make_up(version, who))
}

test "so do they with odd ids, spellings, numbers and careers" (history: History, seed: u8) {
  set_time_limit(120s)
  expect_model_follows(history, seed, (version, who) => odd_profiles.make_up(version, who))
}

fn expect_model_follows(history: History, seed: u8, make_up: fn(Int, Who) -> Profile) {
  var rng = random.new(seed), everyone = Map<Text, Profile>()
  tuning = Tuning { flush_entries: 1 + rng.below(40), merge_width: 2 + rng.below(3) }
  ids = List.filled_by(10, who => Text(make_up(0, who).id))
  change.init(db())
  for edits in history {
    change.apply(
      db(),
      tuning,
      (edit draft) => for step in edits {
        match step {
          :put(who, version) => {
            profile = make_up(version, who)
            everyone[profile.id] = profile
            draft.put(profile)
          }
          :delete(who) => {
            id: Text = make_up(0, who).id
            expect draft.delete([id]) == Int(everyone.swap_remove(id) is not none)
          }
          :merge => draft.merge_all()
        }
      },
    )

    expect_same_answers(everyone.values(), make_up(-1, rng.below(10)), 4, edit rng)
    store = Snapshot.open(db())
    for id in ids { expect store.get(id) == everyone.get(id) }
  }

  expect snapshot.verify(db()) == everyone.size
}

// Generated histories are mostly short, so this one has all the ids, and many more searches.
test "odd profiles in many segments agree with the model, before a merge and after it" {
  set_time_limit(120s)
  version = each(0..4)
  var rng = random.new(version)
  everyone = List.filled_by(10, who => odd_profiles.make_up(version, who))
  stranger = odd_profiles.make_up(-1, 0)
  change.init(db())
  for batch in everyone.chunks(3) {
    change.apply(db(), (edit draft) => for profile in batch { draft.put(profile) })
  }

  expect_same_answers(everyone, stranger, 60, edit rng)
  change.apply(db(), (edit draft) => draft.merge_all())
  expect_same_answers(everyone, stranger, 60, edit rng)
}

// This is large enough to have many pages, sparse term lists and searches that skip.
test "a large store agrees with the model, before a merge and after it" {
  set_time_limit(120s)
  var rng = random.new(1), everyone = Map<Text, Profile>()
  change.init(db())
  for version, step in [1, 3, 50] {
    change.apply(
      db(),
      (edit draft) => for number in 0..3000 by step {
        profile = samples.make_up(version, number)
        everyone[profile.id] = profile
        draft.put(profile)
      },
    )
  }

  expect_same_answers(everyone.values(), samples.make_up(0, 3000), 150, edit rng)
  change.apply(db(), (edit draft) => draft.merge_all())
  expect_same_answers(everyone.values(), samples.make_up(0, 3000), 150, edit rng)
}

test "ranked pages give every match once and in order, with merges between them" (seed: u8) {
  set_time_limit(120s)
  var rng = random.new(seed)
  everyone = List.filled_by(10, who => odd_profiles.make_up(seed, who))
    + List.filled_by(10, number => samples.make_up(seed, number))
  change.init(db())
  for batch in everyone.chunks(6) {
    change.apply(db(), (edit draft) => for profile in batch { draft.put(profile) })
  }

  near = model.pick(everyone, edit rng)
  wish = model.Wish.opposite(:based_in(near.home_port))
  jobs = model.jobs_to_add(near, edit rng)
  whole = try model.answer(everyone, wish, jobs, none, everyone.size)
  var request = Request {
    query: query.parse(wish.text()),
    facets: Facet.all,
    rank: query.parse_rank("experience({jobs.text()})"),
    limit: 1 + rng.below(8),
  }

  for page in whole.candidates.chunks(request.limit) {
    expect run(Snapshot.open(db()), request) == Results { ..whole, candidates: page }
    request.after = page.last()?.id

    // Putting someone again moves them to another segment, and leaves the profiles as they were.
    moved = model.pick(everyone, edit rng)
    is_merged = rng.chance(0.3)
    change.apply(db(), (edit draft) => if is_merged { draft.merge_all() } else { draft.put(moved) })
  }

  expect run(Snapshot.open(db()), request).candidates.is_empty()
}
