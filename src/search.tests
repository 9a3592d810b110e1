import random
import system { FakeDisk }
import ./change { Tuning }
import ./model
import ./samples

with Fs, Disk, FileInfo, FileControl = FakeDisk.new()

fn expect_same_answers(everyone: [Profile], searches: Int, edit rng: random.Rng) {
  store = Snapshot.open("db")
  var stored = List<Profile>()
  store.each_profile(profile => stored.push(profile))
  expect stored == everyone.sorted_by(profile => profile.id[..])

  for _ in 0..searches {
    near = rng.choice(everyone) else samples.make_up(0, 0)
    wish = model.wish_near(near, edit rng)
    after: Text? = if rng.chance(0.3) { near.id } else { none }
    request = Request {
      query: query.parse(wish.text()),
      facets: Facet.all,
      limit: rng.below(12),
      after,
    }

    expect (wish.text(), run(store, request))
      == (wish.text(), model.answer(everyone, wish, after else "", request.limit))
  }
}

type Who = Size where it < 10  // With so few, steps often meet the same profile.
type Edit = put(Who, version: u8) | delete(Who) | merge
type Edits = List<Edit> where it.size <= 12
type History = List<Edits> where it.size <= 10

test "after any changes, searches agree with the model" (history: History, seed: u8) {
  var rng = random.new(seed), everyone = Map<Text, Profile>()
  tuning = Tuning { flush_entries: 1 + rng.below(40), merge_width: 2 + rng.below(3) }
  change.init("db")
  for edits in history {
    change.apply(
      "db",
      tuning,
      (edit draft) => for step in edits {
        match step {
          :put(who, version) => {
            profile = samples.make_up(version, who)
            everyone[profile.id] = profile
            draft.put(profile)
          }
          :delete(who) => {
            id: Text = samples.make_up(0, who).id
            expect draft.delete([id]) == Int(everyone.swap_remove(id) is not none)
          }
          :merge => draft.merge_all()
        }
      },
    )

    expect_same_answers(everyone.values(), 4, edit rng)
  }
}

// This is large enough to have many pages, sparse term lists and searches that skip.
test "a large store agrees with the model, before a merge and after it" {
  set_time_limit(120s)
  var rng = random.new(1), everyone = Map<Text, Profile>()
  change.init("db")
  for version, step in [1, 3, 50] {
    change.apply(
      "db",
      (edit draft) => for number in 0..3000 by step {
        profile = samples.make_up(version, number)
        everyone[profile.id] = profile
        draft.put(profile)
      },
    )
  }

  expect_same_answers(everyone.values(), 150, edit rng)
  change.apply("db", (edit draft) => draft.merge_all())
  expect_same_answers(everyone.values(), 150, edit rng)
}
