# Reviews

## 2027-01-08, at e01233d

One bug, seen in two ways. It takes an input file that's overwritten while `put` has it open.

### Bug: a `put` whose file is overwritten stores a mix or a part, and reports success

**While it reads, it can store a profile that's made of two versions.**

    version() {
      seq -f '{"id":"c%07.0f","name":"'$1'","port":"Antibes","jobs":[{"role":"Chef","type":"sail","length":50,"year":2020,"months":6,"yacht":"'$1'"}]}' 1000000
    }
    version Old > feed; version New > newer
    crew init db
    crew put db feed & sleep 0.4; cp newer feed; wait
    crew search db 'name=old job(yacht=new)'

- The right answer: all of one file is stored, or the `put` fails and stores nothing. Either way the
  search finds nobody, since neither file has such a person. Rule 4 in NOTES.md says that no update
  mixes two versions.
- What it did: it printed `stored 1,000,000 profiles` and exited with 0. About half of them came from
  each file, and the search found `c0500345: Old of Antibes` with `Chef on New`. `verify` passed.
- That happened with waits of 0.3, 0.4 and 0.5 s. With 0.6 s the `put` noticed, exited with 3 and
  stored nothing.

**While it waits for its turn, it can store just the start of the new file.**

    people() { seq -f '{"id":"'$1'%03g","name":"N","port":"Palma"}' $2; }
    crew init big; crew generate 1000000 | crew put big
    people a 10 > feed
    crew merge big & sleep 1
    crew put big feed & sleep 1
    people b 100 > feed; wait

- The right answer: the 10 old profiles, the 100 new ones, or a failure that stores nothing. A `put`
  is stored whole or not at all.
- What it did: it printed `stored 10 profiles` and exited with 0, just as if it had stored a001 to
  a010. The store had b001 to b010 instead, and not a001 or b011.

Both need the two files' lines to line up, as when a feed is written again with only years or dates
changed. Where they didn't, or the new file was shorter, the `put` was refused. Replacing the file
by `mv` was safe.

### For the owner to decide

- **A `put` can't tell that the program that feeds it has failed.** With one byte damaged in a store
  of 999 profiles, `crew export damaged | crew put new` stored 429. `export` reported the damage and
  exited with 4, as NOTES.md allows, but the `put`, and so the pipeline, exited with 0. A script
  that then drops the old store would lose the rest. Should README.md warn of that?
- **Some characters that can't be seen hide a candidate.** `port=palma` misses a port of `Palma`
  followed by a zero-width space (U+200B), and `--count port` lists that as a value of its own,
  which looks like `palma`. A direction mark (U+200E) or a doubled space does the same, while a soft
  hyphen or a no-break space does no harm. Pasted text can have any of these. Should they count?

Two costs that the owner has already accepted are unchanged. After an older manifest is put back,
even a `delete` of nobody removes the later segments. A hundred separate `job(…)` groups with
ranges take 4 s and 2.3 GB on a merged million.

### What else was tried, with nothing wrong

- About 77,000 random searches against a model written for this review, over about 9,600 puts,
  deletes and merges. They had nested queries, sums, ranks, ties, `--after`, all three counts,
  numbers and dates at their limits, odd ids, and values that look like query syntax.
- Four writers, a merger and two readers at once for a minute, with about 2,000 kills. No change
  was lost or stored in part, and a `delete` and a `merge` then erased those profiles.
- Malformed JSON and queries, repeated fields, byte-order marks, and case and accents in many scripts.
- Piping `export` into `put`, named pipes, partly read input, closed or full output, a limit on file
  size, links, permissions, a store inside a store, and files that were cut short or changed.
- A million profiles before and after a merge, which met README.md's figures, and one profile with
  a million jobs.
