# Reviews

The bugs in both reviews below have been fixed, and the owner has settled their questions. README.md
and NOTES.md say what holds now.

## 2027-01-08, at e01233d

One bug, seen in two ways. It takes an input file that's overwritten while `put` has it open.

### Bug: a `put` whose file is overwritten stores a mix or a part, and reports success

**While it reads, it can store a profile that's made of two versions.**

    version() {
      seq -f '{"id":"c%07.0f","name":"'$1'","port":"Antibes","jobs":[{"role":"Chef","type":"sail","length":50,"year":2020,"months":6,"yacht":"'$1'"}]}' 1000000
    }
    version Old > feed; version New > newer
    crew init db
    crew put db feed & sleep 0.4; cp newer feed; wait
    crew search db 'name=old job(yacht=new)'

- The right answer: all of one file is stored, or the `put` fails and stores nothing. Either way the
  search finds nobody, since neither file has such a person. Rule 4 in NOTES.md says that no update
  mixes two versions.
- What it did: it printed `stored 1,000,000 profiles` and exited with 0. About half of them came from
  each file, and the search found `c0500345: Old of Antibes` with `Chef on New`. `verify` passed.
- That happened with waits of 0.3, 0.4 and 0.5 s. With 0.6 s the `put` noticed, exited with 3 and
  stored nothing.

**While it waits for its turn, it can store just the start of the new file.**

    people() { seq -f '{"id":"'$1'%03g","name":"N","port":"Palma"}' $2; }
    crew init big; crew generate 1000000 | crew put big
    people a 10 > feed
    crew merge big & sleep 1
    crew put big feed & sleep 1
    people b 100 > feed; wait

- The right answer: the 10 old profiles, the 100 new ones, or a failure that stores nothing. A `put`
  is stored whole or not at all.
- What it did: it printed `stored 10 profiles` and exited with 0, just as if it had stored a001 to
  a010. The store had b001 to b010 instead, and not a001 or b011.

Both need the two files' lines to line up, as when a feed is written again with only years or dates
changed. Where they didn't, or the new file was shorter, the `put` was refused. Replacing the file
by `mv` was safe.

### For the owner to decide

- **A `put` can't tell that the program that feeds it has failed.** With one byte damaged in a store
  of 999 profiles, `crew export damaged | crew put new` stored 429. `export` reported the damage and
  exited with 4, as NOTES.md allows, but the `put`, and so the pipeline, exited with 0. A script
  that then drops the old store would lose the rest. Should README.md warn of that?
- **Some characters that can't be seen hide a candidate.** `port=palma` misses a port of `Palma`
  followed by a zero-width space (U+200B), and `--count port` lists that as a value of its own,
  which looks like `palma`. A direction mark (U+200E) or a doubled space does the same, while a soft
  hyphen or a no-break space does no harm. Pasted text can have any of these. Should they count?

Two costs that the owner has already accepted are unchanged. After an older manifest is put back,
even a `delete` of nobody removes the later segments. A hundred separate `job(…)` groups with
ranges take 4 s and 2.3 GB on a merged million.

### What else was tried, with nothing wrong

- About 77,000 random searches against a model written for this review, over about 9,600 puts,
  deletes and merges. They had nested queries, sums, ranks, ties, `--after`, all three counts,
  numbers and dates at their limits, odd ids, and values that look like query syntax.
- Four writers, a merger and two readers at once for a minute, with about 2,000 kills. No change
  was lost or stored in part, and a `delete` and a `merge` then erased those profiles.
- Malformed JSON and queries, repeated fields, byte-order marks, and case and accents in many scripts.
- Piping `export` into `put`, named pipes, partly read input, closed or full output, a limit on file
  size, links, permissions, a store inside a store, and files that were cut short or changed.
- A million profiles before and after a merge, which met README.md's figures, and one profile with
  a million jobs.

## 2027-01-08, second review, at 0c57ecc

One small bug. The code hasn't changed since the review above, so its bug and questions still stand.

### Bug: paging from the id that was shown can skip everyone else, without warning

It takes an id that has a direction mark, as a pasted phone number or email address can.

    crew init db
    printf '{"id":"\\u202a+3460000000%s\\u202c","name":"N","port":"Palma"}\n' 1 2 3 | crew put db
    shown=$(crew search db '' --limit 1 | sed -n 's/: N of.*//p')
    crew search db '' --after "$shown"

- The right answer: the other two candidates, or else a refusal, from this search or from the `put`.
  README.md says "For the next page, add `--after` with the last id that was shown", and offers
  `--after ID` for unranked searches too.
- What it did: the first page showed the id as `�+34600000001�`. The second printed
  `3 candidates, showing 0` and exited with 0, as if the list had ended.
- With the shown id, `delete` printed `deleted 0 profiles` and exited with 0, `get` found nobody,
  and a ranked search exited with 2. Paging by the id from `--json` worked.

### For the owner to decide

- **Korean and Japanese names that look the same may not match.** Some sources, such as a Mac's file
  names, write a letter in parts. `name=김` misses a name stored as `"\u1100\u1175\u11b7"`, and
  `name=ケンジ` misses `"\u30b1\u30f3\u30b7\u3099"`. Some letters of Indian scripts and Hebrew are
  the same. `Chloé` and `Андрей` are found in either form. Should all scripts be?
- **A query that isn't UTF-8 is answered.** `port=Göcek` in Latin-1, or `$'port=G\xf6cek'` in bash,
  prints `0 candidates` and exits with 0, though `put` refuses those bytes. Should it be refused,
  like the other mistyped searches?

A correction to the review above: a direction mark (U+200E) alone didn't hide a port of `Palma`. It
did with a space between it and the word. A zero-width space does hide it, and so does U+FEFF.

### What else was tried, with nothing wrong

- About 9,500 runs of the built program under `strace`, with an error, a kill or a Ctrl-C at each
  file system call in turn, for every command that reads profiles or changes a store. No change was
  stored in part, no failed sync was ignored, and a `merge` then left no stray file. It panicked
  only when `fcntl` was made to fail from the start, which isn't a fault that a disk gives.
- About 270 random searches against a new model, on stores of 170,000 profiles in one to five
  segments. They had thousands of distinct roles and ports, and values larger than a page.
- Stores written by four earlier commits, back to 4257f6a. They gave the same ranks and counts as
  fresh ones, and the earlier builds could verify them after a merge by this one.
- Input from a terminal that hangs up, a socket that's reset, a non-blocking pipe and a pipe that
  stalls for two minutes. Signals to a whole pipeline. An `export` left unread during a merge.
- A `delete` behind a loop of large puts, which waited for about one of them. A change by root kept
  the files' owner. Empty and odd paths, ids that look like options, and dates outside four digits.
- Four million profiles in shuffled order, which took about 80 s to put, and as long to replace.
  On them, 5,000 alternatives in one query, a ranked page of 100,000 and a `delete` of 100,000 ids
  each took about 2 s or less.
- The case and accents of about 78,000 characters. Only rare letters, such as Cherokee, Coptic and
  Old Georgian capitals, keep their case.
