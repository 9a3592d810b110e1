# crew

A search store for yacht crew profiles. It finds someone who was chief engineer on a large sailing
yacht, and leaves out people who did each part of that on a different boat.

`stet build -o tmp/crew` builds it. With that on your PATH:

    $ crew init data
    $ crew generate 1000 | crew put data
    stored 1,000 profiles
    $ crew search data 'job(role="chief engineer" type=sail length>=50)' --count port --limit 2
    16 candidates, showing 2

    c0000056: Ben Kaya of Fort Lauderdale (German)
      Chief Engineer on Swift Comet (60 m, sail), 5 months from 2018

    c0000122: Luca Walsh of Genoa (French)
      Chief Engineer on Quiet Horizon (57 m, sail), 33 months from 2016

    By port:
      4 fort lauderdale
      3 antibes
      2 barcelona
      2 genoa
      2 split
      1 cape town
      1 gocek
      1 palma

## Commands

| Command | What it does |
|-|-|
| `init STORE` | Creates a store in a new or empty folder |
| `put STORE [FILE]` | Adds profiles from a file or standard input. One with a known id replaces the old one whole |
| `delete STORE ID...` | Removes profiles |
| `get STORE ID`, `export STORE` | Print one profile or all of them, as `put` reads them |
| `search STORE QUERY` | Takes `--count language`, `--count port`, `--limit N` (10), `--after ID` for the next page, and `--json` |
| `merge STORE` | Rewrites the store as one segment. Smaller merges happen by themselves |
| `stats STORE`, `verify STORE` | List the segments, or read them all to look for damage |
| `generate COUNT [--seed N]` | Prints made-up profiles |

The exit code is 1 if `get` finds nothing, 2 for a mistake in the command, query or input, 3 if a
file can't be read or written, and 4 if the store is damaged.

A profile is one line of JSON. The three lists and `expires` may be left out.

    {"id":"ana","name":"Ana Ruiz","port":"Palma","languages":["Spanish"],"jobs":[{"role":"Chief Engineer","yacht":"Petrel","type":"sail","length":56,"year":2021,"months":30}],"certificates":[{"title":"ENG1","issuer":"MCA","expires":"2028-03-01"}]}

## Queries

| Where | Fields for `=` | Fields for `=`, `<`, `<=`, `>` and `>=` |
|-|-|-|
| At the top | `name`, `port`, `language` | |
| In `job(…)` | `role`, `yacht`, `type` (sail or motor) | `length` in metres, `year` that it began, `months` |
| In `certificate(…)` | `title`, `issuer` | `expires` (a date, or `never`) |

One job has to meet everything in a `job(…)`, and one certificate everything in a `certificate(…)`.
Conditions side by side must all hold, and `and`, `or`, `not` and parentheses work at both levels.
Text matches a whole value, whatever its case and accents.

    crew search data 'job(role=captain) job(type=sail months>=24)'    # these may be two jobs
    crew search data 'job() not job(type=motor)'                      # has only worked under sail
    crew search data '(port=palma or language=french) certificate(title=eng1 expires>=2027-06-01)'

## How it's stored

A store is a folder of segments, which never change, and a manifest that lists them.

- A **block** is a profile's jobs, then its certificates, then its own entry (src/profile.stet).
- A **segment** has blocks in the order of their ids, a bitmap that marks the entry that ends each
  block, and a list of entries for each term. It's read in pages with checksums (src/segment.stet).
- A **search** goes down from its remaining candidates to their children, narrows those by term
  lists, and comes back up through the bitmap. When few candidates are left it skips through the
  lists, so it's quickest with the rarest condition first (src/matching.stet).
- A **change** writes new segments, marks replaced blocks as deleted, and commits by replacing the
  manifest. Writers take turns, and readers never wait (src/change.stet).

On one core, a million made-up profiles (340 MB stored) take about 7 s to put and 5 s to merge,
each in 200 MB of memory. The first search above takes 50 ms, and replacing one profile under 10 ms.
A merge keeps its term lists in memory, so it needs more as the store grows.

## What's proved, and what's tested

Proved:
- Given a segment's term lists and bitmap, matching finds exactly the profiles that meet the
  conditions, with each group met by a single entry of that profile. The entries that it picks to
  show are exactly the ones that matched, and never another profile's.
- Adding a block to the bitmap gives its profile just its own entries, and moves nobody else's.
- A block's bytes read back as the same profile, jobs and certificates.
- A commit syncs the folder before it saves the manifest. It removes a segment only after that save,
  and never one that the manifest lists. Finishing a segment syncs it.

Only tested:
- Parsing a query, indexing, finding term lists in the files, hiding replaced blocks, turning picked
  entries into jobs, counts, paging and merges. These are compared with a plain model, after
  generated histories of changes.
- That a change is stored whole or not at all, with simulated kills, power cuts and disk failures,
  and with real kills.
- That commands that run at once act as if they took turns.

Checked as it runs: the checksum of everything that's read from the store, and that a segment is
never given two versions of a profile.
