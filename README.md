# crew

crew is a command that stores yacht crew profiles in a folder, and searches them. It's for an agency
that wants, say, someone who was chief engineer on a large sailing yacht. An ordinary search would
also return people who did each part of that on a different boat. With crew, the conditions that you
group on one job all have to be met by that same job.

## A first search

From the top of the project, build the program and put it on your PATH:

    stet build -o tmp/crew
    export PATH="$PWD/tmp:$PATH"

Then fill a new store with 1,000 made-up profiles, and search it. The later examples use the same
store.

    $ crew init data
    $ crew generate 1000 | crew put data
    stored 1,000 profiles
    $ crew search data 'job(role="chief engineer" type=sail length>=50)' --count port --limit 2
    16 candidates, showing 2

    c0000056: Ben Kaya of Fort Lauderdale (German)
      Chief Engineer on Swift Comet (60 m, sail), 5 months from 2018

    c0000122: Luca Walsh of Genoa (French)
      Chief Engineer on Quiet Horizon (57 m, sail), 33 months from 2016

    By port:
      4 fort lauderdale
      3 antibes
      2 barcelona
      2 genoa
      2 split
      1 cape town
      1 gocek
      1 palma

Each candidate is shown with the jobs that matched. The total and the counts cover all 16, though
`--limit` shows only two. To see the next two, add `--after c0000122`.

## Writing a query

A query is made of conditions such as `port=palma` or `length>=50`. A field of a job or a
certificate goes inside a group, as this table shows.

| Where | Fields for `=` | Fields for `=`, `<`, `<=`, `>` and `>=` |
|-|-|-|
| At the top | `name`, `port`, `language` | |
| In `job(…)` or `experience(…)` | `role`, `yacht`, `type` (sail or motor) | `length` in metres, `year` that it began, `months` |
| In `certificate(…)` | `title`, `issuer` | `expires` (a date, or `never`) |

One job has to meet everything in a `job(…)`, and one certificate everything in a `certificate(…)`.
Conditions side by side must all hold, and `and`, `or`, `not` and parentheses work at both levels.
A text has to match a whole value, as "How text is matched" says below.

    crew search data 'job(role=captain) job(type=sail months>=24)'    # these may be two jobs
    crew search data 'job() not job(type=motor)'                      # has only worked under sail
    crew search data '(port=palma or language=french) certificate(title=eng1 expires>=2027-06-01)'

A value needs straight double quotes if it has a space or any of `(` `)` `"` `<` `=` `>`. So that a
mistyped search isn't answered, it also needs them if it:
- contains any of `,` `;` `|` `&` `*` `“` `”`,
- begins with `'`, `‘` or `’`, or
- is exactly `and`, `or` or `not`.

Without them such a value is refused, in any field and at any depth. The search exits with 2, and
gives the column where the value begins. So `port=palma,antibes` and `port='palma'` are refused,
while `name=o'neil` and `port="Palma, Mallorca"` work.

### Experience

`experience(role=captain type=sail)>=36` adds up the months of a candidate's jobs that each meet
everything in the parentheses, and compares the sum with a whole number from 0 to 65,535. It takes
any of the five signs, and goes wherever `job(…)` can. `experience()` adds up every job. Someone with
no such job has 0, so `experience(role=captain)<12` includes those who were never captain. When it
helps a candidate to match, the jobs that it added are shown.

Jobs that overlap or repeat are each added in full, since a profile gives only the year that a job
began. So a sum can be more than the time that someone really worked.

### A ranked shortlist

`--rank` takes one `experience(…)`, with no sign or number, which needn't be in the query. It orders
all the matches by that sum, largest first and then by id. It doesn't change who matches, the counts
or the jobs that are shown. With `--json`, each candidate gets a last field such as `"experience":38`.

    $ crew search data 'experience(role=captain)>=36' --rank 'experience(role=captain)' --limit 2
    22 candidates, showing 2

    c0000028: Hugo Ito of Genoa (English)
      Experience: 64 months
      Captain on Quiet Horizon (23 m, motor), 32 months from 2023
      Captain on Wild Horizon (78 m, motor), 32 months from 2008

    c0000697: Elin Lund of Barcelona (Italian, Afrikaans)
      Experience: 62 months
      Captain on Silver Petrel (72 m, motor), 10 months from 2023
      Captain on Northern Comet (41 m, sail), 22 months from 2019
      Captain on Northern Tern (19 m, motor), 30 months from 2016

For the next page, add `--after` with the last id that was shown. It goes by that person's profile as
it's now stored, whether or not they match, and exits with 2 if they aren't in the store.

### Counting by role

`--count role` goes by the jobs that matched, which are those that a search shows under a candidate,
whether through `job(…)` or `experience(…)`. A candidate counts once under each role among those
jobs, so someone who was captain twice is one captain, and the counts may add up to more than the
total. Like the other counts, it covers all the matches and not just the page.

If no job matched, as with `port=palma` alone, there's no `By role:` section, and the JSON list is
empty. Adding `job()` to such a query makes every job a match, and leaves out people who have none.

    $ crew search data 'name="Ben Kaya"' --count role --limit 0
    2 candidates, showing 0
    $ crew search data 'name="Ben Kaya" job()' --count role --limit 0
    2 candidates, showing 0

    By role:
      2 chef
      1 bosun
      1 chief engineer
      1 deckhand
      1 second engineer
      1 steward

### How text is matched

In every text field, the stored value and the one that's asked for are compared whole, after these
steps. Counts show what's left. A profile itself always comes back exactly as it was stored.

1. **Invisible characters don't count,** anywhere. Those are Unicode's default-ignorable ones, such
   as a zero-width space, a soft hyphen or a direction mark.
2. **A letter written in parts equals the whole letter,** in any script, so `김` finds
   `"\u1100\u1175\u11b7"`. Counts show it in Unicode's composed form, NFC.
3. **Case doesn't count** in the Latin, Greek, Cyrillic, Armenian, Georgian and Adlam alphabets,
   except in a few rare letters.
4. **Accents don't count,** so `é` matches `e`, and `ё` matches `е`. That covers the marks from
   U+0300 to U+036F, the vowel marks of Hebrew and Arabic, and Arabic's stretching stroke. But a few
   characters that step 2 makes with such a mark are kept whole. `й` is `и` with U+0306, and differs
   from `и` however it's written. The others are the Greek symbols `ϓ` and `ϔ`, and signs such as
   `≠`. Other marks are part of the spelling, so `ケンジ` differs from `ケンシ`, and the vowel signs
   of Hindi or Thai have to match.
5. **Some characters match plainer ones.** Curly quotes and primes match straight quotes, so
   `name=o'neil` finds O’Neil. Dashes and the minus sign match `-`. Special Latin letters and
   ligatures match plain ones, as `ø` does `o`, `ß` does `ss` and `æ` does `ae`. Full-width letters,
   digits and signs match ordinary ones, and so do the digits of Arabic, Persian, Devanagari,
   Bengali, Thai and Burmese. So do a few variants of a letter, such as `ς` and `σ`, or `ی` and `ي`.
6. **Any run of white space is one space,** and there's none at the ends.

## Profiles

To store your own profiles, write them to a file, and run `crew put data FILE`. A profile is one
line of JSON. The three lists and `expires` may be left out.

    {"id":"ana","name":"Ana Ruiz","port":"Palma","languages":["Spanish"],"jobs":[{"role":"Chief Engineer","yacht":"Petrel","type":"sail","length":56,"year":2021,"months":30}],"certificates":[{"title":"ENG1","issuer":"MCA","expires":"2028-03-01"}]}

`put` refuses a text as blank if nothing is left of it without its accents, invisible characters and
white space (see "How text is matched").

An id can't have an invisible character, a control character, U+2028 or U+2029. So a search shows it
exactly as it is, and that can be given to `--after`, `get` and `delete`. If it begins with a dash,
write `--after=ID`, or `delete STORE -- ID`.

## Commands

A store keeps its profiles in files called segments, with a manifest that lists them. Commands that
change a store take turns, and those that only read it never wait.

| Command | What it does |
|-|-|
| `init STORE` | Creates a store in a new or empty folder |
| `put STORE [FILE]` | Adds profiles from a file or standard input. One with a known id replaces the old one whole |
| `delete STORE ID...` | Removes profiles |
| `get STORE ID`, `export STORE` | Print one profile or all of them, as `put` reads them |
| `search STORE QUERY` | Finds the candidates who meet a query |
| `merge STORE` | Rewrites the store as one segment. Smaller merges happen by themselves |
| `stats STORE`, `verify STORE` | List the segments, or read them all to look for damage |
| `generate COUNT [--seed N]` | Prints made-up profiles |

A search shows 10 candidates, in the order of their ids. `--limit N` changes how many, `--rank SUM`
changes the order, and `--after ID` gives the next page. `--count language`, `--count port` and
`--count role` count all the matches, and `--json` prints the results as JSON.

The exit code is 1 if `get` finds nothing, 2 for a mistake in the command, query or input, 3 if a
file can't be read or written or a `put`'s file changes, and 4 if the store is damaged or
`verify` says to merge it. A folder that has a file with a segment's name, such as `000001.segment`,
and no manifest is a damaged store. Every command on it, even `init`, says that the manifest is
missing and changes nothing.

A query, a `--rank` or an id that isn't UTF-8 is refused with exit code 2. A path may be any bytes.

### How a put reads its input

A `put` from a pipe or a terminal reads all of its input before it takes its turn. So it holds up no
other command, and comes after every change that finished before its input ended. It needs room on
the store's disk for a copy of the input, or else it exits with 3 and stores nothing. The copy has
the manifest's permissions and no name, so it's gone however the `put` ends. A kill may leave an
empty `.put-input`, which the next change removes. An ordinary file isn't copied.

A `put` stores one whole version of its file, even if that's its standard input. If the file is
overwritten, cut short or added to between the `put`'s start and the end of its reading, it may
instead exit with 3, say that the file changed, and store nothing. Replacing the file by `mv` is
safe: the `put` stores the version that it opened.

### What a put can't know

A `put` takes whatever it's given for the whole input. So if that ends at the end of a line, it
stores just a part, and reports success, when:
- **its file was left half written,** by a program that has failed or paused. Write a feed under
  another name, and `mv` it into place when it's complete.
- **the program that feeds its pipe fails.** `crew export old | crew put new` exits with 0 even if
  `export` stopped at damage. To copy a store safely, go on only once `export` has succeeded:

      crew export old > profiles.jsonl && crew init new && crew put new profiles.jsonl

## Looking after a store

### Erasing someone

A deleted or replaced profile stays on the disk until its segment is merged. So erasing someone
takes `delete` and then `merge`, with nothing else running. If the merge fails, run it again.

### Stores from earlier builds

They open as they are. But earlier builds indexed a value with an invisible character, extra white
space or a letter in parts just as it was written. Searches may miss such a value, and counts may
list it apart, until the store has had one `merge`. Every other value is found without one. Run
`verify` to find out: if the store is intact but needs the merge, it says so and exits with 4.

Such a store may also have profiles that `put` now refuses. They can still be searched for, read,
exported, merged and deleted, but have to be corrected before an export is put into another store.
Take their ids from `--json`, since a search's text shows some characters as `�`.

### Backups

Back up and restore the whole folder, while no change is running. An older manifest whose segments
all exist restores that older state, and the next change then removes the later segments.

## How it's stored

A store is a folder of segments, which never change, and a manifest that lists them.

- A **block** is a profile's jobs, then its certificates, then its own entry (src/profile.stet).
- A **segment** has blocks in the order of their ids, a bitmap that marks the entry that ends each
  block, and a list of entries for each term. It's read in pages with checksums (src/segment.stet).
- A **search** goes down from its remaining candidates to their children, narrows those by term
  lists, and comes back up through the bitmap. When few candidates are left it skips through the
  lists, so it's quickest with the rarest condition first (src/matching.stet).
- A **sum** of experience takes each job's months from the term lists, so it reads no blocks and
  needs nothing more to be stored (src/job_months.stet and src/ranking.stet).
- A **count** by role goes from each role's term list, through the jobs that matched, up to their
  profiles. It reads no blocks either (src/segment_counts.stet).
- A **change** writes new segments, marks replaced blocks as deleted, and commits by replacing the
  manifest. Writers take turns, and readers never wait (src/change.stet).

The rules for matching text, for blank text and for showing ids are all in src/text_rules.stet.

## Speed and memory

These figures were measured on one core of a shared machine, where times varied by a third or more
between runs. They're for a million made-up profiles, which take 340 MB on the disk.

| Job | Time | Memory |
|-|-|-|
| Putting them from a file | 9 s | 170 MB |
| Putting them from a pipe | 10 s | 170 MB |
| Merging the store | 6 s | 200 MB |
| Replacing one profile | 10 ms | under 15 MB |
| The first search above | 60 ms | 30 MB |
| The ranked search above | 0.25 s | 60 MB |
| Searching for `job()` with `--count role` | 0.15 s | 35 MB |

A merge keeps its term lists in memory, so it needs more as the store grows. That includes a merge
that a put sets off, so putting four million profiles takes about 65 s and 850 MB. Copying a put's
input from a pipe holds just a line and a small buffer in memory.

## What's proved, and what's tested

A rule that's proved holds for every input, within the limits that are given below. One that's only
tested has held for the inputs that were tried. `stet prove --thorough` checks the proofs, and
`stet test --thorough --scripts` runs the tests. Each module's tests are beside it, those of whole
commands are in src/main.tests and src/commands/, and the scripts in test/ run the built program.

### Proved

A profile is *live* until it's replaced or deleted.

These rules are proved of a search, from a parsed query to its results (src/search.stet):
- The total is the number of live profiles that meet the query, with each group met by one job or
  one certificate of that profile. A replaced or deleted version is never counted or shown.
- A sum of experience, in a query or a rank, has each of that profile's matching jobs once, and
  nothing else.
- Each count by language or port is the number of those profiles that have that value, however many
  of their jobs match. Each count by role is the number that have that role in a job that helped
  them to match, whatever the limit, `--after` and the rank are. No value with a match is left out,
  and no count is above the total.
- Each candidate that's shown is one of those profiles, with exactly its own jobs and certificates
  that helped it to match. The first page is as long as the limit and the total allow.
- A ranked page has the best matches, or the best that rank after the live profile that `--after`
  names, up to the limit. They're in order, and none is skipped or shown twice, however the profiles
  are divided among segments. This supposes that no id has two live versions (see below).

These are proved of what's stored (src/change.stet, src/snapshot.stet, src/indexer.stet and
src/profile.stet):
- After a put, that id has just the profile that was given, and after a delete it has none. Nobody
  else is affected. A merge keeps exactly the live profiles. This is proved of the draft that a
  change prepares. That the draft starts from the store as it was, and is saved with all of that
  work in it, is only tested.
- No command commits two live versions of an id, unless the store already had them.
- `get` finds a profile exactly when it's live. The scan behind `export` gives all the live profiles,
  and no others.
- The index lists each job's terms for that job alone, and likewise a certificate's and a profile's.
  Its bitmap gives each profile just its own entries.
- A block's bytes decode to the same profile, jobs and certificates.

These are proved of commits (src/change.stet, and the top of src/main.stet):
- A change saves the manifest at most once, and never after a put, a delete or a merge has failed.
  It waits for its turn before it reads the manifest. A reader never mixes two commits.
- Finishing a segment syncs it after its last write, and a commit syncs the folder before it saves
  the manifest.
- A change never removes a segment that the store's manifest lists, whether it's clearing up after a
  killed change or after its own commit. It removes no segment unless it could open all the listed
  ones. `init` leaves an existing store's manifest as it was.
- If `merge` succeeds, each removal that it tried worked, and was synced. That it tries to remove
  every old segment, and so leaves nothing of a deleted person, is only tested.
- A `put` from a pipe or a terminal takes its turn only after it has read all of its input.
- A `put` saves nothing unless it has read to the end without a failure. That the reading fails if
  the file has changed is checked as it runs, and tested.
- A folder with no manifest is only called "no store" if no file in it has a segment's name
  (src/manifest.stet). Which names those are, and each command's answer, are only tested.

### Where the proofs stop

- They can't see inside a file. So they suppose that a segment gives back what it was given: its
  blocks, its ids in order, its bitmap and its term lists (src/contents.stet). That's only tested,
  and so is that the manifest, which records who was deleted or replaced, reads back as it was saved.
- They show how conditions combine, and not which values meet a single one. That `length>=50` takes
  just the lengths from 50 up, or that `port=gocek` finds Göcek, is only tested.
- Those about searches suppose that the library counts a bitmap's bits right, which is only tested.
- They say nothing of a command's answer if it fails or panics.

### Only tested

- Queries and ranks are parsed, text is matched, and numbers and dates are compared, as this page
  says. Mistyped values are refused, and any stored text can be asked for in double quotes.
- An id that's accepted is shown as it is. Blank texts, barred ids and arguments that aren't UTF-8
  are refused.
- Unranked candidates, counts and exports come in order, with none listed twice, and `--after` works
  without `--rank`.
- Paging through a whole ranked search gives every match, even with merges between the pages.
- A merge leaves the counts as they were, or brings an earlier build's store up to date, and
  `verify` says when that's needed.
- The input is read and passed to the store correctly, and the answers are printed correctly.
- A `put` stores one whole version of a file that's changed at any point, or stores nothing.
- The engine as a whole agrees with a plain model, after generated histories of changes. These have
  made-up profiles, and odd ones with other spellings, awkward ids, limits and 130 jobs.
- A change is stored whole or not at all. That's tried with simulated kills, power cuts and disk
  failures, and with real kills.
- Commands that run at once act as if they took turns, and a command keeps to one store if another
  takes its name.
- A waiting `put` holds up no other command, and its copy of the input is never left behind.
- A change keeps the files' permissions, and gives that copy the manifest's.
- Damage gives no wrong answer. With a bit changed in each byte of a small store's files in turn, a
  read gives its usual answer or reports the damage, and a change is refused or writes what it would
  have anyway. `verify` also notices a file that has been cut short or has grown.

### Checked as it runs

- Everything that's read from the store has to match its checksum.
- A `put`'s file has to keep its size and its time, and to give the same lines when it's read again,
  going by a 64-bit checksum (src/feed.stet).
- A manifest's segments have to have ascending numbers, all below the next one to be used.
- A segment has to be given its ids in ascending order. The proof that an id has one live version
  relies on this check within each segment.
- A segment that's searched has to have as many blocks as the manifest says.
