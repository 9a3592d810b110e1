# Notes

## What must always hold
1. The conditions that I group on one job are all met by that same job, and likewise for a
   certificate. Nobody who has such a job is missed.
2. The jobs that are shown with a candidate are that candidate's own, and are the ones that matched.
3. The total and each count include every matching candidate once, however many of their jobs match,
   and never a replaced or deleted profile. A role counts only through a job that matched. Neither
   `--limit`, `--after` nor `--rank` changes them, and nor does a merge, except as rule 7 allows.
4. A sum of experience has each of that candidate's matching jobs exactly once, and nothing from
   any other job, any other person or an earlier version of the profile.
5. While the profiles stay the same, paging through a ranked search gives me every match exactly
   once and in order, even with merges between the pages.
6. Any text that I can store in a searchable field can be searched for, in double quotes. Any id
   that `put` accepts is shown exactly as it is, so I can page from it and delete by it.
7. Values that differ only in invisible characters, the amount of white space or letters written in
   parts find the same candidates, and are counted together. An earlier build's store may need one
   merge first, and `verify` then says so.
8. A profile comes back with exactly the jobs and certificates that I last stored with it. No
   update or merge separates them, or mixes two versions.
9. A change is stored whole or not at all, even if it's killed, or the power or the disk fails. One
   that reported success is kept, and if it was a `put`, it stored one whole version of its input.
10. Commands that run at the same time act as if one ran after the other. A `put` that's waiting for
    input holds up none of them.
11. A damaged file is reported. It never gives a wrong answer.
12. Once I've deleted someone and merged, with nothing else running, none of their details remain in
    any file that the program made.

## Other rules

### Putting profiles
- One bad line, or an unknown field, refuses a whole `put`. Blank lines are skipped.
- If a `put` has an id twice, the later line wins. The number that it prints counts both lines.
- A profile's texts can't have a character below a space, such as a line break. An id that's only
  invisible characters is refused as blank.
- Lengths, years and months go from 0 to 65,535.
- A `put` reports a missing store, a missing segment or a bad line without waiting for more input.
- Standard input that's a file is copied like a pipe if it's partly read, or open for writing too.
  It's then watched for changes through /dev/stdin, and the `put` exits with 3 if it may not open
  that. On a system with no /dev/stdin, it passes for a pipe.
- A file whose time of last change moves counts as changed, even by `touch`. A change to the file is
  reported ahead of a bad line, so the rest of a file is read before a bad line is reported.

### Searching
- An empty query matches everyone. A job's field outside `job(…)` is refused. Keywords and fields
  are in lower case, `""` in a quoted value is one quote, and a query or a rank nests less than
  1,000 deep.
- A value that's only zero-width characters needs double quotes. Like one that's only accents, it
  finds the blank texts that an earlier build stored, which are counted under an empty value.
- The number after `experience(…)` may be in quotes like any other. The sum itself may be larger
  than 65,535, and is exact.
- A certificate with no expiry date counts as expiring later than any date.
- A job or certificate is shown if it meets a group that helped its candidate to match. A group
  under `not`, or in an alternative that the candidate fails, shows nothing. An `experience(…)` is
  such a group whatever its sign, and shows all the jobs that it added, even those of 0 months.
- Ids are compared exactly, and their order is that of their bytes.
- A ranked search refuses an unknown or deleted id in `--after` even with `--limit 0`. If `--rank`
  is given twice, the last one counts.
- A few whole letters, such as Hindi's U+095B, are never used in Unicode's composed form. They equal
  their parts, and a count shows the parts, which look the same.

### Changing a store
- Deleting an unknown id, or running `init` on a store, succeeds and changes nothing, so that either
  can be run again after a kill.
- A change that exits with 3 or is killed may have been stored, whole. It's safe to run it again.
- A command keeps to the folder that it opened, even if that's moved or replaced meanwhile. The
  folder may be reached through a link, but the files in it can't be links.
- A `put` or `delete` also merges any eight segments of about one size, and rewrites any that's
  mostly deleted. That's part of the same change, so it needs disk space too.
- A new segment gets the manifest's permissions, and holds at most 2^32 entries.
- If an old segment can't be removed after a commit, `merge` exits with 3. A `put` or `delete` warns.

### Mistakes and damage
- Text that isn't UTF-8 is reported first, and then a mistake in the query ahead of one in `--rank`.
- A mistake in the command or query, or a `put`'s missing file, is reported ahead of any damage,
  even a lost manifest.
- Output that can't be written exits with 3.
- If a segment that the manifest lists is missing, a change is refused and removes nothing.
- Only `verify` reads everything. Another command reports just the damage that it reads, and `export`
  may have printed some profiles by then.
- `verify` reports any damage ahead of the need to merge. It asks for a merge whenever a segment's
  terms aren't what this build would write, even if only for a deleted profile.
