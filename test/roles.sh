#!/bin/sh
# Counts a million profiles by role with the built program, $PROGRAM. It runs in an empty folder.
set -eu

"$PROGRAM" init db
"$PROGRAM" generate 1000000 | "$PROGRAM" put db > /dev/null

# awk works out the counts from the same profiles, with each person once under a role.
"$PROGRAM" generate 1000000 | awk -F '"role":"' '{
  for (i = 2; i <= NF; i++) {
    role = tolower(substr($i, 1, index($i, "\"") - 1))
    if (last_seen[role] != NR) count[role]++
    last_seen[role] = NR
  }
} END { for (role in count) print count[role], role }' | LC_ALL=C sort -k 1,1nr -k 2 > expected
[ -s expected ]

# The search gets two seconds of processor time.
expect_counts() {
  (ulimit -t 2; "$PROGRAM" search db 'job()' --count role "$@" > out)
  sed '1,/^By role:$/d; s/^ *//' out | diff expected -
}

expect_counts
"$PROGRAM" merge db
expect_counts
expect_counts --rank 'experience(role=captain)' --after c0500000 --limit 1
