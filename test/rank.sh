#!/bin/sh
# Ranks a million profiles with the built program, $PROGRAM. It runs in an empty folder.
set -eu

"$PROGRAM" init db
"$PROGRAM" generate 1000000 | "$PROGRAM" put db > /dev/null

# awk works out the whole ranking from the same profiles.
"$PROGRAM" generate 1000000 | grep -F '"role":"Captain"' | awk -F '{' '{
  sum = 0
  for (i = 3; i <= NF; i++) {
    if ($i ~ /^"role":"Captain"/) { split($i, job, /"months":/); sum += job[2] }
  }
  split($2, person, "\"")
  if (sum >= 36) print person[4], sum
}' | LC_ALL=C sort -k 2,2nr -k 1,1 > expected

# Prints each candidate's id and sum. The search gets two seconds of processor time.
ranked() {
  sum='experience(role=captain)'
  (ulimit -t 2; "$PROGRAM" search db "$sum>=36" --rank "$sum" "$@" > out)
  awk -F '[: ]+' '/^c[0-9]/ { id = $1 } /^  Experience/ { print id, $3 }' out
}

last_id() { tail -n 1 found | cut -d ' ' -f 1; }

ranked > found
ranked --after "$(last_id)" --limit 1000 >> found
"$PROGRAM" merge db
while ranked --after "$(last_id)" --limit 2000 > page && [ -s page ]; do
  cat page >> found
  [ "$(wc -l < found)" -le "$(wc -l < expected)" ]
done

[ -s expected ]
diff expected found
