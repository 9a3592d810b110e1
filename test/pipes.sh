#!/bin/sh
# Runs other commands while real puts wait on pipes. One that's held up runs into its timeout.
set -eu

crew() { timeout 30 "$PROGRAM" "$@"; }

crew init db
crew generate 3 > old
crew generate 2000 --seed 2 > first
crew generate 2000 --seed 3 > second
crew put db old > /dev/null

# More than a pipe holds is written before the delete, so the put is reading by then.
(cat first; crew delete db c0000001 > deleted) | crew put db > /dev/null
[ "$(cat deleted)" = "deleted 1 profile" ]
crew export db | cmp - first

# One put waits for its pipe to be opened, while the other waits for its own to be closed.
mkfifo unopened unclosed
crew put db unopened > /dev/null &
early=$!
crew put db unclosed > /dev/null &
late=$!
exec 3> unclosed
cat first >&3
crew merge db

cat second > unopened
wait $early
crew export db | cmp - second
[ "$(ls -A db | wc -l)" -eq 2 ]

exec 3>&-
wait $late
crew export db | cmp - first

# With files limited to a few KB, there's no room to copy this input. An ordinary file isn't copied.
yes "$(head -n 1 old)" | head -n 2000 > repeated
crew init small
(
  ulimit -f 64
  code=0
  cat repeated | crew put small 2> /dev/null || code=$?
  [ $code = 3 ]
  [ "$(ls -A small)" = manifest ]
  crew put small repeated > /dev/null
  crew put small < repeated > /dev/null
)
