#!/bin/sh
# Tests the output and exit codes of the built program, $PROGRAM. It runs in an empty folder.
set -eu

# Runs a command, saves what it prints in the files out and err, and checks its exit code.
expect_exit() {
  expected_code=$1
  shift
  code=0
  "$@" > out 2> err || code=$?
  if [ "$code" != "$expected_code" ]; then
    echo "$*: expected exit code $expected_code, but got $code: $(cat err)"
    exit 1
  fi
}

expect_text() {
  grep -qF -- "$2" "$1" || { echo "expected '$2' in $1, but got: $(cat "$1")"; exit 1; }
}

expect_exit 0 "$PROGRAM" generate 3
mv out three
expect_exit 2 "$PROGRAM" put db three
expect_text err 'no store in db'

expect_exit 0 "$PROGRAM" init db
expect_exit 0 "$PROGRAM" put db three
expect_exit 0 "$PROGRAM" export db
diff three out

# A reader doesn't wait for a writer, or this would never end.
"$PROGRAM" export db | "$PROGRAM" put db > out
expect_text out 'stored 3 profiles'

expect_exit 0 "$PROGRAM" delete db c0000002
expect_exit 1 "$PROGRAM" get db c0000002
expect_exit 3 "$PROGRAM" put db missing

# Only a path may be bytes that aren't UTF-8.
latin1=$(printf 'G\366cek')
expect_exit 0 "$PROGRAM" init "$latin1"
expect_exit 2 "$PROGRAM" search "$latin1" "not port=$latin1"
expect_text err UTF-8
expect_exit 1 "$PROGRAM" get "$latin1" "$(printf '\364\217\273\266')"

# Output that's lost, as on a full disk, is a file that can't be written.
for arguments in "export db" "get db c0000001" "search db job()" "stats db" "verify db" \
    "put db /dev/null" "delete db nobody" "generate 1000"; do
  expect_exit 3 sh -c '"$@" > /dev/full' sh "$PROGRAM" $arguments
  expect_text err 'crew: standard output: '
done

# This fills more than one segment, and grep works out the answer from the same profiles.
"$PROGRAM" generate 300000 | "$PROGRAM" put db > out
"$PROGRAM" generate 300000 | grep '"port":"Palma"' > palma
expected=$(grep -cE '"role":"Chief Engineer","yacht":"[^"]*","type":"sail","length":([5-9].|1..),' palma)
search='job(role="chief engineer" type=sail length>=50)'
expect_exit 0 "$PROGRAM" search db "$search" --count port
expect_text out " $expected palma"

mv out before_merge
expect_exit 0 "$PROGRAM" merge db
expect_exit 0 "$PROGRAM" search db "$search" --count port
diff before_merge out
expect_exit 0 "$PROGRAM" verify db
expect_text out 'verified 300,000 profiles'

# A program that joins alternatives one at a time nests them, as in ((a or b) or c). That takes a
# fraction of a second, as it does without the parentheses.
nested=port=palma
for number in $(seq 900); do nested="($nested or name=nobody$number)"; done
"$PROGRAM" search db port=palma --after c0299000 > plain
expect_exit 0 sh -c 'ulimit -t 3; "$@"' sh "$PROGRAM" search db "$nested" --after c0299000
diff plain out

for segment in db/*.segment; do : > "$segment"; done
expect_exit 4 "$PROGRAM" verify db

expect_exit 0 "$PROGRAM" --help
expect_text out usage
