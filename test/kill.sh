#!/bin/sh
# Kills real writers partway through, and runs several at once.
set -eu

count=20000
"$PROGRAM" generate $count --seed 1 > version1
"$PROGRAM" generate $count --seed 2 > version2
"$PROGRAM" init db
"$PROGRAM" put db version1 > /dev/null

expect_one_version() {
  "$PROGRAM" verify db > /dev/null
  "$PROGRAM" export db > stored
  cmp -s stored version1 || cmp -s stored version2 || { echo "the versions are mixed"; exit 1; }
}

# Runs a command, and kills it after a delay unless it has finished. 137 is the code for a kill.
kill_after() {
  timeout -s KILL "$@" > /dev/null || [ $? = 137 ]
}

for delay in 0.01 0.03 0.05 0.07 0.09 0.11 0.13 0.2; do
  for version in version2 version1; do
    kill_after $delay "$PROGRAM" put db $version
    expect_one_version
  done

  kill_after $delay "$PROGRAM" merge db
  expect_one_version
done

writers=
for arguments in "put db version1" "merge db" "put db version2" "merge db"; do
  "$PROGRAM" $arguments > /dev/null &
  writers="$writers $!"
done

for _ in 1 2 3; do expect_one_version; done
for writer in $writers; do wait "$writer"; done
expect_one_version

# Nothing that a killed run wrote is left: there's one segment and the manifest.
[ "$(ls -A db | wc -l)" -eq 2 ]
