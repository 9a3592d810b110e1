#!/bin/sh
# Changes the file of a real put, for each way of giving it one.
set -eu

feed_of() {
  seq -f '{"id":"c%06.0f","name":"'$1'","port":"Palma","languages":[],"jobs":[],"certificates":[]}' $2
}

feed_of Old 300000 > old
feed_of New 300000 > new
feed_of Old 300010 > longer
{ head -n 1 old; feed_of Newer 300000 | tail -n +2; } > wider  # partly_read may have taken line 1.

# Each of these becomes the put, so that it can be stopped. The last reads a line before the put.
by_name() { exec "$PROGRAM" put db feed; }
redirected() { exec "$PROGRAM" put db < feed; }
open_to_write() { exec "$PROGRAM" put db <> feed; }
partly_read() { exec < feed; read -r _; exec "$PROGRAM" put db; }

# Each of these leaves the file with the contents that it's given.
overwrite() { cp "$1" feed; }
keep_time() { touch -r feed "$1"; cp -p "$1" feed; }
append() { tail -n 10 "$1" >> feed; }
rename() { cp "$1" next; mv next feed; }

is_stored() {
  if [ $way = partly_read ]; then tail -n +2 "$1"; else cat "$1"; fi | cmp -s - stored
}

for way in by_name redirected open_to_write partly_read; do
  for step in "true old" "rename new" "overwrite new" "overwrite wider" "keep_time new" \
      "append longer"; do
    change=${step% *} later=${step#* }
    rm -rf db
    "$PROGRAM" init db
    cp old feed

    # It's usually partway through the file by then, but what follows has to hold wherever it is.
    $way > out 2> err &
    sleep 0.05
    kill -STOP $! 2> /dev/null || true
    $change $later
    kill -CONT $! 2> /dev/null || true
    code=0
    wait $! || code=$?

    "$PROGRAM" export db > stored
    case $code,$change in
      0,*) is_stored old || is_stored $later ;;
      *,true | *,rename) false ;;
      3,*) grep -q 'the file changed' err && [ ! -s out ] && [ ! -s stored ] ;;
      *) false ;;
    esac || { echo "$way, $step: exit $code with $(wc -l < stored) stored: $(cat err)"; exit 1; }
  done
done

# A byte-order mark may come just after the part that was read.
{ echo heading; printf '\357\273\277'; head -n 2 old; } > feed
[ "$(partly_read)" = "stored 2 profiles" ]
