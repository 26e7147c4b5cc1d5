#!/bin/sh
# Runs the built fetcher against the built station, through a real pseudo-terminal.
set -eu
. "$(dirname "$0")/common.sh"

saved_bytes() { "$PROGRAM" map out | awk '$1 == "quake" { split($4, n, "/"); print n[1] }'; }
wait_for_more_than() {
  for _ in $(seq 300); do
    if [ -f out/fieldfetch.journal ] && [ "0$(saved_bytes)" -gt "$1" ]; then return; fi
    sleep 0.1
  done
  fail "no progress past $1 bytes"
}

export STATION_PASSWORD=lava
mkdir logs
head -c 100000 /dev/urandom > logs/quake
head -c 3000 /dev/urandom > "logs/tilt $(printf '\377\033')"
echo longest > "logs/$(printf '%0255d' 0)"
touch -d yesterday logs/tilt* logs/0*

# A kill loses no progress, and a signal leaves a map as well.
progress=0
for signal in KILL TERM; do
  "$PROGRAM" fetch out -- "$BIN/station" logs --password lava --baud 9600 2> log &
  fetcher=$!
  wait_for_more_than "$progress"
  progress=$(saved_bytes)
  kill -s "$signal" "$fetcher"
  if wait "$fetcher" 2> /dev/null; then fail "a run that got SIG$signal reported success"; fi
  [ "$(saved_bytes)" -ge "$progress" ] || fail "SIG$signal lost progress"
  [ ! -e out/files/quake ] || fail "a file with gaps has its final name"
  progress=$(saved_bytes)
done
"$PROGRAM" map out | cmp - out/gaps.txt
tail -c "$progress" logs/quake | cmp - out/partial/quake/gen1.*-100000

# The rest comes through noise and hang-ups, after the file has grown.
head -c 5000 /dev/urandom >> logs/quake
"$PROGRAM" fetch out --timeout 300ms --redial-wait 0s -- \
  "$BIN/station" logs --password lava --noise 0.0005 --hang-up-after 30000 2> log \
  || fail "the noisy fetch didn't finish"
grep -q 'the line hung up' log || fail "the line never hung up"
diff -r logs out/files

# A file that's rewritten in place, with its old size and time, is still noticed.
cp -p logs/quake before
printf 'replaced' | dd of=logs/quake conv=notrunc 2> /dev/null
touch -r before logs/quake
"$PROGRAM" fetch out -- "$BIN/station" logs --password lava 2> log || fail "the last fetch failed"
diff -r logs out/files
cmp before out/earlier/quake/1
