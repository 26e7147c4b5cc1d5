#!/bin/sh
# Fetches a day of seismic files ahead of a newer picture, from among 2,000 files that keep growing.
set -eu
. "$(dirname "$0")/common.sh"

fetch() { "$PROGRAM" fetch out -v --timeout 60s "$@" -- "$BIN/station" logs > delivered 2> log; }
others() { awk '($1 == "read" || $1 == "stat") && $2 !~ /\.dat$/' log; }

mkdir logs
head -c 480000 /dev/urandom | split -d -a 2 -b 20000 --additional-suffix .dat - logs/h
touch -d @1700000000 logs/*
head -c 2000000 /dev/urandom > logs/cam.jpg
for number in $(seq 2000); do echo "$number" > "logs/$number.log"; done

fetch --only '*.dat' || fail "the fetch didn't finish"
[ "$(saves)" = 480000 ] && [ -z "$(others)" ] || fail "other files crossed the line"

for file in logs/*.log logs/h23.dat; do echo more >> "$file"; done
fetch --only '*.dat' --only 'x*' || fail "the fetch didn't finish"
[ "$(saves)" = 5 ] || fail "other files crossed the line"
[ "$(others | wc -l) $(others | grep -c ^stat)" = "2000 2000" ] || fail "each didn't get one stat"
[ "$(grep -c 'log 1 partial ' out/gaps.txt)" = 2000 ] || fail "the map doesn't show the changes"
[ "$(tail -n 1 log)" = "fieldfetch: no file matches x*" ] || fail "the last line is wrong"

# A pattern is matched against the name's own bytes, even if they aren't UTF-8.
echo tilt > "logs/$(printf 'caf\351')"
fetch --only "$(printf '*\351')" || fail "the fetch didn't finish"
[ "$(cat delivered)" = "delivered caf%E9 (5 bytes)" ] || fail "the name wasn't matched"

fetch || fail "the fetch didn't finish"
diff -r logs out/files
