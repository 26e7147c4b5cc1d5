#!/bin/sh
# Lists a month of hourly files over a slow line, while a status file is rewritten all the time.
set -eu
. "$(dirname "$0")/common.sh"

listings() { grep -c '^ls [0-9]*: ok$' log; }

mkdir logs
head -c 7200 /dev/urandom | split -d -a 3 -b 10 --additional-suffix .dat - logs/h
head -c 50 /dev/urandom > logs/status.txt
"$PROGRAM" fetch out --timeout 60s -- "$BIN/station" logs > delivered 2> log || fail "it failed"

rewrite() { head -c 50 /dev/urandom > next && mv next logs/status.txt; }
rewrite
(for _ in $(seq 600); do sleep 0.1; rewrite; done) &
writer=$!
trap 'kill "$writer" 2> /dev/null || true' EXIT

# A listing takes over 3 s.
"$PROGRAM" fetch out -v --timeout 60s --only '*.dat' -- "$BIN/station" logs --baud 200000 2> log \
  || fail "the fetch didn't finish"
[ "$(listings)" = 2 ] || fail "it made $(listings) listings"
