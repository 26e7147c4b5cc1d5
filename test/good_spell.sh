#!/bin/sh
# After 20 MB on a clean line, calls of 2,000 bytes get data by the third, in one run or several.
set -eu
. "$(dirname "$0")/common.sh"

short() { "$PROGRAM" fetch "$@" --timeout 60s -- "$BIN/station" logs --hang-up-after 2000; }

mkdir logs
head -c 20000000 /dev/urandom > logs/big
"$PROGRAM" fetch one --timeout 60s -- "$BIN/station" logs > log 2>&1
cp -R one several
head -c 20000 /dev/urandom > logs/new.dat

short one --redial-wait 0s > log 2>&1 || fail "the run didn't finish"
[ "$(head -n 3 log | saves -)" -gt 0 ] && [ "$(saves)" = 20000 ] || fail "calls were wasted"

for _ in 1 2 3; do short several --max-calls 1 || [ $? = 1 ]; done > log 2>&1
[ "$(saves)" -gt 0 ] || fail "runs were wasted"
