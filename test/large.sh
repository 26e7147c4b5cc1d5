#!/bin/sh
# Fetches far more than a console could carry in a day: one large file, and many small ones.
set -eu

mkdir logs
head -c 100000000 /dev/urandom > logs/large
for number in $(seq 1000); do echo "$number" > "logs/small-$number"; done

"$PROGRAM" fetch out --timeout 60s -- "$BIN/station" logs > delivered
diff -r logs out/files
[ "$(grep -c ' complete ' out/gaps.txt)" = 1001 ]

"$PROGRAM" fetch out --timeout 60s -- "$BIN/station" logs > delivered
[ ! -s delivered ]
