#!/bin/sh
# Fetches far more than a console could carry in a day: one large file, and many small ones.
set -eu

mkdir logs
head -c 100000000 /dev/urandom > logs/large
for number in $(seq 1000); do echo "$number" > "logs/small-$number"; done

"$PROGRAM" fetch out --timeout 60s -- "$BIN/station" logs > delivered
diff -r logs out/files
[ "$(grep -c ' complete ' out/gaps.txt)" = 1001 ]

"$PROGRAM" fetch out --timeout 60s -- "$BIN/station" logs > delivered
[ ! -s delivered ]

# All of it again, from an archive.
"$PROGRAM" fetch again --have out/files --timeout 60s -- "$BIN/station" logs > delivered 2> log
diff -r logs again/files
grep -q 'call 1 saved 0 bytes' log
