#!/bin/sh
# Fetches a month of files, of which the archive lacks the last two days.
set -eu
. "$(dirname "$0")/common.sh"

snapshot() { find archive -printf '%p %s %T@ %C@\n' | sort; }

mkdir logs
head -c 14400000 /dev/urandom | split -d -a 3 -b 20000 --additional-suffix .dat - logs/h
hour=0
for file in logs/*; do
  touch -d "@$((1700000000 + hour * 3600))" "$file"
  if [ $hour -lt 672 ]; then install -D -m 644 -t "archive/$((hour / 24))" "$file"; fi
  hour=$((hour + 1))
done
head -c 12000 logs/h672.dat > archive/h672.dat
snapshot > before

"$PROGRAM" fetch out -v --have archive --timeout 60s -- "$BIN/station" logs > delivered 2> log \
  || fail "the fetch didn't finish"
diff -r logs out/files
[ "$(saves)" = 948000 ] || fail "the line carried $(saves) bytes"
[ "$(tail -n 1 log)" = "fieldfetch: reused 13452000 bytes" ] || fail "the last line is wrong"
[ -z "$(awk '($1 == "read" || $1 == "stat") && $2 < "h672"' log)" ] || fail "it asked about a copy"
[ "$(grep ^stat log)" = "stat h672.dat 12000: ok" ] || fail "there wasn't just one question"
sed -n '/^stat/,$p' log | grep ^read | grep -qv h672 && fail "the question held up newer data"
snapshot | cmp - before

# A link doesn't hide that the output folder would be inside the archive.
ln -s archive linked
for have in nowhere before . linked; do
  code=0
  "$PROGRAM" fetch archive/out --have $have -- touch dialed 2> log || code=$?
  [ $code = 2 ] && [ ! -e dialed ] || fail "--have $have: exit code $code"
done
snapshot | cmp - before

# The archive may be named by a link, but one inside it isn't followed. Nor is a pipe read.
mkdir station links
head -c 3000 /dev/urandom > station/a
ln -s ../station/a links/a
mkfifo links/pipe
ln -s links named
"$PROGRAM" fetch other --have named -- "$BIN/station" station > delivered 2> log \
  || fail "the fetch didn't finish"
[ "$(saves)" = 3000 ] || fail "a link was followed"

# Hashing 100 GB of sparse copies holds up neither the hang-up nor a signal.
mkdir years
head -c 10000000 /dev/urandom > station/a
truncate -s 10000000 $(seq -f years/%g 10000)
"$PROGRAM" fetch slow --have years --max-idle-time 2s -- \
  sh -c 'trap : HUP; "$0" station; touch hung_up' "$BIN/station" 2> log &
for _ in $(seq 150); do [ -e hung_up ] || sleep 0.1; done
[ -e hung_up ] || { kill $!; fail "hashing kept the call up"; }
start=$(date +%s)
kill $!
wait $! 2> /dev/null || true
[ $(($(date +%s) - start)) -le 15 ] || fail "hashing held up the signal"
grep -q 'within --max-idle-time' log || fail "the call ended some other way"
