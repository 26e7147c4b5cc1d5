#!/bin/sh
# A station that dies in mid-call, on a line that then gives stray bytes, doesn't hold the call.
set -eu
. "$(dirname "$0")/common.sh"

cat > dialer <<'END'
"$BIN/station" logs --hang-up-after 2000
for _ in $(seq 300); do printf '~'; sleep 0.1; done
END

mkdir logs
head -c 3000 /dev/urandom > logs/a

start=$(date +%s%3N) code=0
"$PROGRAM" fetch out --max-calls 1 --timeout 200ms --max-idle-time 2s -- sh dialer 2> log || code=$?
took=$(($(date +%s%3N) - start))
[ $code = 1 ] || fail "exit code $code"
[ $took -le 6000 ] || fail "the call took $took ms"

saved=$("$PROGRAM" map out | sed -n 's|^a 1 partial \([0-9]*\)/3000 .*|\1|p')
[ "0$saved" -gt 0 ] || fail "nothing was saved"
"$PROGRAM" fetch out -- "$BIN/station" logs 2> log || fail "the good line didn't finish"
grep -q "saved $((3000 - saved)) bytes" log || fail "it didn't save just the rest"
cmp logs/a out/files/a
