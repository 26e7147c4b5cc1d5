#!/bin/sh
# A dialing program that ignores SIGHUP gets 2 s, and is then killed with all that it started.
set -eu
. "$(dirname "$0")/common.sh"

# A process that has been killed is a zombie until it's reaped.
is_running() { grep -qs '^State:[[:space:]]*[RSDT]' "/proc/$1/status"; }

cat > dialer <<'END'
trap '' HUP
sleep 60 &
echo $$ $! > pids
"$BIN/station" logs
wait
END

mkdir logs
printf tremor > logs/a

start=$(date +%s%3N)
"$PROGRAM" fetch out -- sh dialer > delivered 2> log || fail "the fetch didn't finish"
took=$(($(date +%s%3N) - start))
cmp logs/a out/files/a
[ $took -ge 2000 ] && [ $took -lt 10000 ] || fail "the run took $took ms"

read -r script sleeper < pids
! is_running "$script" || fail "the script is still running"
! is_running "$sleeper" || fail "its sleep is still running"
