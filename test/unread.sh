#!/bin/sh
# Output that nobody reads doesn't keep a call up, and none of it is lost.
set -eu
. "$(dirname "$0")/common.sh"

fetch() { exec "$PROGRAM" fetch out --max-idle-time 2s --max-calls 1 "$@" -- sh dialer; }

echo 'trap : HUP; exec 2> /dev/null; "$BIN/station" logs; : > hung_up' > dialer
mkdir logs
for number in $(seq 3000); do printf %05d "$number" > "logs/h$number.dat"; done
mkfifo pipe

trap '[ $? = 0 ] || { echo "with $stream"; kill -s KILL "$fetcher"; }' EXIT
for stream in output error; do
  rm -rf out hung_up
  case $stream in
    output) fetch > pipe 2> error & ;;
    error) fetch -v 2> pipe > output & ;;
  esac
  fetcher=$!
  exec 3< pipe

  # Each good reply adds to the journal.
  until [ -e out/fieldfetch.journal ]; do sleep 0.1; done
  until [ -e hung_up ]; do
    idle=$(($(date +%s) - $(stat -c %Y out/fieldfetch.journal)))
    [ $idle -le 6 ] || fail "the call stayed up"
    sleep 0.1
  done

  cat <&3 > $stream
  exec 3<&-
  wait $fetcher || grep -q 'within --max-idle-time' error || fail "the run failed"
  [ "$(awk '{ print $2 }' output | sort)" = "$(ls out/files | sort)" ] || fail "lines were lost"
done
