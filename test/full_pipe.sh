#!/bin/sh
# With a pipe that's full from the start, any line could hold a call up. However the call ends, it's
# hung up and the map is written, and the pipe then gets just what a file would have.
set -eu
. "$(dirname "$0")/common.sh"

await() {
  for _ in $(seq 200); do "$@" && return; sleep 0.1; done
  fail "it never came true that $*"
}

# The station stops answering after some files, unless the fetch is to finish.
cat > dialer <<'END'
trap : HUP
exec 2> /dev/null  # The shell may report the hang-up.
if [ "$1" = finished ]; then
  "$BIN/station" logs
else
  "$BIN/station" logs --hang-up-after 3000
  touch silent
  cat > /dev/null
fi
: > hung_up
END

# Starts a fetch that sends the streams to $1, and takes it as far as the end of its call.
call() {
  rm -rf out silent hung_up
  idle_time=60s output=/dev/null error=/dev/null
  [ $ending != idle ] || idle_time=5s
  [ $ending != disk_failure ] || mkdir -p out/files/3
  [ $streams = error ] || output=$1
  [ $streams = output ] || error=$1
  "$PROGRAM" fetch out -v --max-calls 1 --timeout 60s --max-idle-time $idle_time -- \
    sh dialer $ending >> $output 2>> $error 3<&- &
  fetcher=$!

  if [ $ending = signal ]; then await test -e silent; kill $fetcher; fi
  await test -e hung_up
  [ $ending = disk_failure ] || await grep -q complete out/gaps.txt
}

mkdir logs
head -c 20000 /dev/urandom > logs/0
for number in 1 2 3 4 5; do echo $number > logs/$number; done
mkfifo pipe

trap '[ $? = 0 ] || { echo "with $streams, $ending"; kill -s KILL "$fetcher"; }' EXIT
for streams in output error both; do
  for ending in finished idle disk_failure signal; do
    : > expected
    call expected
    wait $fetcher 2> /dev/null || echo "exit code $?" >> expected

    exec 4<> pipe 3< pipe
    dd if=/dev/zero of=pipe bs=4096 oflag=nonblock 2> /dev/null || true
    exec 4<&-
    call pipe
    tr -d '\0' <&3 > found
    exec 3<&-
    wait $fetcher 2> /dev/null || echo "exit code $?" >> found
    diff expected found || fail "the output differs"
  done
done
trap - EXIT

# Output that can't be written at all ends the run as it does any program.
rm -rf out
"$PROGRAM" fetch out -- "$BIN/station" logs > /dev/full 2> log || echo $? > codes
rm -rf out
{ "$PROGRAM" fetch out -- "$BIN/station" logs --baud 9600 2> log || echo $? >> codes; } | true
[ "$(echo $(cat codes))" = "101 141" ] && grep -q interrupted log || fail "$(cat codes)"
