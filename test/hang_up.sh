#!/bin/sh
# However a call ends, the dialing program gets time to release its modem.
set -eu

cat > modem <<'END'
trap : HUP
touch lock
"$BIN/station" logs "$@"
sleep 0.2 || sleep 0.2  # SIGHUP may end the first.
rm lock
END

# A user's script around it, which SIGHUP ends at once.
echo 'sh modem "$@"; exit' > wrapper

mkdir logs
head -c 100000 /dev/urandom > logs/quake

result=0
for dialer in modem wrapper; do
  for ending in finished disk_failure signal; do
    rm -rf out lock
    code=0
    case $ending in
      finished)
        expected=0
        "$PROGRAM" fetch out -- sh $dialer > log 2>&1 || code=$? ;;
      disk_failure)
        expected=3
        mkdir out && touch out/files
        "$PROGRAM" fetch out -- sh $dialer > log 2>&1 || code=$? ;;
      signal)
        expected=143
        : > log
        "$PROGRAM" fetch out -v -- sh $dialer --baud 9600 >> log 2>&1 &
        for _ in $(seq 300); do grep -q '^read' log && break; sleep 0.1; done
        kill $!
        wait $! 2> /dev/null || code=$? ;;
    esac

    [ $code = $expected ] || { echo "$dialer, $ending: exit code $code"; cat log; result=1; }
    [ ! -e lock ] || { echo "$dialer, $ending: the modem wasn't released"; result=1; }
  done
done
exit $result
