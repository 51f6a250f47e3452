#!/bin/sh
# Kills the built program, $PROGRAM, for real, and checks what the next run recovers.
set -eu

mkfifo input
"$PROGRAM" run db < input > first &
server=$!
exec 3> input
cat >&3 <<'END'
ann: fetch 0
ann: claim 0 0
ann: reserve 0 4
ann: put 0 0 kept
ann: commit
ann: claim 0 0
ann: put 0 0 lost
ann: send
END

tries=0
until grep -q 'ann: sent' first; do
  tries=$((tries + 1))
  [ "$tries" -le 600 ] || { echo "the server didn't answer"; exit 1; }
  sleep 0.1
done
kill -9 "$server"
wait "$server" || true

echo 'show 0' > script
"$PROGRAM" run db script > second
diff - second <<'END'
server: rebuilt page 0 slot 0 from the log
server: abandoned by ann in transaction 1: page 0 slot 0 v2 "lost"
server: page 0 has 3,308 free bytes
  slot 0 v1 "kept"
END

[ "$("$PROGRAM" show db)" = 'page 0 slot 0 v1 "kept"' ]
[ "$("$PROGRAM" abandoned db)" = 'abandoned by ann in transaction 1: page 0 slot 0 v2 "lost"' ]
