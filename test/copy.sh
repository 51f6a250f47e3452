#!/bin/sh
# Copies a store as README.md says to. That's refused during a run, and once the run is killed, the
# copy has both a commit that's in its page and one that's only in the log.
set -eu

command -v flock > /dev/null || { echo "there's no flock" > "$SKIP_FILE"; exit 0; }

copy_store() { flock --shared --nonblock db/ cp -R db/. backup; }

mkfifo input
"$PROGRAM" run db < input > output &
server=$!
exec 3> input
cat >&3 <<'END'
ann: fetch 0
ann: claim 0 0
ann: reserve 0 6
ann: put 0 0 merged
ann: commit
ann: return 0
ann: claim 0 1
ann: reserve 0 6
ann: put 0 1 logged
ann: commit
bob: fetch 0
END

tries=0
until grep -q 'bob: fetched' output; do
  tries=$((tries + 1))
  [ "$tries" -le 600 ] || { echo "the server didn't answer"; exit 1; }
  sleep 0.1
done
if copy_store; then echo "the store was copied during a run"; exit 1; fi
kill -9 "$server"
wait "$server" || true

copy_store
"$PROGRAM" run backup < /dev/null > recovery
"$PROGRAM" show backup > records
diff - records <<'END'
page 0 slot 0 v1 "merged"
page 0 slot 1 v1 "logged"
END
