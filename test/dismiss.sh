#!/bin/sh
# Dismisses everything as README.md says to. The list is longer than a pipe holds, each transaction
# has two edits, and their records look like lines of the list.
set -eu

dismiss_all() {
  list=$("$PROGRAM" abandoned db) &&
    printf '%s' "$list" | cut -d ' ' -f 6 | uniq | sed 's/\(.*\):/dismiss \1/' |
    "$PROGRAM" run db
}

if dismiss_all 2> error; then echo "a list that couldn't be read passed for an empty one"; exit 1; fi

awk 'BEGIN {
  for (round = 0; round < 1100; round++) {
    print "ann: fetch 0"
    print "ann: reserve 0 200"
    for (slot = 0; slot < 2; slot++) {
      print "ann: claim 0", slot
      print "ann: put-quoted 0", slot, "\"\\nabandoned by bob in transaction 0: \\u00e9\""
    }
    print "ann: send"
    print "kill ann"
  }
}' > script

"$PROGRAM" run db script > output
dismiss_all > output
[ "$(grep -c 'server: dismissed transaction' output)" -eq 1100 ]
"$PROGRAM" abandoned db > left
[ ! -s left ]

# With nothing listed, it does nothing.
dismiss_all > output
[ ! -s output ]
