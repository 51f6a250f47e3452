#!/bin/sh
# Eight clients fill every byte of 100 pages, and rewrite them until the log has had checkpoints.
# Half of their copies come back, and then a transaction over all 6,400 records is abandoned.
# The next run redoes it.
set -eu

awk -v pages="${PAGES:-100}" '
function text(slot, round) { return sprintf("%0" (slot < 48 ? 52 : 51) "d", slot * 10 + round) }

BEGIN {
  for (round = 1; round <= 3; round++) for (page = 0; page < pages; page++) {
    for (client = 0; client < 8; client++) {
      print "c" client ": fetch", page
      if (round == 1) print "c" client ": reserve", page, 414
      for (slot = client; slot < 64; slot += 8) {
        print "c" client ": claim", page, slot
        print "c" client ": put", page, slot, text(slot, round)
      }
      print "c" client ": rearrange", page, 56 + client
    }
    for (client = 0; client < 8; client++) print "c" client ": commit"
    for (client = 7; client >= 0; client -= 2) print "c" client ": return", page
  }

  for (page = 0; page < pages; page++) for (slot = 0; slot < 64; slot++) {
    print "c0: claim", page, slot
    print "c0: delete", page, slot
    print "page", page, "slot", slot, "v3 \"" text(slot, 3) "\"" > "records"
    print "abandoned by c0 in transaction 1: page", page, "slot", slot, "v4 deleted" > "abandoned"
  }
  print "c0: send"
  print "kill server"
}' > script

"$PROGRAM" run db script > output
"$PROGRAM" show db | cmp - records
"$PROGRAM" abandoned db | cmp - abandoned

printf 'ann: redo 1\nann: commit\n' | "$PROGRAM" run db > output
grep -qx 'server: transaction 1 is redone' output
"$PROGRAM" show db > left
"$PROGRAM" abandoned db >> left
[ ! -s left ]
[ "$(wc -c < db/log)" -lt 1000 ]
