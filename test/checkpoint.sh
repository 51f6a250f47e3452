#!/bin/sh
# One client commits 3,000 bytes on each of 400 pages and returns no copy. That takes the log past
# the size at which the server makes a checkpoint by itself, while only the log has the commits.
set -eu

awk 'BEGIN {
  for (page = 0; page < 400; page++) {
    text = sprintf("%03000d", page)
    print "ann: fetch", page
    print "ann: claim", page, 0
    print "ann: reserve", page, 3000
    print "ann: put", page, 0, text
    print "ann: commit"
    print "page", page, "slot 0 v1 \"" text "\"" > "records"
  }
}' > script

"$PROGRAM" run db script > output
[ "$(grep -c 'ann: committed 1 record' output)" -eq 400 ]
"$PROGRAM" show db | cmp - records
"$PROGRAM" abandoned db > abandoned
[ ! -s abandoned ]
