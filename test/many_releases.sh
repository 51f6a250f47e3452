#!/bin/sh
# Ann claims all 6,400 records of 100 pages and releases them one by one, as Bob claims each in turn.
set -eu

awk -v pages="${PAGES:-100}" 'BEGIN {
  for (page = 0; page < pages; page++) {
    print "ann: fetch", page
    print "bob: fetch", page
    for (slot = 0; slot < 64; slot++) print "ann: claim", page, slot
  }

  for (page = 0; page < pages; page++) for (slot = 0; slot < 64; slot++) {
    print "ann: release", page, slot
    print "bob: claim", page, slot
  }
  print "kill server"
}' > script

# Only Bob has anything left to lose.
"$PROGRAM" run db script > output
[ "$(grep 'lost its' output)" = 'bob: lost its claims and grants' ]
