#!/bin/sh
# One client holds a claim on each of 30,000 pages while another is killed 5,000 times. A kill
# takes time only for the killed client's pages and those that await a copy, so this needs about a
# second of processor time.
set -eu

awk 'BEGIN {
  for (page = 0; page < 30000; page++) {
    print "ann: fetch", page
    print "ann: claim", page, 0
  }

  for (kill = 0; kill < 5000; kill++) {
    print "bob: fetch 0"
    print "kill bob"
  }
}' > script

(ulimit -t 15; "$PROGRAM" run db script > output)
[ "$(grep -c 'bob: killed' output)" -eq 5000 ]
