#!/bin/sh
# Writes a large set and one very long icon, and checks that the pack's listing gives the same pack.
set -eu

awk 'function n() { return sprintf("%.3f", 24 * rand()) }
  function p() { return n() " " n() }
  BEGIN {
    srand(1)
    for (i = 0; i < 5000; i++) {
      print "icon small" i, 24, "M" p()
      for (j = 0; j < 10; j++) print "L" p(), "h1.5", "C" p(), p(), p(), "t1 1"
    }
    print "icon long 24 M0 0"
    for (i = 0; i < 100000; i++) print "Q" p(), p()
    print "icon specks 24"
    for (i = 0; i < 30000; i++) print "M" p(), "h.01v.01z"
    print "icon ledges 24"
    for (i = 0; i < 30000; i++) print "M" n() / 3, "1.0" i % 4, "h9v9z"
  }' > in

"$PROGRAM" write in --out pack > report
test "$(grep -c '^specks: outline [0-9]* collapses to nothing' report)" -ge 29000

# The top edges all land on one line, where a line for each pair would fill the disk.
landed=$(grep -c '^ledges: .* lands on ' report)
test "$landed" -ge 20000
test "$landed" -le 90000

"$PROGRAM" show pack > listing
"$PROGRAM" write listing --out again > report
cmp pack again
