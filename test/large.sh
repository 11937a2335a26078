#!/bin/sh
# Writes a large set and one very long icon, and checks that the pack's listing gives the same pack.
# Then it tries the most corners that an icon may gain, and a very long name.
set -eu
. "$(dirname "$0")/helpers.sh"

awk 'function n() { return sprintf("%.3f", 24 * rand()) }
  function p() { return n() " " n() }
  BEGIN {
    srand(1)
    for (i = 0; i < 5000; i++) {
      print "icon small" i, 24, "M" p()
      for (j = 0; j < 10; j++) print "L" p(), "h1.5", "C" p(), p(), p(), "t1 1"
    }
    print "icon long 24 M0 0"
    for (i = 0; i < 100000; i++) print "Q" p(), p()
    print "icon specks 24"
    for (i = 0; i < 30000; i++) print "M" p(), "h.01v.01z"
    print "icon ledges 24"
    for (i = 0; i < 30000; i++) print "M" n() / 3, "1.0" i % 4, "h9v9z"
  }' > in

"$PROGRAM" write in --out pack > report
test "$(grep -c '^specks: outline [0-9]* collapses to nothing' report)" -ge 29000

# The top edges all land on one line, where a line for each pair would fill the disk.
landed=$(grep -c '^ledges: .* lands on ' report)
test "$landed" -ge 20000
test "$landed" -le 90000

"$PROGRAM" show pack > listing
"$PROGRAM" write listing --out again > report
cmp pack again

# Each line of a chain overlaps the next, and that gives both of them a corner.
chain() {
  awk -v lines="$1" 'BEGIN {
    print "icon chain 24"
    for (i = 0; i < lines; i++) print "M" 40 * i "e-5", 14 * i "e-5l60e-5 21e-5V20z"
  }'
}

chain 50001 > in
"$PROGRAM" write in --out pack > report
test "$("$PROGRAM" show pack | tr -cd L | wc -c)" -eq $((2 * 50001 + 100000))

chain 50002 > in
expect_exit 1 "$PROGRAM" write in --out pack
expect_text err 'chain: keeping its shared edges shut takes over 100,000 corners'

# Lines that all overlap would gain 90 billion corners, which mustn't be made before they're counted.
awk 'BEGIN {
  print "icon fan 24"
  for (i = 0; i < 300000; i++) {
    print "M" 20 * i "e-6", 7 * i "e-6L" 20 * (1000000 - i) "e-6", 7 * (1000000 - i) "e-6V0z"
  }
}' > in
expect_exit 1 "$PROGRAM" write in --out pack
expect_text err 'fan: keeping its shared edges shut takes over 100,000 corners'

# One name of 20 KB among 20,000 doesn't widen their rows.
awk 'BEGIN {
  for (i = 0; i < 20000; i++) { name = name "n"; print "icon box" i, 24, "M2 2h4v4h-4z" }
  print "icon", name, 24
}' > in
"$PROGRAM" write in --out pack > report
test "$(wc -c < report)" -le 1000000
