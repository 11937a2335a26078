#!/bin/sh
# Writes thousands of SVG files at once, and then single files that are very long, deep or wide.
set -eu
. "$(dirname "$0")/helpers.sh"

start='<svg xmlns="http://www.w3.org/2000/svg" viewBox="0 0 24 24"'

mkdir art
awk -v start="$start" 'BEGIN {
  for (i = 0; i < 5000; i++) {
    file = "art/disc" i ".svg"
    print start "><path d=\"M2 12a10 10 0 1020 0a1 1 0 10-20 0zm0 0\"/></svg>" > file
    close(file)
  }
}'
"$PROGRAM" write art/*.svg --out pack > report
test "$(grep -c '^disc' report)" -eq 5000
test "$(tail -n 1 report)" = 'Nothing collapsed.'

# Given twice, each file's name is taken the second time.
expect_exit 1 "$PROGRAM" write art/*.svg art/*.svg --out other
test "$(wc -l < err)" -eq 5000
test ! -e other

# Tilted ellipses are the slowest arcs. Each of these is half of one, and so two curves.
awk -v start="$start" 'BEGIN {
  srand(1)
  print start ">"
  for (i = 0; i < 50000; i++) {
    printf "<path style=\"fill:red;opacity:.5\" d=\"M%.3f %.3fa.2 .1 %.3f 0%d3 1z\"/>\n",
      20 * rand(), 20 * rand(), 360 * rand(), i % 2
  }
  print "</svg>"
}' > long.svg
"$PROGRAM" write long.svg --out pack > report
test "$(grep -c 'opacity is lost' report)" -eq 1
test "$("$PROGRAM" show pack | tr -cd C | wc -c)" -eq 100000

# Every row of the search for holes crosses all of these curves, and only the last row meets a hole.
awk -v start="$start" 'BEGIN {
  srand(1)
  print start ">"
  for (i = 0; i < 20000; i++) printf "<path d=\"M%.3f 0c3 8 3 16 .1 24z\"/>\n", 18 * rand()
  print "<path d=\"M22 0h2v24h-2z\"/><path d=\"M0 0h9v9zM23 23.7v.3h.3v-.3z\"/></svg>"
}' > tall.svg
"$PROGRAM" write tall.svg --out pack > report
test "$(grep -c '^tall: overlapping paths leave a hole$' report)" -eq 1

awk -v start="$start" 'BEGIN {
  print start
  for (i = 0; i < 100000; i++) print " data-" i "=\"\""
  print ">"
  for (i = 0; i < 300000; i++) print "<g>"
  print "<path d=\"M2 2h4v4z\"/>"
  for (i = 0; i < 300000; i++) print "</g>"
  print "</svg>"
}' > deep.svg
"$PROGRAM" write deep.svg --out pack > report
test "$("$PROGRAM" show pack | tail -n 1)" = 'M20 20 L60 20 L60 60 Z'

# A deep hidden layer, with a long chain of uses that all turn out to draw nothing.
awk -v start="$start" 'BEGIN {
  print start "><g visibility=\"hidden\" transform=\"scale(2)\">"
  for (i = 0; i < 200000; i++) print "<g><use id=\"u" i "\" href=\"#u" (i + 1) "\"/><circle/>"
  print "<g id=\"u200000\"/>"
  for (i = 0; i < 200000; i++) print "</g>"
  print "</g><path d=\"M2 2h4v4z\"/></svg>"
}' > hidden.svg
"$PROGRAM" write hidden.svg --out pack > report
test "$("$PROGRAM" show pack | tail -n +2)" = 'M20 20 L60 20 L60 60 Z'

# With something visible at the chain's far end, its first use is refused.
sed 's|<g id="u200000"/>|<defs><path id="u200000" visibility="visible"/></defs>|
  s| transform="scale(2)"||' hidden.svg > shown.svg
expect_exit 1 "$PROGRAM" write shown.svg --out other
expect_text err 'shown.svg:2:4: a `use` element'
