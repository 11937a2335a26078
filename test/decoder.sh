#!/bin/sh
# Runs the C decoder on damaged packs, under the address and undefined-behavior sanitizers.
set -eu
project=$(dirname "$0")/..
sanitize='-fsanitize=address,undefined -fno-sanitize-recover=all'

if ! echo 'int main(void) {}' | ${CC:-cc} $sanitize -xc - -o probe; then
  echo "the C compiler has no sanitizers" > "$SKIP_FILE"
  exit 0
fi

${CC:-cc} -O1 -Wall -Werror $sanitize -I"$project/legacy" \
  "$project/test/damage.c" "$project/legacy/decoder.c" -o damage

# The staircase has more steps than the decoder remembers.
cp "$project/examples/icons.txt" in
awk 'BEGIN { print "icon long 24 M0 0"; for (i = 0; i < 200; i++) print "h.1v.1" }' >> in
"$PROGRAM" write in --out pack > report
ASAN_OPTIONS=detect_leaks=0 ./damage < pack
