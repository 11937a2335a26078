#!/bin/sh
# Tests the output and exit codes of the built program, $PROGRAM. It runs in an empty folder.
set -eu
. "$(dirname "$0")/helpers.sh"

printf 'icon a 24\nM0 0h3v2h3v2h3v2H0z\n' > in
printf 'ICP1\030\001\001a\010\000\000\110\006\120\004\203\001\110\021\000' > expected
expect_exit 0 "$PROGRAM" write in --out pack --grid 24
cmp expected pack
expect_text out 'whole file'

expect_exit 0 "$PROGRAM" show pack
expect_text out 'M0 0 L3 0 L3 2 L6 2 L6 4 L9 4 L9 6 L0 6 Z'

expect_exit 2 "$PROGRAM" write missing --out pack
expect_text err 'no such file or folder'

expect_exit 3 "$PROGRAM" write in --out missing/pack
expect_text err 'no such file or folder'

# The source is safe under any of its names.
cp in original
ln -s in soft
ln in hard
for name in ./in soft hard; do
  expect_exit 2 "$PROGRAM" write in --out "$name"
  expect_text err 'would overwrite the source'
done
cmp original in

# So is any other design, behind a link too.
ln -s original link
expect_exit 2 "$PROGRAM" write in --out link
expect_text err "link: --out would overwrite a file that isn't a pack"
cmp original in

# And so is one that's saved while a long report waits for its reader.
awk 'BEGIN { for (i = 0; i < 50000; i++) print "icon blank" i, 24 }' > many
"$PROGRAM" write many --out late 2> err | { read -r heading; cp in late; cat > out; }
expect_text err "late: --out would overwrite a file that isn't a pack"
cmp late in

# Folders, pipes and devices aren't read.
mkdir folder
mkfifo pipe
expect_exit 3 "$PROGRAM" write in --out folder
expect_exit 3 "$PROGRAM" write in --out pipe
expect_exit 0 "$PROGRAM" write in --out /dev/null
expect_exit 0 "$PROGRAM" write in --out /dev/zero

expect_exit 0 "$PROGRAM" --help
expect_text out usage
