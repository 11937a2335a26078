# iconpath
Writes vector icons in an application's private byte format ([FORMAT.md](FORMAT.md)), in place of
the older C writer. It snaps each point to a grid, and picks the mix of absolute, relative, repeated
and mirrored instructions that takes the fewest bytes. It reports what the grid lost, and compares
its bytes with the old writer's through the old C decoder.

## Running it
Build it with `stet build`, which needs a C compiler. Keep tmp/main.foreign beside the program.

    $ tmp/main write examples/icons.txt --out tmp/icons.pack
    icon        old bytes  new bytes  saved
    heart              57         29    49%
    stairs             60         21    65%
    ring              106         35    66%
    tag                49         30    38%
    whole file        279        122    56%

    tag: outline 2 collapses to nothing: it's a straight line
    tag: outline 1: (3, 3.03) merges with (3, 3)

`--grid 96` sets the number of cells across each icon. It's even, from 2 to 32766, and 240 by
default. `tmp/main show tmp/icons.pack` prints the snapped points that the old decoder reads.

The source lists square icons, each as `icon NAME WIDTH` and then SVG path data without arcs. `#`
starts a comment. Numbers are read exactly, with up to 9 decimal places and from -100000 to 100000.

    icon stairs 24
    M2 22 v-4 h4 v-4 h4 V22 Z

The exit code is 0 if the pack was written, even if something collapsed. It's 1 for a mistake in the
input, 2 for a wrong command line or a file that can't be read, 3 if the report or the pack couldn't
be written, and 4 if the comparison failed. A run that fails never leaves part of a pack.

## How far it's checked
**Proved**
- Snapping keeps every point, and moves none by more than half a cell across or down. It refuses
  only a point that's outside the format's range.
- Points of an icon that coincided still coincide.
- Points that were mirrored about a grid line, such as the icon's center line, still are.
- An icon's instructions never take more bytes than FORMAT.md gives the old writer's.
- An outline that snaps to a point or a straight line, or that's measured as filling nothing, is
  always among its icon's findings. The measuring, and wording the findings, are only tested.
- A pack is saved only after it has passed the comparison below, and its report has been printed.

**Checked on every run:** the C decoder gives exactly the snapped points for both encodings, and the
new one is no larger than the C writer's, for each icon and for the whole file.

**Only tested:** reading the source, that the comparison passes, that no spelling is shorter
(against a plain model), finding outlines that cancel each other and lost details, `show`, and all
of the C code. The decoder is also run on damaged packs under the C compiler's sanitizers.

## Where things are
legacy/ is the old C library, which src/legacy.c calls in a sandbox. In src/, an icon goes through
source, snap, encoder, comparison, findings and report, in that order.
