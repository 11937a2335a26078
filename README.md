# iconpath
Writes vector icons in an application's private byte format ([FORMAT.md](FORMAT.md)), in place of
the older C writer. It snaps each point to a grid, and picks the mix of absolute, relative, repeated
and mirrored instructions that takes the fewest bytes. It reports what the grid lost, and compares
its bytes with the old writer's through the old C decoder.

## Running it
Build it with `stet build`, which needs a C compiler. Keep tmp/main.foreign beside the program.

    $ tmp/main write examples/icons.txt --out tmp/icons.pack
    icon        old bytes  new bytes  saved
    heart              57         29    49%
    stairs             60         21    65%
    ring              106         35    66%
    tag                49         30    38%
    whole file        279        122    56%

    tag: outline 2 collapses to nothing: it's a straight line
    tag: outline 1: (3, 3.03) merges with (3, 3)

`write` takes one or more sources, as in `tmp/main write art/*.svg more.txt --out tmp/icons.pack`,
and packs their icons in that order. Names are unique across them, and `--out` can't be one of them.
It replaces a file only if that's empty or begins as a pack, so a forgotten name destroys no design.

A name of more than 60 characters is printed whole, and pushes only its own row's numbers right.

`--grid 96` sets the number of cells across each icon. It's even, from 2 to 32766, and 240 by
default. `tmp/main show tmp/icons.pack` prints the snapped points that the old decoder reads.

A text source lists square icons, each as `icon NAME WIDTH` and then SVG path data. `#` starts a
comment. Numbers are read exactly, with up to 9 decimal places and from -100000 to 100000.

    icon stairs 24
    M2 22 v-4 h4 v-4 h4 V22 Z

A source ending in `.svg` is one icon, named after its file. The icon is the smallest square around
its `viewBox`, or else its `width` and `height`, and its outlines are those of its filled `path`
elements. Colors are ignored, and the report says if opacity or even-odd fill is lost. Other shapes,
strokes, markers, transforms, clips, masks, filters, animations and stylesheets are refused, so
convert them to plain paths first. NOTES.md has the exact rules.

What the designer made invisible is left out, as if it had been deleted:
- a shape or a group with `display` `none`, with `visibility` `hidden` or `collapse`, or with
  `opacity` 0
- a `path` or `rect` whose `fill` is `none` or `transparent`, or whose `fill-opacity` is 0

An invalid `fill` or `display`, such as `fill="null"`, counts as not written, and so undoes neither.

Other colors are ignored even with an alpha of zero, so a path filled with `#00000000` or
`rgba(0,0,0,0)` comes out solid. And what SVG still draws isn't left out: a path that's set
`visible` inside a hidden group is written, and an unfilled shape with a stroke is refused. So is an
invisible part with a filter, unless `display` `none` or `opacity` 0 hides it.

A pack fills all of an icon's outlines together, where SVG fills each path by itself. So a path that
winds against the first one is reversed, to keep it from cutting a hole in the others. But a path
is reversed only as a whole, so if it has parts that wind opposite ways, one of those may still
cancel another path where the two overlap. The report then says `overlapping paths leave a hole`.
It finds any hole with room for an upright square a hundredth of the icon's width, and may miss a
smaller one.

In both kinds of source, an arc becomes one to four cubic curves, whose new points are rounded to 9
decimal places. From there on, arcs and SVG files are treated as if they had been drawn that way.

"Nothing collapsed." means that none of the reported kinds of loss (NOTES.md) was found. It doesn't
rule out:
- a hole between overlapping paths that's below the size above
- a gap that closes only at a tip, where edges come to cross, or between curves whose snapped points
  differ
- a crack where an edge ran along only part of a bent curve, or where a tip only touched an edge
- three or more outlines that cancel each other, but aren't consecutive
- lost symmetry in only part of an outline or an icon, such as two eyes in a lopsided face, or about
  a slanted line other than the icon's diagonals

Where slanted lines share only part of their length, and snapping would open a crack between them,
each gains a corner at the others' ends. So beside `M2 2L7 3.75V12H2z`, the outline `M2 2L22 9V2z`
is written as `M20 20 L70 38 L220 90 L220 20 Z`. Curves take no part. NOTES.md has the exact rule.
An icon that would gain more than 100,000 corners is refused, as a mistake in the input.

The exit code is 0 if the pack was written, even if something collapsed. It's 1 for a mistake in the
input, 2 for a wrong command line or a file that can't be read, 3 if the report or the pack couldn't
be written, and 4 if the comparison failed. Every source with a mistake gets a line on standard
error, with its file and the reason. A run that fails never leaves part of a pack.

## How far it's checked
**Proved, of the pack that `write` saves.** These start at the icons as they were read, and end at
what the C decoder reads from the saved bytes. The decoder and the reading are only tested. Reading
includes finding an SVG file's frame, leaving out its invisible parts, reversing paths and making
curves of arcs.
- The pack has every icon, outline, segment and point that was read, in order, on the grid that was
  asked for. It has nothing else but added corners.
- A line gains a corner only where another ends strictly inside it. The two must be in one group of
  lines that overlap, whose ends don't all snap onto a straight line. Its corners come once each, in
  order. That no corner is missed, and so that no crack opens, is only tested.
- No point has moved by more than half a cell, across or down.
- Two points of an icon that coincided still coincide. That goes for added corners too.
- Two points of an icon stay mirrored if their mirror is a horizontal or vertical grid line, such as
  a center line, or one of the icon's two diagonals. No other mirror is promised, and an added
  corner may still bend just one side of a symmetric shape.
- The pack is saved to `--out`, and only if that was found to be none of the sources. By then the
  comparison below has passed, and the report has been printed. The exit code is 0 just when saving
  succeeds.
- A file that's there is replaced only if it was found, after the report, to be empty or to begin
  with a pack's four bytes. A change to it between that look and the save isn't noticed. That such a
  refusal otherwise comes before the report is only tested.

**Proved, of the report.** What an outline fills is measured by a hash, which is only tested.
- An outline counts as collapsed just when one of these is so on the grid:
  - It's a point or a straight line, or it fills nothing.
  - It's the last of several consecutive outlines that together fill nothing.
  - It cancels an earlier outline that isn't already paired with another, as when a ring's hole
    grows to its rim.
- Each collapsed outline has a line that says so, with its icon's name and its number.
- Every other finding has a line under its icon's name. Noticing those losses is only tested: lost
  opacity, even-odd fill, holes, and the details that NOTES.md lists.
- The report ends with "Nothing collapsed." just when there's no finding at all.

The rest of each line's wording, the order of the lines, and that the report has no false or extra
line are only tested.

**Also proved**
- Snapping refuses a source only for a point that's outside the format's range.
- An icon's instructions never take more bytes than FORMAT.md gives the old writer's.

**Checked on every run:** the C decoder gives exactly the snapped points for both encodings, and the
new one is no larger than the C writer's, for each icon and for the whole file. It isn't proved that
the encoder's bytes pass this comparison. If they didn't, nothing would be saved.

**Only tested,** besides what's named above: that a valid source is accepted and passes the
comparison, that arcs with the same course get the same points and mirrored arcs get mirrored ones,
that no shape of an SVG file is silently left out, that its invisible parts make no difference, that
bad XML is refused and invalid values are ignored, that names are unique, that each source with a
mistake has its line, the limit on corners, that no spelling is shorter, the table of sizes, `show`,
and all of the C code. The whole command, arcs, SVG's groups and invisible parts, holes, the corners
and the encoder are each compared with a plain model on generated input. The decoder is also run on
damaged packs under the C compiler's sanitizers.

## Where things are
legacy/ is the old C library, which src/legacy.c calls in a sandbox. In src/, an icon goes through
source, corners, snap, encoder, comparison, findings and report, in that order. source.stet reads
with path_data and arcs, and for an SVG file with xml, svg, style, css_values, unhiding, winding and
holes. promises.stet states the rules about points, and corner_rules.stet those about added corners.
The claims at the top of main.stet apply them to the saved file.
