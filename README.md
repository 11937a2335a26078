# iconpath
iconpath turns designers' vector icons into a pack, which is the private byte format that their
application draws from ([FORMAT.md](FORMAT.md)). It replaces an older writer in C. It snaps each
point to a grid, and picks the mix of absolute, relative, repeated and mirrored instructions that
takes the fewest bytes. Then it checks its bytes with the old C decoder, and reports how much it
saved and what the grid lost.

## Running it
Build the program, which needs a C compiler, and write the sample icons to a pack:

    $ stet build
    $ tmp/main write examples/icons.txt --out tmp/icons.pack
    icon        old bytes  new bytes  saved
    heart              57         29    49%
    stairs             60         21    65%
    ring              106         35    66%
    tag                49         30    38%
    whole file        279        122    56%

    tag: outline 2 collapses to nothing: it's a straight line
    tag: outline 1: (3, 3.03) merges with (3, 3)

The table compares the old writer's sizes with the new ones. Each line below it is a finding, which
is something that the pack has lost. Here a slot in the tag was too thin for the grid. If there are
no findings, the report ends with "Nothing collapsed."

- `write` takes one or more sources, and packs their icons in that order.
- `--out` names the pack. It can't be one of the sources, and it replaces a file only if that's
  empty or begins as a pack, so a forgotten name destroys no design.
- `--grid 96` sets the number of cells across each icon, which is 240 by default.
- `tmp/main show tmp/icons.pack` prints the snapped points that the old decoder reads from a pack.

If you move the program, keep tmp/main.foreign beside it.

| Exit code | Meaning |
|-|-|
| 0 | The pack was written, even if something collapsed. |
| 1 | The input has a mistake. |
| 2 | The command line is wrong, `--out` is refused, or a file can't be read. |
| 3 | The report or the pack couldn't be written. |
| 4 | The comparison with the old writer failed. |

Every source with a mistake gets one line on standard error, with its file and the reason. A run
that fails never leaves part of a pack.

## What it reads
A text source lists square icons, each as `icon NAME WIDTH` and then SVG path data. A `#` starts a
comment.

    icon stairs 24
    M2 22 v-4 h4 v-4 h4 V22 Z

A source ending in `.svg` is one icon, named after its file. The icon is the smallest square around
its `viewBox`, or else its `width` and `height`, with the same center. Its outlines are those of its
filled `path` elements, and what the designer made invisible is left out.

The program may change a drawing in three ways before it snaps the points. [NOTES.md](NOTES.md) has
the exact rules for these, and for reading.
- An arc becomes one to four cubic curves.
- A pack fills all of an icon's outlines together, where SVG fills each path by itself. So a path
  that winds against the first one is reversed, to keep it from cutting a hole in the others.
- Where slanted lines share only part of their length, and snapping would open a crack between them,
  each gains a corner at the others' ends. So beside `M2 2L7 3.75V12H2z`, the outline
  `M2 2L22 9V2z` is written as `M20 20 L70 38 L220 90 L220 20 Z`.

## Limits
**These are refused.**
- The grid must be even, from 2 to 32766. On it, every point must be from -32768 to 32767 cells.
- A number must be from -100000 to 100000, with at most 9 decimal places. It's never rounded, since
  that could part points that coincide.
- No two icons may have the same name, even in different sources.
- An icon may gain at most 100,000 corners.
- An SVG file may draw only filled paths. So convert other shapes, strokes, markers, transforms,
  clips, masks, filters, animations and stylesheets to plain paths first.

**These are written differently from how SVG draws them, with a line in the report.**
- A path with an opacity between 0 and 1 comes out solid.
- A path with even-odd fill is filled by the nonzero rule.
- A path is reversed only as a whole. If it has parts that wind opposite ways, one of those may
  cancel another path where the two overlap, and leave a hole.

**These are written differently with no line.**
- Colors are ignored, except for `transparent`. So white and see-through colors, such as `#fff` and
  `rgba(0,0,0,0)`, come out solid. So do `currentColor` with `color="transparent"`, and
  `url(#gone) none` where nothing has that id.
- Opacity from `var()` or `calc()` is lost.
- `preserveAspectRatio` is ignored, and what the frame crops is still written.
- A `visibility`, a `fill-rule` or an opacity is ignored if it has a CSS escape, or a comment
  outside `style`. So a path that's set visible that way in a hidden group is left out.

**The report can also miss these losses,** so "Nothing collapsed." doesn't rule them out.
- A hole between overlapping paths may be missed if it has no room for an upright square a hundredth
  of the icon's width.
- A gap can close at just a tip, where edges come to cross, or between curves whose snapped points
  differ.
- A crack can open where an edge ran along only part of a bent curve, or where a tip only touched an
  edge. A shared curve that's a quadratic on one side and a cubic on the other can crack too.
- Three or more outlines that cancel each other aren't reported as collapsed unless they're
  consecutive. At most, their lost details are.
- Symmetry can be lost in only part of an outline or an icon, such as two eyes in a lopsided face,
  or about a slanted line other than the icon's diagonals. One extra point on an edge can hide lost
  symmetry too.

## What is proved and what is only tested
**These are proved of the pack that `write` saves.** They start at the icons as they were read, and
end at what the C decoder reads from the saved bytes. The decoder and the reading are only tested.
Reading includes finding an SVG file's frame, leaving out its invisible parts, reversing paths and
making curves of arcs.
- The pack has every icon, outline, segment and point that was read, in order, on the grid that was
  asked for. It has nothing else but added corners.
- A line gains a corner only where another ends strictly inside it. The two must be in one group of
  lines that overlap, whose ends don't all snap onto a straight line. Its corners come once each, in
  order. That no corner is missed, and so that no crack opens, is only tested.
- No point has moved by more than half a cell, across or down.
- Two points of an icon that coincided still coincide. That goes for added corners too.
- Two points of an icon stay mirrored if their mirror is a horizontal or vertical grid line, such as
  a center line, or one of the icon's two diagonals. No other mirror is promised, and an added
  corner may still bend just one side of a symmetric shape.
- The pack is saved to `--out`, and only if that was found to be none of the sources. By then the
  comparison below has passed, and the report has been printed. The exit code is 0 just when saving
  succeeds.
- A file that's there is replaced only if it was found, after the report, to be empty or to begin
  with a pack's four bytes. A change to it between that look and the save isn't noticed. That such a
  refusal otherwise comes before the report is only tested.

**These are proved of the report.** What an outline fills is measured by a hash, which is only
tested.
- An outline counts as collapsed just when one of these is so on the grid:
  - It's a point or a straight line, or it fills nothing.
  - It's the last of several consecutive outlines that together fill nothing.
  - It cancels an earlier outline that isn't already paired with another, as when a ring's hole
    grows to its rim.
- Each collapsed outline has a line that says so, with its icon's name and its number.
- Every other finding has a line under its icon's name. Noticing those losses is only tested: lost
  opacity, even-odd fill, holes, and the details that NOTES.md lists.
- The report ends with "Nothing collapsed." just when there's no finding at all.

The rest of each line's wording, the order of the lines, and that the report has no false or extra
line are only tested.

**These are proved too.**
- Snapping refuses a source only for a point that's outside the format's range.
- An icon's instructions never take more bytes than FORMAT.md gives the old writer's.

**This is checked on every run.** The C decoder gives exactly the snapped points for both encodings,
and the new one is no larger than the C writer's, for each icon and for the whole file. It isn't
proved that the encoder's bytes pass this comparison. If they didn't, nothing would be saved.

**The rest is only tested.** That includes `show`, the table of sizes, all of the C code, and these:
- A valid source is accepted and passes the comparison, and no spelling of it is shorter.
- Arcs with the same course get the same points, and mirrored arcs get mirrored ones.
- No shape of an SVG file is silently left out, and its invisible parts make no difference.
- Bad XML is refused, and invalid values are ignored.
- Names are unique, corners are limited, and each source with a mistake has its line.

The whole command, arcs, SVG's groups and invisible parts, holes, the corners and the encoder are
each compared with a plain model on generated input. The decoder is also run on damaged packs under
the C compiler's sanitizers. `stet prove` runs the proofs, and `stet test --scripts` runs the tests.

## Where things are
- legacy/ is the old C library, which src/legacy.c calls in a sandbox.
- In src/, an icon goes through source, corners, snap, encoder, comparison, findings and report, in
  that order. source.stet reads with path_data and arcs, and for an SVG file with xml, svg,
  element_kinds, style, css_values, unhiding, winding and holes.
- promises.stet states the rules about points, and corner_rules.stet those about added corners. The
  claims at the top of main.stet apply them to the saved file.
- A module's tests are beside it. main.tests and main_*.tests run the whole command, and the scripts
  in test/ run the built program.
