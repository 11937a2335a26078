# Notes

## Open questions about the spec
- **Mirrored about which line?** Any two points at one height are mirrored about some line, and a
  grid can't keep them all. The program keeps symmetry about every horizontal and vertical grid
  line, which includes the icon's two center lines, and about the icon's two diagonals. Symmetry
  about a horizontal or vertical line between grid lines may be lost. That's reported if every point
  of an outline, or of the icon, had a mirror image. It isn't for a pair of eyes in a lopsided face,
  or an outline with a spare point on one side. Symmetry about any other slanted line may be lost
  with no report. Keeping more would mean moving some points by over half a cell.
- **Must an edge stay shared if only one side has the point?** Edges are shared through their
  points. A point partway along another outline's slanted edge or curve snaps by itself, and may
  leave it by a fraction of a cell. That's reported where two straight edges ran together, and not
  otherwise. To keep such an edge shut, the program would have to add the point to the other
  outline.
- **Which details count as collapsed?** Those listed under "Other rules". A gap that closes only at
  a tip, or where edges come to cross, or between curves whose snapped points differ, isn't found.
  So "Nothing collapsed." doesn't rule it out. Finding those would mean comparing drawn shapes, with
  a limit on what's too thin.
- **Are outlines filled or stroked?** They're taken as closed and filled, by the nonzero rule. So an
  outline "collapses to nothing" when it encloses no area on the grid.
- **Do outlines that cancel each other count as collapsed?** Any two do, such as a thin ring's rim
  and hole, and so does a consecutive run. The line is about the last of them, even if that shape is
  still drawn, as when a thin ring and the gap inside it vanish around a disc. Three or more that
  aren't consecutive show only as lost details. Finding every such group would be a search of
  subsets.
- **Should a collapse stop the run?** It doesn't. The outline is written as it snapped, it's
  reported, and the exit code is 0.
- **What are the two formats?** The spec gives neither. The designers' input is SVG path data
  (README.md), and the byte format is in FORMAT.md.

## Rules that must always hold
1. The application draws exactly the snapped points, from the new encoding as from the old.
2. No icon takes more bytes than the old writer gave it.
3. Points that coincided still coincide, so an edge that two outlines draw through the same points
   never opens.
4. Two points of an icon stay mirrored if their mirror is a horizontal or vertical grid line, or one
   of the two diagonals from corner to corner of the icon.
5. No point moves by more than half a cell, across or down.
6. An outline that collapses to nothing is always reported.

## Other rules
- An icon's name is unique in its file, and capitals count. An icon may have no outlines.
- A path may have one comma after any number, and a comment between any two of its parts.
- A line of the source, and so a comment, ends at LF, CR LF or CR.
- A subpath that's only a move is an outline too, so it's written, and reported as collapsed.
- A number with more than 9 decimal places is refused and not rounded, since rounding could part
  points that coincide.
- A point halfway between grid lines goes to the even one. So 1.5 and 2.5 both go to 2.
- An outline that had no area in the design is reported as collapsed too.
- Outlines fill nothing if every stretch of edge is traveled as often one way as the other. That's
  found by 64-bit hashes, so a clash could report a false collapse, but never hide a real one.
- The details that are reported are: different points that land together (apart from control
  points), a curve or a corner between two lines that goes flat, an outline whose net area changes
  sign ("turns inside out"), edges that land on each other or part, and lost symmetry of an outline
  or a whole icon. They're left out for an outline that's reported as collapsed.
- Edges are on each other if they're straight and have a stretch in common, or are curves with the
  same points. Where three or more meet or part, not every pair has a line.
- "Nothing collapsed." is printed only if no detail was lost either.
- The report numbers outlines from 1, gives points in the design's units, and rounds savings down.
- `--out` replaces an existing file, but is refused if it's the source.
