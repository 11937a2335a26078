# Notes

## Open questions about the spec
- **Should a straight curve follow a line that gains a corner?** Curves take no part, so it doesn't.
  If a line and a straight curve have the same two ends, and a third line bends the first, a crack
  opens between those two. It's reported as an edge that parts. Keeping it shut would mean writing
  the curve as lines.

## Rules that must always hold
1. The application draws exactly the snapped points, from the new encoding as from the old.
2. No icon takes more bytes than the old writer gave it.
3. Points that coincided still coincide, so an edge that two outlines both draw as a line, or both
   as a curve, through the same points never opens.
4. Two points of an icon stay mirrored if their mirror is a horizontal or vertical grid line, or one
   of the two diagonals from corner to corner of the icon.
5. No point moves by more than half a cell, across or down.
6. An outline that collapses to nothing is always reported.
7. Two lines that shared a stretch in the design are drawn through the very same places along it, so
   no crack opens between them.
8. Every point that the designer drew is written, in order, at its nearest grid lines. No point is
   added but the corners below.
9. An icon that gains no corner is written with the same bytes as if corners were never added.

## Added corners
- Only an icon's lines take part: closing lines too, in one outline or several. Curves don't, even
  straight ones.
- Two lines share a stretch if, as designed, they have a part of some length in common. Lines linked
  by shared stretches, directly or through others, form a group.
- If all the ends of a group's lines snap onto one straight line, the group stays as it is.
- Otherwise each of its lines gains a corner at each of the group's ends that's strictly inside it,
  as designed: once each, in the order that it passes them. A closing line's come last in its
  outline. They snap like any point, even if that bends just one side of a symmetric shape.
- Both encodings have these corners, and both sizes count them.
- The report treats them as if the designer had drawn them, and doesn't announce them. But lost
  symmetry is judged on the designer's own points.

## Other rules
- The designers' input is SVG path data (README.md), and the byte format is FORMAT.md's.
- Outlines are closed, and filled by the nonzero rule. So an outline "collapses to nothing" when it
  encloses no area on the grid. It's written as it snapped, it's reported, and the exit code is 0.
- An icon's name is unique in its file, and capitals count. An icon may have no outlines.
- A path may have one comma after any number, and a comment between any two of its parts.
- A line of the source, and so a comment, ends at LF, CR LF or CR.
- A subpath that's only a move is an outline too, so it's written, and reported as collapsed.
- A number with more than 9 decimal places is refused and not rounded, since rounding could part
  points that coincide.
- A point halfway between grid lines goes to the even one. So 1.5 and 2.5 both go to 2.
- An outline that has no area on the grid is reported as collapsed, even if it never had any.
- Outlines fill nothing if every stretch of edge is traveled as often one way as the other. That's
  found by 64-bit hashes, so a clash could report a false collapse, but never hide a real one.
- Any two outlines that cancel each other count as collapsed, such as a thin ring's rim and hole,
  and so does a consecutive run. The line is about the last of them, even if that shape is still
  drawn. Three or more that aren't consecutive show only as lost details.
- The details that are reported are: different points that land together (apart from control
  points), a curve or a corner between two lines that goes flat, an outline whose net area changes
  sign ("turns inside out"), edges that land on each other or part, and lost symmetry of an outline
  or a whole icon. They're left out for an outline that's reported as collapsed.
- Symmetry about a horizontal or vertical line between grid lines may be lost. That's reported if
  every point of an outline, or of the icon, had a mirror image. The "whole icon" line is about the
  outlines that haven't collapsed. Symmetry about a slanted line, other than the two diagonals, may
  be lost with no report.
- Edges are on each other if they're straight and have a stretch in common, or are curves with the
  same points. Where three or more meet or part, not every pair has a line.
- "Nothing collapsed." is printed only if no detail was lost either.
- The report numbers outlines from 1, gives points in the design's units, and rounds savings down.
- `--out` replaces an existing file, but is refused if it's the source.
