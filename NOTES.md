# Notes

## Open questions about the spec
- **Mirrored about which line?** Any two points at one height are mirrored about some line, and a
  grid can't keep them all. The program keeps symmetry about every horizontal and vertical grid
  line, which includes the icon's two center lines, and about the icon's diagonals. An outline that
  is symmetric about a line between grid lines may come out uneven, and is then reported.
- **Are outlines filled or stroked?** They're taken as closed and filled, by the nonzero rule. So an
  outline "collapses to nothing" when it encloses no area on the grid.
- **Should a collapse stop the run?** It doesn't. The outline is written as it snapped, it's
  reported, and the exit code is 0.
- **What are the two formats?** The spec gives neither. The designers' input is SVG path data
  (README.md), and the byte format is in FORMAT.md.

## Rules that must always hold
1. The application draws exactly the snapped points, from the new encoding as from the old.
2. No icon takes more bytes than the old writer gave it.
3. Points that coincided still coincide, so a shared edge never opens.
4. Mirrored points stay mirrored.
5. No point moves by more than half a cell, across or down.
6. An outline that collapses to nothing is always reported.

## Other rules
- An icon's name is unique in its file, and capitals count. An icon may have no outlines.
- A path may have one comma after any number, and a comment between any two of its parts.
- A subpath that's only a move is an outline too, so it's written, and reported as collapsed.
