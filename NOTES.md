# Notes

## Open questions about the spec
- **Should comments and escapes be read in every property's value?** Only `fill` and `display` have
  them read. So in a hidden group, a path with `visibility="/**/visible"` or
  `style="visibility:vis\69 ble"` is left out with no line, though CSS reads both as `visible`. That
  goes against rule 7, but mending it would change an answer.

## Rules that must always hold
1. The application draws exactly the snapped points, from the new encoding as from the old.
2. No icon takes more bytes than the old writer gave it.
3. Every point that the designer drew is written, in order, at its nearest grid lines, so none moves
   by more than half a cell, across or down. No point is added but the corners below.
4. What was shared stays shut. Points that coincided still coincide, so an edge that two outlines
   both draw as a line, or both as a curve, through the same points never opens. Two lines that
   shared a stretch are drawn through the very same places along it. Arcs that ran the same course
   between the same ends, in either direction, get the very same points.
5. Two points or arcs of an icon stay mirrored if their mirror is a horizontal or vertical grid
   line, or one of the icon's two diagonals from corner to corner, but for the ties under Arcs.
6. An outline that collapses to nothing is always reported.
7. No shape that an SVG file draws is silently left out.
8. An SVG file gives the same pack and report with its invisible parts as with them deleted, unless
   they have a filter that could paint, or something that's refused anywhere.
9. A hole with room for an upright square a hundredth of the icon's width is always reported, and
   an icon with no hole gets no line about one.
10. `write` never changes a file that has something in it and doesn't begin as a pack.

The outlines that are read from arcs and SVG files, as below, count as what the designer drew.

## Added corners
- Only an icon's lines take part: closing lines too, in one outline or several. Curves don't, even
  straight ones. So a straight curve stays a curve, even beside a line that gains a corner, and the
  crack is reported as an edge that parts.
- Two lines share a stretch if, as designed, they have a part of some length in common. Lines linked
  by shared stretches, directly or through others, form a group.
- If all the ends of a group's lines snap onto one straight line, the group stays as it is.
- Otherwise each of its lines gains a corner at each of the group's ends that's strictly inside it,
  as designed: once each, in the order that it passes them. A closing line's come last in its
  outline. They snap like any point.
- Both encodings have these corners, and both sizes count them.
- The report treats them as if the designer had drawn them, and doesn't announce them. But lost
  symmetry is judged on the designer's own points.

## Sources
- Capitals count in an icon's name. If two sources have the same one, the later has the mistake.
- A source's line on standard error names its first mistake in reading, or else an icon with too
  many corners, or else one with a point out of range. If any source couldn't be read, the exit code
  is 2, whatever mistakes the others have.
- A path may have one comma after any number. In a text source, it may also have a comment between
  any two of its parts, and a line, and so a comment, ends at LF, CR LF or CR.
- A subpath that's only a move, closed or not, is no outline in an SVG file. In a text source it is
  one, so it's written, and reported as collapsed.
- An icon may have no outlines.

## The pack
- Outlines are filled by the nonzero rule.
- A point halfway between grid lines goes to the even one. So 1.5 and 2.5 both go to 2.
- `--out` is also refused if it's a file that can't be read. Folders, pipes and devices aren't read.
- A refusal of `--out` comes after any mistakes in the sources, and before the report. By rule 10,
  the file is looked at again after the report. So one that's been filled by then, even by the
  report itself, is refused too.

## Arcs
- `A` and `a` are as in SVG. Flags may run together, radii that are too small grow, a radius's sign
  is ignored, a zero radius gives a line, and an arc to its own start is left out. An `S` or `T`
  after any of these reflects nothing.
- An arc becomes the fewest cubic curves of equal angle, at most 95 degrees each, measured on the
  circle that its ellipse is stretched from. On that circle, control points lie along the tangents,
  4/3 × tan(angle/4) radii from their ends.
- New points are rounded to 9 decimal places, and must be from -100000 to 100000 like any other. A
  tie goes away from the middle of the arc's ends.
- A new point gets no tenth place. One that's level with the middle of the arc's ends, and halfway
  between two billionths, goes to the even one. So it can be a billionth from its image in a mirror
  that itself needs a tenth place, or in a diagonal that's an odd number of billionths from (0, 0).

## SVG files
- The ending `.svg` is in lower case. The icon's name is the file's, without folder or ending, under
  the same rule as any name.
- With no `viewBox`, the attributes `width` and `height` are plain or in `px`.
- Paths come in order, including those in `g` groups. Each starts afresh at (0, 0). Numbers and path
  data are read as in a text source.
- Properties come from attributes or `style`, and from groups and the `svg` element, as in SVG.
- An invalid `fill` or `display` counts as not written. A valid one is a keyword that CSS gives that
  property, color names included, or a function of any name, whose insides aren't checked. A `fill`
  may also be `#` with 3, 4, 6 or 8 hex digits. By rule 7, SVG's other ways to write those two are
  valid as well: a `url()` with a fallback, a color with an `icc-color()`, a `display` of several
  words such as `inline flex`, anything with a `var()`, and a value with comments, escapes or its
  last bracket left open.
- These are skipped, with all that's in them: `title`, `desc`, `metadata`, `defs`, other namespaces'
  elements, whatever has `display` `none`, and invisible parts, as below. If the `svg` element has
  no namespace, elements with none count as SVG's.
- A `script` is never run. It's skipped inside whatever is skipped, and refused elsewhere.
- The first path whose net area, as designed, isn't zero sets the direction. Each path whose net
  area has the opposite sign is reversed: its outlines keep their order, and each runs from its last
  point to its first.
- Refused anywhere: bad XML, a missing or empty frame, and a `style`, `animate`, `animateColor`,
  `animateMotion`, `animateTransform` or `set` element. By rule 7, so are a linked stylesheet and a
  DOCTYPE that gives attributes defaults.
- Names and declarations follow the fifth edition of XML 1.0. So a no-break space is bad XML in a
  tag, but not in text, a comment or a value. A file that uses a DOCTYPE's own entities, as in
  `xmlns="&ns_svg;"`, is refused as bad XML too. The encoding that a file declares is ignored.
- Refused outside what's skipped: bad path data, any element but a `g` or a `path`, and any
  `transform`, `clip-path`, `mask` or `filter` but `none`. CSS's `translate`, `rotate`, `scale` and
  `mask-image` count among those. A path's stroke is refused too, and by rule 7, so are its markers
  and a `d` in its `style`.
- Any `stroke` but `none` is a stroke, even with a `stroke-width` or a `stroke-opacity` of 0.

## Invisible parts
- There are three ways to make a part of an SVG file invisible. The `svg` element counts as a group.
  - `visibility` `hidden` or `collapse`, on any element. It's inherited, and `visible` undoes it.
  - `opacity` 0, on any element. Nothing inside can undo it.
  - On a `path` or a `rect` with no stroke or markers: `fill` `none` or `transparent`, or
    `fill-opacity` 0. A group passes those down, but isn't made invisible by them.
- Zero may be spelled any way, and less than zero counts as zero. Anything above it shows, however
  small. A `var()` or a `calc()` isn't worked out, and never makes a part invisible.
- A `filter` other than `none` is refused on an invisible part, or on anything inside one, unless
  `display` `none` or `opacity` 0, on it or on a group around it, hides it. One in `defs` counts
  only through a `use`.
- A hidden element is invisible only if nothing in it shows. Otherwise it's read like one that isn't
  hidden, so its opacity counts, and it's refused for its transform or its kind. A part that's set
  `visible` inside it is written, or refused, like any other.
- By rule 7, a hidden `use` or `foreignObject` is refused if anything that it has or refers to sets
  `visibility` to `visible`, has a filter that isn't hidden as above, or is in another file.

## The report
- The table rounds savings down. A name of more than 60 characters is printed whole, and pushes only
  its own row's numbers right.
- Findings number an icon's outlines from 1, and give points in the source's own coordinates.
- An SVG file's findings begin with these, once each and in this order:
  - `NAME: opacity is lost`, if a path that shows has `fill-opacity` below 1, or `opacity` below 1
    on it or on any group around it.
  - `NAME: even-odd fill is lost`, if a path that shows has `fill-rule` `evenodd`.
  - `NAME: overlapping paths leave a hole`. A hole is an area inside the icon's square that one of
    its paths would fill alone, by the nonzero rule, but that its outlines together don't. It's
    judged as designed, after reversing paths and before snapping.
- An outline that encloses no area on the grid is reported as collapsed, even if it never had any,
  and is written as it snapped. Where outlines cancel each other, the line is about the last of
  them, even if that shape is still drawn.
- Outlines fill nothing if every stretch of edge is traveled as often one way as the other. That's
  found by 64-bit hashes, so a clash could report a false collapse, but never hide a real one.
- The details that are reported are: different points that land together (apart from control
  points), a curve or a corner between two lines that goes flat, an outline whose net area changes
  sign ("turns inside out"), edges that land on each other or part, and lost symmetry of an outline
  or a whole icon. They're left out for an outline that's reported as collapsed.
- Symmetry about a horizontal or vertical line between grid lines may be lost. That's reported if
  every point of an outline, or of the icon, had a mirror image. The "whole icon" line is about the
  outlines that haven't collapsed.
- Edges are on each other if they're straight and have a stretch in common, or are curves with the
  same points. Where three or more meet or part, not every pair has a line.
