# Reviews

## 2027-01-07, at 78e8ad4: no bug found

**Tried, on the built program**
- 9,000 generated SVG files with invisible parts, reversed paths and shared stretches, on six grids.
  Every point, added corner and collapse agreed with an independent model in exact fractions.
- Some 20,000 arcs against SVG's own formulas, each also reversed and mirrored. 1,500 icons of
  repeated and mirrored steps, at the limits of a replay's reach, all passed the comparison.
- About 100 SVG files by hand: spellings of zero, invalid values, odd `style` text, hidden groups
  with visible parts, `use`, namespaces, and markup inside comments and CDATA.
- `--out` as a source by way of a link or `..`, a folder, a pipe and a full standard output. Six
  runs at once, empty and cut files, the same source twice, and `show` piped into `write`.
- The extremes of numbers and grids, and large inputs. The slowest, a million points, took 10 s.

**For the owner to decide.** README.md or NOTES.md allows each of these, but each could hurt a user.
The likeliest come first. Path data is in an icon 24 wide, on the default grid.

These give exit code 0 and "Nothing collapsed.":
1. **A white or see-through background still makes a solid square.** That's so for
   `<path d="M0 0h24v24H0z" fill="#fff"/>` behind an icon, and for `fill="#ffffff00"`. A white
   detail on top of a black shape vanishes too. Should a file with several colors get a finding?
2. **Overlapping paths can get a hole that SVG doesn't draw.** The paths
   `M2 2h10v10H2zM14 2v8h8V2z` and `M4 5h16v2H4z` leave one where the bar crosses the second square.
   One outline that crosses itself does it too: `M2 2L22 22V2L2 22z` with `M0 10h24v4H0z`.
3. **A forgotten pack name destroys a design.** `write --out a.svg b.svg`, which is what
   `write --out *.svg` becomes, replaces a.svg with a pack. Should `--out` refuse a file that's
   there and isn't a pack?
4. **Opacity from `var()` or `calc()` is lost with no line.** A path with
   `style="opacity:var(--secondary,.4)"` or `opacity="calc(.5)"` is written solid.
5. **What the frame crops can come back.** With `viewBox="0 0 24 12"`, the path `M2 14h8v8H2z` is
   outside the frame, but is written partly inside the icon's square.
6. **Gaps open or close at tips and curves.** The tip of `M10.04 12L20 3v17z` comes to touch
   `M2 2h8v19H2z`. `M2 2Q7.15 2 12.15 7V2z` runs along half of `M2 2Q12.3 2 22 22H2z`, and ends half
   a cell from it.
7. **Symmetry can be lost in part.** Beside `M12 2L17 3.75V1z`, the house `M12 2L22 5.5V20H2V5.5z`
   gains a corner that bends only the right side of its roof.
8. **A shape that an animation shows is left out,** as is a path with `opacity="0"` that holds
   `<set attributeName="opacity" to="1"/>`. This is an open question in NOTES.md.

These aren't silent:

9. **A shape can vanish with no line that says it collapsed,** if the outlines that cancel aren't
   consecutive. In `M2 2h8v8H2z M1 15h3v4z M2.02 2.02v7.96H6V2.02z M6 2.02v7.96h3.98V2.02z`, the
   thin frame draws nothing, and the report has only merged points and edges.
10. **Some files that hide a square are still refused:** a `polygon` with no fill, and a path with
    `fill="none" stroke="transparent"`. So is a number such as `-.0012345678` or `1.0e-15`.
