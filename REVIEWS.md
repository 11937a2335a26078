# Reviews

## 2027-01-07, second review, at d959012: three bugs, none in an ordinary exported file

**Bugs, worst first.** Elements are inside an `svg` with `viewBox="0 0 24 24"`, on the default grid.

1. **Bad XML is accepted, and can silently lose a shape.** Markup that's pasted from a web page may
   be indented with no-break spaces (U+00A0). This file has one before its second `d`:

       printf '<svg viewBox="0 0 24 24"><path d="M2 2h8v8z"/><path \302\240d="M12 12h8v8z"/></svg>' > a.svg

   - Right: exit code 1 and no pack. NOTES.md refuses bad XML anywhere, and expat and librsvg both
     refuse this.
   - Seen: exit code 0, "Nothing collapsed.", and a pack with only the first triangle.
   - With that character before `fill="none"`, an invisible square comes out solid. Before
     `transform="scale(2)"`, the path is written unscaled. U+200B and U+3000 lose a `d` too.
   - A file that starts with `<?xml version="1.0" encoding=?>` or `<!DOCTYPE>` is accepted as well,
     though its icon comes out right.
2. **An invalid `fill` or `display` makes an invisible part solid.** A script can write such values:

       <g fill="none"><path d="M0 0h24v24H0z" fill="null"/></g>
       <path d="M0 0h24v24H0z" fill="none" style="fill:undefined"/>
       <path d="M0 0h24v24H0z" display="none" style="display:undefined"/>

   - Right: no outline from any of them. NOTES.md takes properties "as in SVG", which ignores an
     invalid value, so `none` still holds. librsvg draws nothing, and the program itself ignores
     `visibility:undefined` and `opacity:undefined`.
   - Seen: each gives a solid square, with exit code 0 and "Nothing collapsed."
3. **A source's line can name a later mistake than its first.** This one is minor.

       icon a 24 M0 0H9000V9z
       icon b 24 M0 0L

   - Right: that `a` has a point outside the range, as it says when `a` is alone. NOTES.md promises
     the first mistake, and counts a point that's out of range as one.
   - Seen: `3:1: expected a number`, which is about `b`.

**Tried, on the built program**
- 654 real SVG files, nearly all Adwaita icons. Five were rightly refused. The rest were drawn by
  librsvg before and after, on two grids. All but one (see below) matched, or had their opacity line.
- The report's details on 30,000 generated icons, against an independent model. It differed in two
  harmless ways: a shared stretch that shrinks to a point is reported only as merged points, and
  "no longer match" can be said of points that have merged into another symmetric set.
- The table of sizes and the shortest spelling, against an independent search, on 5,000 generated
  icons and on 644 real ones at three grids. All agreed.
- 30,000 damaged XML files against expat, and some 80 odd properties against librsvg.
- Odd command lines and file names, 30,000 good or bad sources at once, closed standard streams,
  pipes that stall for two minutes, and the pack's permissions. 160 runs were sent signals, and none
  left part of a pack or a stray file. Under `ulimit -f 8` the C sandbox fails, and the program
  panics with the old pack intact. A limit of 1 MB works on a small source.
- Files of up to 40 MB, with embedded images, long styles, chains of `use` and 100,000 rotated arcs.
  The slowest took 6 s.

**For the owner to decide,** besides the first review's list. Each gives "Nothing collapsed."
- **The hole in overlapping paths (2 below) happens in a real icon.** Adwaita's
  `preferences-system-network-proxy-symbolic.svg` gets a gash through its stand.
- **More kinds of invisible fill come out solid:** `fill="currentColor" color="transparent"`, and
  `fill="url(#gone) none"` where nothing has that id.
- **A stretched icon isn't stretched.** With `width="24" height="24" viewBox="0 0 24 12"` and
  `preserveAspectRatio="none"`, SVG fills the square with `M0 0h24v12H0z`. The pack fills half of it.
- **One extra point hides lost symmetry.** The triangle `M12.02 2L16.07 9H7.97z` is reported as
  lopsided. The same triangle as `M12.02 2L16.07 9H12L7.97 9z` snaps the same way, and isn't.
- **A whole shared curve can crack, if it's a quadratic on one side and a cubic on the other.**
  `M2 2Q7.94 19.94 20 2V0H2z` and `M2 2V22H20V2C11.96 13.96 5.96 13.96 2 2z` part by about half a
  cell. README.md doesn't list this among the things that "Nothing collapsed." leaves open.

## 2027-01-07, at 78e8ad4: no bug found

**Tried, on the built program**
- 9,000 generated SVG files with invisible parts, reversed paths and shared stretches, on six grids.
  Every point, added corner and collapse agreed with an independent model in exact fractions.
- Some 20,000 arcs against SVG's own formulas, each also reversed and mirrored. 1,500 icons of
  repeated and mirrored steps, at the limits of a replay's reach, all passed the comparison.
- About 100 SVG files by hand: spellings of zero, invalid values, odd `style` text, hidden groups
  with visible parts, `use`, namespaces, and markup inside comments and CDATA.
- `--out` as a source by way of a link or `..`, a folder, a pipe and a full standard output. Six
  runs at once, empty and cut files, the same source twice, and `show` piped into `write`.
- The extremes of numbers and grids, and large inputs. The slowest, a million points, took 10 s.

**For the owner to decide.** README.md or NOTES.md allows each of these, but each could hurt a user.
The likeliest come first. Path data is in an icon 24 wide, on the default grid.

These give exit code 0 and "Nothing collapsed.":
1. **A white or see-through background still makes a solid square.** That's so for
   `<path d="M0 0h24v24H0z" fill="#fff"/>` behind an icon, and for `fill="#ffffff00"`. A white
   detail on top of a black shape vanishes too. Should a file with several colors get a finding?
2. **Overlapping paths can get a hole that SVG doesn't draw.** The paths
   `M2 2h10v10H2zM14 2v8h8V2z` and `M4 5h16v2H4z` leave one where the bar crosses the second square.
   One outline that crosses itself does it too: `M2 2L22 22V2L2 22z` with `M0 10h24v4H0z`.
3. **A forgotten pack name destroys a design.** `write --out a.svg b.svg`, which is what
   `write --out *.svg` becomes, replaces a.svg with a pack. Should `--out` refuse a file that's
   there and isn't a pack?
4. **Opacity from `var()` or `calc()` is lost with no line.** A path with
   `style="opacity:var(--secondary,.4)"` or `opacity="calc(.5)"` is written solid.
5. **What the frame crops can come back.** With `viewBox="0 0 24 12"`, the path `M2 14h8v8H2z` is
   outside the frame, but is written partly inside the icon's square.
6. **Gaps open or close at tips and curves.** The tip of `M10.04 12L20 3v17z` comes to touch
   `M2 2h8v19H2z`. `M2 2Q7.15 2 12.15 7V2z` runs along half of `M2 2Q12.3 2 22 22H2z`, and ends half
   a cell from it.
7. **Symmetry can be lost in part.** Beside `M12 2L17 3.75V1z`, the house `M12 2L22 5.5V20H2V5.5z`
   gains a corner that bends only the right side of its roof.
8. **A shape that an animation shows is left out,** as is a path with `opacity="0"` that holds
   `<set attributeName="opacity" to="1"/>`. This is an open question in NOTES.md.

These aren't silent:

9. **A shape can vanish with no line that says it collapsed,** if the outlines that cancel aren't
   consecutive. In `M2 2h8v8H2z M1 15h3v4z M2.02 2.02v7.96H6V2.02z M6 2.02v7.96h3.98V2.02z`, the
   thin frame draws nothing, and the report has only merged points and edges.
10. **Some files that hide a square are still refused:** a `polygon` with no fill, and a path with
    `fill="none" stroke="transparent"`. So is a number such as `-.0012345678` or `1.0e-15`.
