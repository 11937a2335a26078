// Moves a design's points onto the grid.
//
// A coordinate's place depends on nothing but its own value, so points that coincide stay together.
// A tie goes to the even grid line. Mirroring about a grid line keeps even lines even, so this rule
// treats both sides of every grid line alike, which rounding up or away from the center wouldn't.

import ./design { Length, Width }
import ./pack { Coordinate, Grid }

// A point of this icon is too far outside it for the format.
pub data OutOfRange { icon: Text }

pub data Scale { width: Width, grid: Grid }

pub fn Scale.nearest_line(self, length: Length) -> Int {
  // It moves by at most half a cell.
  claim 2 * (result * @width - length * @grid).abs() <= @width

  scaled = length * @grid
  below = scaled.floor_div(@width)
  twice_past = 2 * scaled.floor_mod(@width)
  is_nearer_above = twice_past > @width or (twice_past == @width and below % 2 != 0)
  if is_nearer_above { below + 1 } else { below }
}

// Two lengths that are mirrored about a grid line are still mirrored about it.
pub proof fn keeps_mirrors(scale: Scale, a: Length, b: Length, line: Int) {
  require (a + b) * scale.grid == 2 * line * scale.width
  claim scale.nearest_line(a) + scale.nearest_line(b) == 2 * line
}

// That holds for the icon's center, on any grid.
pub proof fn keeps_center_mirror(scale: Scale, a: Length, b: Length) {
  require a + b == scale.width
  claim scale.nearest_line(a) + scale.nearest_line(b) == scale.grid

  keeps_mirrors(scale, a, b, scale.grid / 2)
}

// Two edges may meet, but they never change sides.
pub proof fn keeps_order(scale: Scale, a: Length, b: Length) {
  require a <= b
  claim scale.nearest_line(a) <= scale.nearest_line(b)
}

pub spec fn Scale.takes(self, from: design.Outline, to: pack.Outline) -> Bool {
  to.kinds == from.kinds and to.points.size == from.points.size and every i, point in from.points {
    to.points[i].x == @nearest_line(point.x) and to.points[i].y == @nearest_line(point.y)
  }
}

pub spec fn Scale.fits(self, outline: design.Outline) -> Bool {
  every point in outline.points {
    -32768 <= @nearest_line(point.x) <= 32767 and -32768 <= @nearest_line(point.y) <= 32767
  }
}

fn Scale.snap_outline(self, outline: design.Outline) -> pack.Outline? {
  claim (result is not none) == @fits(outline)
  claim if result is some(snapped) { @takes(outline, snapped) }

  var points = List<pack.Point>()
  for point in outline.points {
    x = try Coordinate.of(@nearest_line(point.x))
    y = try Coordinate.of(@nearest_line(point.y))
    points.push(pack.Point { x, y })
  }

  pack.Outline { kinds: outline.kinds, points }
}

pub fn snap_icon(icon: design.Icon, grid: Grid) -> pack.Icon {
  claim succeeds
    == every outline in icon.outlines { Scale { width: icon.width, grid }.fits(outline) }

  // Every point is kept, and goes to its nearest grid lines.
  claim if succeeds {
    result.name == icon.name
      and result.outlines.size == icon.outlines.size
      and every i, outline in icon.outlines {
        Scale { width: icon.width, grid }.takes(outline, result.outlines[i])
      }
  }

  scale = Scale { width: icon.width, grid }
  var outlines = List<pack.Outline>()
  for outline in icon.outlines {
    outlines.push(scale.snap_outline(outline) else fail OutOfRange { icon: icon.name })
  }

  pack.Icon { name: icon.name, outlines }
}

// Two points of an icon that coincided still do, whichever outlines they're in.
pub proof fn keeps_shared_points(
  icon: design.Icon,
  grid: Grid,
  a: Size,
  i: Size,
  b: Size,
  j: Size,
) {
  require a < icon.outlines.size and i < icon.outlines[a].points.size
  require b < icon.outlines.size and j < icon.outlines[b].points.size
  require icon.outlines[a].points[i] == icon.outlines[b].points[j]
  claim if snap_icon(icon, grid) returns snapped {
    snapped.outlines[a].points[i] == snapped.outlines[b].points[j]
  }
}
