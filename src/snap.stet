// Moves a design's points onto the grid.
//
// A coordinate's place depends on nothing but its own value, so points that coincide stay together.
// A tie goes to the even grid line. Mirroring about a grid line keeps even lines even, so this rule
// treats both sides of every grid line alike, which rounding up or away from the center wouldn't.

import ./design { Frame, Halves, Length }
import ./pack { Coordinate, Grid, Pack }
import ./promises { Axis }

// A point of this icon is too far outside it for the format.
pub data OutOfRange { icon: Text }

pub data Scale { frame: Frame, grid: Grid }

pub fn Scale.nearest_line(self, distance: Halves) -> Int {
  claim promises.is_near(result, distance, @frame.side(), @grid)

  side = @frame.side()
  scaled = distance * (@grid / 2)
  below = scaled.floor_div(side)
  twice_past = 2 * scaled.floor_mod(side)
  is_nearer_above = twice_past > side or (twice_past == side and below % 2 != 0)
  if is_nearer_above { below + 1 } else { below }
}

pub fn Scale.column(self, x: Length) -> Int { @nearest_line(@frame.across(x)) }
pub fn Scale.row(self, y: Length) -> Int { @nearest_line(@frame.down(y)) }

// Two distances that are mirrored about a grid line are still mirrored about it.
pub proof fn keeps_mirrors(scale: Scale, a: Halves, b: Halves, line: Int) {
  require (a + b) * scale.grid == 4 * line * scale.frame.side()
  claim scale.nearest_line(a) + scale.nearest_line(b) == 2 * line
}

// That holds for the icon's center, on any grid.
pub proof fn keeps_center_mirror(scale: Scale, a: Halves, b: Halves) {
  require a + b == 2 * scale.frame.side()
  claim scale.nearest_line(a) + scale.nearest_line(b) == scale.grid

  keeps_mirrors(scale, a, b, scale.grid / 2)
}

pub spec fn Scale.takes_point(self, from: design.Point, to: pack.Point) -> Bool {
  to.x == @column(from.x) and to.y == @row(from.y)
}

// A mirror of points is a mirror of their distances. The rising diagonal mirrors each point's x to
// the other's y, about the center.
proof fn keeps_mirrored_points(
  scale: Scale,
  axis: Axis,
  p: design.Point,
  q: design.Point,
  p_snapped: pack.Point,
  q_snapped: pack.Point,
) {
  require scale.takes_point(p, p_snapped) and scale.takes_point(q, q_snapped)
  require axis.mirrors_in_design(p, q, scale.frame, scale.grid)
  claim axis.mirrors_on_grid(p_snapped, q_snapped, scale.grid)

  match axis {
    :vertical(line) => keeps_mirrors(scale, scale.frame.across(p.x), scale.frame.across(q.x), line)
    :horizontal(line) => keeps_mirrors(scale, scale.frame.down(p.y), scale.frame.down(q.y), line)
    :falling_diagonal => {}
    :rising_diagonal => {
      keeps_center_mirror(scale, scale.frame.across(p.x), scale.frame.down(q.y))
      keeps_center_mirror(scale, scale.frame.down(p.y), scale.frame.across(q.x))
    }
  }
}

// Two edges may meet, but they never change sides.
pub proof fn keeps_order(scale: Scale, a: Length, b: Length) {
  require a <= b
  claim scale.column(a) <= scale.column(b) and scale.row(a) <= scale.row(b)
}

pub spec fn Scale.takes(self, from: design.Outline, to: pack.Outline) -> Bool {
  to.kinds == from.kinds
    and to.points.size == from.points.size
    and every i, point in from.points { @takes_point(point, to.points[i]) }
}

pub spec fn Scale.fits(self, outline: design.Outline) -> Bool {
  every point in outline.points {
    -32768 <= @column(point.x) <= 32767 and -32768 <= @row(point.y) <= 32767
  }
}

fn Scale.snap_outline(self, outline: design.Outline) -> pack.Outline? {
  claim (result is not none) == @fits(outline)
  claim if result is some(snapped) { @takes(outline, snapped) }

  var points = List<pack.Point>()
  for point in outline.points {
    x = try Coordinate.of(@column(point.x))
    y = try Coordinate.of(@row(point.y))
    points.push(pack.Point { x, y })
  }

  pack.Outline { kinds: outline.kinds, points }
}

pub spec fn takes_icon(from: design.Icon, to: pack.Icon, grid: Grid) -> Bool {
  to.name == from.name
    and to.outlines.size == from.outlines.size
    and every i, outline in from.outlines {
      Scale { frame: from.frame, grid }.takes(outline, to.outlines[i])
    }
}

pub fn snap_icon(icon: design.Icon, grid: Grid) -> pack.Icon {
  claim succeeds
    == every outline in icon.outlines { Scale { frame: icon.frame, grid }.fits(outline) }

  // Every point is kept, and goes to its nearest grid lines.
  claim if succeeds { takes_icon(icon, result, grid) }

  scale = Scale { frame: icon.frame, grid }
  var outlines = List<pack.Outline>()
  for outline in icon.outlines {
    outlines.push(scale.snap_outline(outline) else fail OutOfRange { icon: icon.name })
  }

  pack.Icon { name: icon.name, outlines }
}

// Going to the nearest grid lines keeps an icon's shared and mirrored points.
pub proof fn keeps_promises(before: design.Icon, after: pack.Icon, grid: Grid) {
  require takes_icon(before, after, grid)
  claim promises.hold_for_icon(before, after, grid)

  scale = Scale { frame: before.frame, grid }
  prove every axis: Axis { promises.keeps_mirror(before, after, grid, axis) } by {
    prove every a, one in before.outlines {
      every b, other in before.outlines {
        every i, p in one.points {
          every j, q in other.points {
            if axis.mirrors_in_design(p, q, before.frame, grid) {
              axis.mirrors_on_grid(after.outlines[a].points[i], after.outlines[b].points[j], grid)
            }
          }
        }
      }
    } by {
      keeps_mirrored_points(
        scale,
        axis,
        p,
        q,
        after.outlines[a].points[i],
        after.outlines[b].points[j],
      )
    }
  }
}

pub fn snap_pack(designs: [design.Icon], grid: Grid) -> Pack {
  claim succeeds == every icon in designs {
    every outline in icon.outlines { Scale { frame: icon.frame, grid }.fits(outline) }
  }

  claim if succeeds { promises.hold_for_pack(designs, result, grid) }

  icons = designs.map(icon => snap_icon(icon, grid))
  prove every n, icon in designs { promises.hold_for_icon(icon, icons[n], grid) } by {
    keeps_promises(icon, icons[n], grid)
  }

  Pack { grid, icons }
}
