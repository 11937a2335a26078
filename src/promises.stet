// What a designer can count on, as relations between an icon that was drawn and one on the grid.
// The claims about snapping are measured against these, so they call nothing of snap.stet's.

import ./design { Frame }
import ./pack { Grid, Pack }

// The icon is a square of this side, with the same center as its frame.
pub spec fn side(frame: Frame) -> Int { max(frame.width, frame.height) }

// Twice a point's distance from the icon's left side, which is half a side left of that center.
pub spec fn across(p: design.Point, frame: Frame) -> Int {
  2 * p.x - (2 * frame.left + frame.width) + side(frame)
}

// Twice its distance from the icon's top.
pub spec fn down(p: design.Point, frame: Frame) -> Int {
  2 * p.y - (2 * frame.top + frame.height) + side(frame)
}

// The mirrors that are kept. Grid lines are counted from the icon's top left corner, so the center
// lines are at half of the grid.
pub type Axis =
  | vertical(line: Int)
  | horizontal(line: Int)
  | falling_diagonal  // From the icon's top left corner to its bottom right.
  | rising_diagonal   // From its bottom left corner to its top right.

// In the design, grid line n is n * side / grid from the icon's left side or top.
pub spec fn Axis.mirrors_in_design(
  self,
  p: design.Point,
  q: design.Point,
  frame: Frame,
  grid: Grid,
) -> Bool {
  (px, py, qx, qy) = (across(p, frame), down(p, frame), across(q, frame), down(q, frame))
  match self {
    :vertical(line) => (px + qx) * grid == 4 * line * side(frame) and py == qy
    :horizontal(line) => (py + qy) * grid == 4 * line * side(frame) and px == qx
    :falling_diagonal => px == qy and py == qx
    :rising_diagonal => px + qy == 2 * side(frame) and py + qx == 2 * side(frame)
  }
}

pub spec fn Axis.mirrors_on_grid(self, p: pack.Point, q: pack.Point, grid: Grid) -> Bool {
  match self {
    :vertical(line) => p.x + q.x == 2 * line and p.y == q.y
    :horizontal(line) => p.y + q.y == 2 * line and p.x == q.x
    :falling_diagonal => p.x == q.y and p.y == q.x
    :rising_diagonal => p.x + q.y == grid and p.y + q.x == grid
  }
}

// The two have the same name, outlines and segments, so their points pair up by position.
pub spec fn keeps_parts(before: design.Icon, after: pack.Icon) -> Bool {
  after.name == before.name
    and after.outlines.size == before.outlines.size
    and every a, outline in before.outlines {
      after.outlines[a].kinds == outline.kinds
        and after.outlines[a].points.size == outline.points.size
    }
}

// The grid line is within half a cell of a distance that's given twice over.
pub spec fn is_near(line: Int, twice_distance: Int, side: Int, grid: Grid) -> Bool {
  (2 * line * side - twice_distance * grid).abs() <= side
}

// No point moves by more than half a cell, across or down.
pub spec fn keeps_places(before: design.Icon, after: pack.Icon, grid: Grid) -> Bool {
  keeps_parts(before, after) and every a, outline in before.outlines {
    every i, p in outline.points {
      is_near(after.outlines[a].points[i].x, across(p, before.frame), side(before.frame), grid)
        and is_near(after.outlines[a].points[i].y, down(p, before.frame), side(before.frame), grid)
    }
  }
}

// Two points that coincided still do, whichever outlines they're in.
pub spec fn keeps_shared_points(before: design.Icon, after: pack.Icon) -> Bool {
  keeps_parts(before, after) and every a, one in before.outlines {
    every b, other in before.outlines {
      every i, p in one.points {
        every j, q in other.points {
          if p == q { after.outlines[a].points[i] == after.outlines[b].points[j] }
        }
      }
    }
  }
}

// Two points that were mirrored about this axis still are, whichever outlines they're in.
pub spec fn keeps_mirror(before: design.Icon, after: pack.Icon, grid: Grid, axis: Axis) -> Bool {
  keeps_parts(before, after) and every a, one in before.outlines {
    every b, other in before.outlines {
      every i, p in one.points {
        every j, q in other.points {
          if axis.mirrors_in_design(p, q, before.frame, grid) {
            axis.mirrors_on_grid(after.outlines[a].points[i], after.outlines[b].points[j], grid)
          }
        }
      }
    }
  }
}

pub spec fn hold_for_icon(before: design.Icon, after: pack.Icon, grid: Grid) -> Bool {
  keeps_places(before, after, grid)
    and keeps_shared_points(before, after)
    and every axis: Axis { keeps_mirror(before, after, grid, axis) }
}

// The pack is on this grid, and has all of the designs in order, and nothing else.
pub spec fn hold_for_pack(designs: [design.Icon], snapped: Pack, grid: Grid) -> Bool {
  snapped.grid == grid
    and snapped.icons.size == designs.size
    and every n, icon in designs { hold_for_icon(icon, snapped.icons[n], grid) }
}
