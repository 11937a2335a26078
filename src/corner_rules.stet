// Which corners may be added to an icon, as relations between its versions before and after.
// The claims in corners.stet are measured against these, so they call nothing of that file's.

import ./design { Icon, Line, Outline, Point }
import ./pack { Grid, Kind }
import ./snap { Scale }

pub spec fn are_in_line(a: Point, b: Point, c: Point) -> Bool {
  (b.x - a.x) * (c.y - a.y) == (b.y - a.y) * (c.x - a.x)
}

pub spec fn snap_in_line(a: Point, b: Point, c: Point, scale: Scale) -> Bool {
  (x, y) = (scale.column(a.x), scale.row(a.y))
  (scale.column(b.x) - x) * (scale.row(c.y) - y) == (scale.row(b.y) - y) * (scale.column(c.x) - x)
}

// Of two points on this line, it passes `a` first.
pub spec fn comes_before(line: Line, a: Point, b: Point) -> Bool {
  if line.from < line.to { a < b } else { b < a }
}

pub spec fn is_strictly_inside(line: Line, point: Point) -> Bool {
  are_in_line(line.from, line.to, point)
    and comes_before(line, line.from, point)
    and comes_before(line, point, line.to)
}

// They have a part of some length in common.
pub spec fn share_a_stretch(one: Line, other: Line) -> Bool {
  are_in_line(one.from, one.to, other.from)
    and are_in_line(one.from, one.to, other.to)
    and max(min(one.from, one.to), min(other.from, other.to))
      < min(max(one.from, one.to), max(other.from, other.to))
}

// Where a segment starts among its outline's points. The one after the last is the closing line.
pub spec fn start_of(outline: Outline, segment: Int) -> Int {
  outline.kinds[..segment].sum(kind => kind.point_count)
}

pub spec fn is_segment(line: Line, outline: Outline, segment: Int) -> Bool {
  0 <= segment <= outline.kinds.size
    and outline.points.get(start_of(outline, segment)) == line.from
    and if segment == outline.kinds.size {
      outline.points[0] == line.to
    } else {
      outline.kinds[segment] is :line
        and outline.points.get(start_of(outline, segment) + 1) == line.to
    }
}

pub spec fn has_line(icon: Icon, line: Line) -> Bool {
  any outline in icon.outlines {
    any segment in 0..outline.kinds.size + 1 { is_segment(line, outline, segment) }
  }
}

// Each of these lines but the first shares a stretch with an earlier one, so they're in one group.
pub spec fn are_linked(lines: [Line]) -> Bool {
  every i in 1..lines.size {
    any earlier in 0..i { share_a_stretch(lines[earlier], lines[i]) }
  }
}

pub spec fn ends(lines: [Line]) -> [Point] {
  lines.map(line => line.from) + lines.map(line => line.to)
}

// These are lines of one of the icon's groups, and their ends don't all snap onto a straight line.
pub spec fn is_bent_group(group: [Line], icon: Icon, grid: Grid) -> Bool {
  are_linked(group) and every line in group { has_line(icon, line) } and any a in ends(group) {
    any b in ends(group) {
      any c in ends(group) { not snap_in_line(a, b, c, Scale { frame: icon.frame, grid }) }
    }
  }
}

// Each corner is one of the ends and strictly inside the line, once and in the order it's passed.
pub spec fn lie_along(corners: [Point], line: Line, group: [Line]) -> Bool {
  every corner in corners { ends(group).has(corner) and is_strictly_inside(line, corner) }
    and every i in 1..corners.size { comes_before(line, corners[i - 1], corners[i]) }
}

pub spec fn may_gain(line: Line, corners: [Point], icon: Icon, grid: Grid) -> Bool {
  opaque
  any group: List<Line> {
    group.has(line) and is_bent_group(group, icon, grid) and lie_along(corners, line, group)
  }
}

// What a segment becomes: a line to each of its corners, and then itself, unless it's the closing
// line.
pub spec fn kinds_for(outline: Outline, segment: Int, corners: [Point]) -> [Kind] {
  corners.map(_ => Kind.line)
    + if segment < outline.kinds.size { [outline.kinds[segment]] } else { [] }
}

pub spec fn points_for(outline: Outline, segment: Int, corners: [Point]) -> [Point] {
  corners
    + if segment < outline.kinds.size {
      outline.points[start_of(outline, segment) + 1..start_of(outline, segment + 1) + 1]
    } else {
      []
    }
}

// `after` is `before` with these corners in each segment, and nothing else has changed.
pub spec fn has_gained(before: Outline, after: Outline, gains: [List<Point>]) -> Bool {
  opaque
  gains.size == before.kinds.size + 1
    and after.kinds == range_list(0, gains.size).flat_map(i => kinds_for(before, i, gains[i]))
    and after.points
      == [before.points[0]]
        + range_list(0, gains.size).flat_map(i => points_for(before, i, gains[i]))
}

pub spec fn hold_for_outline(before: Outline, after: Outline, icon: Icon, grid: Grid) -> Bool {
  opaque
  any gains: List<List<Point>> {
    has_gained(before, after, gains) and every segment, corners in gains {
      corners.is_empty() or any line: Line {
        is_segment(line, before, segment) and may_gain(line, corners, icon, grid)
      }
    }
  }
}

pub spec fn hold_for_icon(before: Icon, after: Icon, grid: Grid) -> Bool {
  after.name == before.name
    and after.frame == before.frame
    and after.lost == before.lost
    and after.outlines.size == before.outlines.size
    and every i, outline in before.outlines {
      hold_for_outline(outline, after.outlines[i], before, grid)
    }
}

// `cornered` has all of the designs in order, with nothing added but corners that they may gain.
pub spec fn hold_for_all(designs: [Icon], cornered: [Icon], grid: Grid) -> Bool {
  opaque
  cornered.size == designs.size
    and every n, icon in designs { hold_for_icon(icon, cornered[n], grid) }
}
