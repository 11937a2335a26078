// Keeps partly shared edges shut, by giving the lines along one the same corners before snapping.

import ./design { Icon, Line, Outline, Point }
import ./geometry
import ./overlaps
import ./pack { Grid, Kind }
import ./snap { Scale }

// The most that one icon may gain. Lines that all overlap gain about the square of their number.
pub const max_corners = 100_000

pub data TooMany { icon: Text }

// Each of the outline's segments, or none for a curve, and then its closing line.
fn lines_of(outline: Outline) -> List<Line?> {
  points = outline.points
  var lines = List<Line?>(), at = 0
  for kind in outline.kinds {
    lines.push(if kind is :line { Line { from: points[at], to: points[at + 1] } } else { none })
    at += kind.point_count
  }

  lines.push(Line { from: points[at], to: points[0] })
  lines
}

// Horizontal and vertical lines stay so on the grid, and so never need a corner.
fn slanted_lines(icon: Icon) -> List<Line> {
  icon.outlines
    .flat_map(outline => lines_of(outline).filter_map(line => line))
    .filter(line => line.from.x != line.to.x and line.from.y != line.to.y)
}

fn track_of(line: Line) -> overlaps.Track? {
  overlaps.stretch(geometry.designed([line.from, line.to]))?.track
}

// Splits lines that are all on one track wherever no line joins those before to those after.
fn groups_along(lines: [Line]) -> List<List<Line>> {
  var groups = List<List<Line>>(), group = List<Line>(), furthest = lines[0]
  for line in lines.sorted_by(line => line.low()) {
    if not group.is_empty() and line.low() >= furthest.high() {
      groups.push(replace(edit group, []))
    }

    if group.is_empty() or line.high() > furthest.high() { furthest = line }
    group.push(line)
  }

  groups.push(group)
  groups
}

// The group's ends, once each and in order along it.
fn ends_of(group: [Line]) -> List<Point> {
  var ends = group.map(line => line.from) + group.map(line => line.to)
  ends.sort()
  ends.dedup()
  ends
}

// Snapping keeps the ends in order, so a straight line through them all joins the first and last.
fn is_bent(ends: [Point], scale: Scale) -> Bool {
  snapped = ends.map(end => (scale.nearest_line(end.x), scale.nearest_line(end.y)))
  (first, last) = (snapped[0], snapped[snapped.size - 1])
  snapped.any(((x, y)) => {
    i128(last.0 - first.0) * (y - first.1) != i128(last.1 - first.1) * (x - first.0)
  })
}

// The ends that are strictly inside the line, in the order that it passes them.
fn corners_in(line: Line, ends: [Point]) -> List<Point> {
  first = ends.partition_point(end => end <= line.low())
  inside = ends[first..ends.partition_point(end => end < line.high())]
  if line.from < line.to { copy inside } else { inside.reversed() }
}

// Lines with the same two ends gain the same corners. One that isn't listed gains none.
fn corners_by_line(icon: Icon, scale: Scale) -> Map<Line, List<Point>> {
  var found = Map<Line, List<Point>>(), gained = 0
  for _, lines in slanted_lines(icon).group_by(track_of) {
    if lines.size == 1 { continue }
    for group in groups_along(lines) {
      ends = ends_of(group)
      if not is_bent(ends, scale) { continue }
      for line in group {
        corners = corners_in(line, ends)
        gained += corners.size
        if gained > max_corners { fail TooMany { icon: icon.name } }
        found[line] = corners
      }
    }
  }

  found
}

// `gains` has the corners for each segment, and then those for the closing line.
fn with_corners(outline: Outline, gains: [List<Point>]) -> Outline {
  var kinds = List<Kind>(), points: List<Point> = [outline.points[0]]
  var added = List<Size>(), at = 0
  for i, corners in gains {
    kinds.append(corners.map(_ => Kind.line))
    added.append(List.filled_by(corners.size, n => points.size + n))
    points.extend(corners)
    if outline.kinds.get(i) is some(kind) {
      kinds.push(kind)
      points.extend(outline.points[at + 1..at + 1 + kind.point_count])
      at += kind.point_count
    }
  }

  Outline { kinds, points, added }
}

pub fn add_to_icon(icon: Icon, grid: Grid) -> Icon {
  found = corners_by_line(icon, Scale { width: icon.width, grid })
  outlines = icon.outlines.map(outline => {
    gains = lines_of(outline).map(segment => {
      if segment is some(line) and found.get(line) is some(corners) { copy corners } else { [] }
    })

    with_corners(outline, gains)
  })

  Icon { name: icon.name, width: icon.width, outlines }
}

pub fn add_to_all(designs: [Icon], grid: Grid) -> List<Icon> {
  designs.map(icon => add_to_icon(icon, grid))
}
