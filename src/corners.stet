// Keeps partly shared edges shut, by giving the lines along one the same corners before snapping.

part proofs/corners

import ./corner_rules as rules
import ./design { Icon, Line, Outline, Point }
import ./overlaps { Track }
import ./pack { Grid, Kind }
import ./snap { Scale }

// The most that one icon may gain. Lines that all overlap gain about the square of their number.
pub const max_corners = 100_000

pub data TooMany { icon: Text }

// Each of the outline's segments, or none for a curve, and then its closing line.
fn lines_of(outline: Outline) -> List<Line?> {
  claim result.size == outline.kinds.size + 1
  claim every i, segment in result {
    if segment is some(line) { rules.is_segment(line, outline, i) }
  }

  points = outline.points
  pack.edges(outline.kinds).map(edge => {
    if edge.kind is :line { Line { from: points[edge.from], to: points[edge.to] } } else { none }
  })
}

// Horizontal and vertical lines stay so on the grid, and so never need a corner.
fn slanted_lines(icon: Icon) -> List<Line> {
  claim every line in result { rules.has_line(icon, line) and line.from != line.to }

  icon.outlines
    .flat_map(outline => lines_of(outline).filter_map(line => line))
    .filter(line => line.from.x != line.to.x and line.from.y != line.to.y)
}

fn track_of(line: Line) -> Track {
  claim lies_on(line, result)

  (low, high) = (line.low(), line.high())
  overlaps.straight_track((low.x, low.y), (high.x, high.y))
}

// Splits the lines on a track wherever none joins those before to those after.
fn groups_along(track: Track, lines: [Line]) -> List<List<Line>> {
  proved require every line in lines { lies_on(line, track) }
  claim every group in result {
    rules.are_linked(group) and every line in group { lines.has(line) }
  }

  sorted = lines.sorted_by(line => line.low())
  var groups = List<List<Line>>(), group: List<Line> = [sorted[0]], furthest = sorted[0]
  for i in 1..sorted.size {
    invariant group.has(furthest) and furthest.low() <= sorted[i - 1].low()

    line = sorted[i]
    if line.low() < furthest.high() {
      proof links_on(group, furthest, line, track)
      group.push(line)
    } else {
      groups.push(replace(edit group, [line]))
    }

    if line.high() > furthest.high() { furthest = line }
  }

  groups.push(group)
  groups
}

// The group's ends, once each and in order along it.
fn ends_of(group: [Line]) -> List<Point> {
  claim every end in result { rules.ends(group).has(end) }
  claim every j in 0..result.size {
    every i in 0..j { result[i] < result[j] }
  }

  var ends = group.map(line => line.from) + group.map(line => line.to)
  ends.sort()
  ends.dedup()
  ends
}

// Snapping keeps the ends in order, so a straight line through them all joins the first and last.
fn is_bent(ends: [Point], scale: Scale) -> Bool {
  claim if result {
    any end in ends {
      not rules.snap_in_line(ends[0], ends[ends.size - 1], end, scale)
    }
  }

  snapped = ends.map(end => (scale.column(end.x), scale.row(end.y)))
  (first, last) = (snapped[0], snapped[snapped.size - 1])
  snapped.any(((x, y)) => {
    i128(last.0 - first.0) * (y - first.1) != i128(last.1 - first.1) * (x - first.0)
  })
}

// The ends that are strictly inside the line, in the order that it passes them.
fn corners_in(line: Line, ends: [Point]) -> List<Point> {
  proved require every j in 0..ends.size {
    every i in 0..j { ends[i] < ends[j] }
  }

  claim every corner in result { ends.has(corner) and line.low() < corner < line.high() }
  claim every i in 1..result.size { rules.comes_before(line, result[i - 1], result[i]) }

  first = ends.partition_point(end => end <= line.low())
  inside = ends[first..ends.partition_point(end => end < line.high())]
  if line.from < line.to { copy inside } else { inside.reversed() }
}

// Lines with the same two ends gain the same corners. One that isn't listed gains none.
fn corners_by_line(icon: Icon, grid: Grid) -> Map<Line, List<Point>> {
  claim if succeeds {
    every line, corners in result { rules.may_gain(line, corners, icon, grid) }
  }

  scale = Scale { frame: icon.frame, grid }
  var found = Map<Line, List<Point>>(), gained = 0
  for track, lines in slanted_lines(icon).group_by(track_of) {
    invariant every line, corners in found { rules.may_gain(line, corners, icon, grid) }

    if lines.size == 1 { continue }
    for group in groups_along(track, lines) {
      ends = ends_of(group)
      if not is_bent(ends, scale) { continue }
      prove every line in group { lies_on(line, track) and rules.has_line(icon, line) }
      for line in group {
        corners = corners_in(line, ends)
        prove every corner in corners { rules.are_in_line(line.from, line.to, corner) } by {
          are_in_line(track, line.from, line.to, corner)
        }

        prove rules.lie_along(corners, line, group)
        gained += corners.size
        if gained > max_corners { fail TooMany { icon: icon.name } }
        found[line] = corners
      }
    }
  }

  found
}

// `gains` has the corners for each segment, and then those for the closing line.
fn with_corners(outline: Outline, gains: [List<Point>]) -> Outline {
  require gains.size == outline.kinds.size + 1
  claim rules.has_gained(outline, result, gains)

  var kinds = List<Kind>(), points: List<Point> = [outline.points[0]]
  var added = List<Size>(), at = 0
  for i, corners in gains {
    invariant at == rules.start_of(outline, min(i, outline.kinds.size))
    invariant kinds == range_list(0, i).flat_map(n => rules.kinds_for(outline, n, gains[n]))
    invariant points
      == [outline.points[0]]
        + range_list(0, i).flat_map(n => rules.points_for(outline, n, gains[n]))

    kinds.append(corners.map(_ => Kind.line))
    added.append(List.filled_by(corners.size, n => points.size + n))
    points.extend(corners)
    if outline.kinds.get(i) is some(kind) {
      kinds.push(kind)
      points.extend(outline.points[at + 1..at + 1 + kind.point_count])
      at += kind.point_count
    }
  }

  Outline { kinds, points, added }
}

pub fn add_to_icon(icon: Icon, grid: Grid) -> Icon {
  claim if succeeds { rules.hold_for_icon(icon, result, grid) }

  found = corners_by_line(icon, grid)
  outlines = icon.outlines.map(outline => {
    gains = lines_of(outline).map(segment => {
      if segment is some(line) and found.get(line) is some(corners) { copy corners } else { [] }
    })

    with_corners(outline, gains)
  })

  Icon { name: icon.name, frame: icon.frame, outlines, lost: icon.lost }
}

pub fn add_to_all(designs: [Icon], grid: Grid) -> List<Icon> {
  claim if succeeds { rules.hold_for_all(designs, result, grid) }

  designs.map(icon => add_to_icon(icon, grid))
}
