// Finds where an icon's outlines cancel each other, though one of its paths alone would fill there.
//
// It follows level rows across the icon's square. They're less than a hundredth of its width apart,
// so one of them runs through any hole that has to be found, for at least that length.

import ./design { Frame, Outline, Point }
import ./pack

// The rows cut the square into this many bands. Its top is row 0.
const bands = 101

// In icon widths, this is how far a crossing may be from its true place.
const tolerance = 1e-10

// A row counts once this much of it is in holes. That's half of what has to be found, and far more
// than the tolerance could open between edges that run together.
const least_length = 0.005

// How far down the square a point is, exactly. A band is twice the square's side in these units.
fn depth_of(point: Point, frame: Frame) -> Int { bands * frame.down(point.y) }

// A point as it's seen from a row. `x` is in icon widths from the square's left side.
data RowPoint { x: F64, below_row: F64 }

fn seen_from(row: Int, point: Point, frame: Frame) -> RowPoint {
  below_row = depth_of(point, frame) - 2 * frame.side() * row
  RowPoint { x: F64(frame.across(point.x)) / F64(2 * frame.side()), below_row: F64(below_row) }
}

// A point that's on the row counts as above it.
fn RowPoint.is_below(self) -> Bool { @below_row > 0.0 }

// The point that's this part of the way to the other.
fn RowPoint.toward(self, other: RowPoint, part: F64) -> RowPoint {
  RowPoint {
    x: @x + (other.x - @x) * part,
    below_row: @below_row + (other.below_row - @below_row) * part,
  }
}

// Whether it's within the tolerance of the line through these two, going straight across.
fn RowPoint.is_near_line(self, from: RowPoint, to: RowPoint) -> Bool {
  fall = to.below_row - from.below_row
  cross = (@x - from.x) * fall - (@below_row - from.below_row) * (to.x - from.x)
  cross.abs() < tolerance * fall.abs()
}

// An edge of this path crosses the row. Beyond the square, that's put on the nearer side.
data Crossing { x: F64, path: Size, is_downward: Bool }

fn add_line(edit found: List<Crossing>, path: Size, from: RowPoint, to: RowPoint) {
  if from.is_below() == to.is_below() { return }
  x = from.toward(to, from.below_row / (from.below_row - to.below_row)).x
  found.push(Crossing { x: x.clamp(0.0, 1.0), path, is_downward: to.is_below() })
}

// Halves a cubic curve until each part is clear of the row, or as good as a line.
fn add_curve(
  edit found: List<Crossing>,
  path: Size,
  a: RowPoint,
  b: RowPoint,
  c: RowPoint,
  d: RowPoint,
) {
  if [b, c, d].all(point => point.is_below() == a.is_below()) { return }
  (left, right) = (min(min(a.x, b.x), min(c.x, d.x)), max(max(a.x, b.x), max(c.x, d.x)))
  width_in_square = min(right, 1.0) - max(left, 0.0)
  if width_in_square < tolerance or (b.is_near_line(a, d) and c.is_near_line(a, d)) {
    add_line(edit found, path, a, d)
    return
  }

  (ab, bc, cd) = (a.toward(b, 0.5), b.toward(c, 0.5), c.toward(d, 0.5))
  (abc, bcd) = (ab.toward(bc, 0.5), bc.toward(cd, 0.5))
  middle = abc.toward(bcd, 0.5)
  add_curve(edit found, path, a, ab, abc, middle)
  add_curve(edit found, path, middle, bcd, cd, d)
}

// An edge of this path, with its points. It crosses no row outside `first_row..end_row`.
data Border { path: Size, points: List<Point>, first_row: Int, end_row: Int }

fn Border.new(path: Size, take points: List<Point>, frame: Frame) -> Border {
  rows = points.map(point => depth_of(point, frame).ceil_div(2 * frame.side()))
  first_row = rows.min() else panic("an edge has points")
  end_row = rows.max() else panic("an edge has points")
  Border { path, points, first_row, end_row }
}

fn borders_of(paths: [List<Outline>], frame: Frame) -> List<Border> {
  var borders = List<Border>()
  for path, outlines in paths {
    for outline in outlines {
      for edge in pack.edges(outline.kinds) {
        borders.push(Border(path, edge.points_in(outline.points), frame))
      }
    }
  }

  borders
}

// In order from left to right.
fn crossings_of(borders: [Border], frame: Frame, row: Int) -> List<Crossing> {
  var found = List<Crossing>()
  for border in borders {
    if not (border.first_row <= row < border.end_row) { continue }
    match border.points.map(point => seen_from(row, point, frame)) {
      [a, b] => add_line(edit found, border.path, a, b)
      [a, b, c] => {
        add_curve(edit found, border.path, a, b.toward(a, 1.0 / 3.0), b.toward(c, 1.0 / 3.0), c)
      }
      [a, b, c, d] => add_curve(edit found, border.path, a, b, c, d)
      else => panic("an edge has two to four points")
    }
  }

  found.sort_by(crossing => crossing.x)
  found
}

// How much of a row is filled by some path alone, but not by them all together.
fn length_in_holes(crossings: [Crossing], path_count: Size) -> F64 {
  var windings = List.filled(path_count, 0), total_winding = 0, paths_filling = 0
  var at = 0.0, length = 0.0
  for crossing in crossings {
    if total_winding == 0 and paths_filling > 0 { length += crossing.x - at }
    at = crossing.x

    step = if crossing.is_downward { 1 } else { -1 }
    total_winding += step
    edit winding = windings[crossing.path]
    if winding == 0 { paths_filling += 1 }
    winding += step
    if winding == 0 { paths_filling -= 1 }
  }

  length
}

// The paths are as they'll be written, with any reversing done.
pub fn are_left_by(paths: [List<Outline>], frame: Frame) -> Bool {
  if paths.size < 2 { return false }
  borders = borders_of(paths, frame)
  any row in 1..bands {
    length_in_holes(crossings_of(borders, frame, row), paths.size) >= least_length
  }
}
