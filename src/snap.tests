import ./design { max_length, unit }
import ./samples { polygon }

const half = unit / 2

fn icon_of(points: [(Int, Int)]) -> design.Icon {
  outline = design.Outline {
    kinds: List.filled(points.size - 1, pack.Kind.line),
    points: points.map(((x, y)) => design.Point { x, y }),
  }

  design.Icon { name: "a", width: 24 * unit, outlines: [outline] }
}

test "a tie goes to the even line, on both sides of zero" {
  scale = Scale { width: 24 * unit, grid: 24 }
  expect [-5, -3, -1, 1, 3, 5].map(n => scale.nearest_line(n * half)) == [-2, -2, 0, 0, 2, 2]
  expect scale.nearest_line(half + 1) == 1 and scale.nearest_line(-half - 1) == -1
}

test "a shape that's all ties stays symmetric" {
  expect snap_icon(
    icon_of([(5 * half, half), (43 * half, half), (12 * unit, 47 * half)]),
    24,
  ).outlines == [polygon([(2, 0), (22, 0), (12, 24)])]
}

// Quarters of a unit make a tie of one length in four, on a grid of 24.
type Quarters = Int where -100 <= it <= 200
type SmallGrid = Int where 2 <= it <= 96 and it % 2 == 0

test "a point and its images in the center lines and diagonals stay mirrored" (
  x: Quarters,
  y: Quarters,
  other_grid: SmallGrid,
) {
  images = [(x, y), (96 - x, y), (x, 96 - y), (y, x), (96 - y, 96 - x)]
  icon = icon_of(images.map(((across, down)) => (across * unit / 4, down * unit / 4)))
  for grid in [24, other_grid] {
    points = snap_icon(icon, grid).outlines[0].points.map(point => (point.x, point.y))
    (a, b) = points[0]
    expect points == [(a, b), (grid - a, b), (a, grid - b), (b, a), (grid - b, grid - a)]
  }
}

// NOTES.md promises neither of these.
test "a mirror between grid lines, or on another slant, can be lost" {
  // These are mirrored about x = 2.5, where the image of (2, 0) is (3, 0).
  expect snap_icon(icon_of([(3 * half, 0), (7 * half, 0)]), 24).outlines
    == [polygon([(2, 0), (4, 0)])]

  // These are mirrored about y = x + 1, where the image of (0, 4) is (3, 1).
  expect snap_icon(icon_of([(half, 4 * unit), (3 * unit, 3 * half)]), 24).outlines
    == [polygon([(0, 4), (3, 2)])]
}

test "the largest lengths don't overflow" {
  expect Scale { width: 1, grid: 32766 }.nearest_line(-max_length) == -max_length * 32766
  expect Scale { width: max_length, grid: 32766 }.nearest_line(max_length) == 32766
}

test "a point may be outside the icon, as far as the format reaches" {
  expect snap_icon(icon_of([(32767 * unit, -32768 * unit)]), 24).outlines
    == [polygon([(32767, -32768)])]
  expect snap_icon(icon_of([each((32768 * unit, 0), (0, -32769 * unit))]), 24) fails OutOfRange {
    icon: "a",
  }
}
