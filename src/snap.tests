import ./design { max_length, unit }
import ./samples { polygon }

const half = unit / 2

fn icon_of(points: [(Int, Int)], frame: Frame = Frame.square(24 * unit)) -> design.Icon {
  outline = design.Outline {
    kinds: List.filled(points.size - 1, pack.Kind.line),
    points: points.map(((x, y)) => design.Point { x, y }),
  }

  design.Icon { name: "a", frame, outlines: [outline] }
}

test "a tie goes to the even line, on both sides of zero" {
  scale = Scale { frame: Frame.square(24 * unit), grid: 24 }
  expect [-5, -3, -1, 1, 3, 5].map(n => scale.column(n * half)) == [-2, -2, 0, 0, 2, 2]
  expect scale.column(half + 1) == 1 and scale.column(-half - 1) == -1
}

test "a shape that's all ties stays symmetric" {
  expect snap_icon(
    icon_of([(5 * half, half), (43 * half, half), (12 * unit, 47 * half)]),
    24,
  ).outlines == [polygon([(2, 0), (22, 0), (12, 24)])]
}

// Quarters of a unit make a tie of one length in four, on a grid of 24.
type Quarters = Int where -100 <= it <= 200
type SmallGrid = Int where 2 <= it <= 96 and it % 2 == 0

test "a point and its images in the center lines and diagonals stay mirrored" (
  x: Quarters,
  y: Quarters,
  other_grid: SmallGrid,
) {
  images = [(x, y), (96 - x, y), (x, 96 - y), (y, x), (96 - y, 96 - x)]
  icon = icon_of(images.map(((across, down)) => (across * unit / 4, down * unit / 4)))
  for grid in [24, other_grid] {
    points = snap_icon(icon, grid).outlines[0].points.map(point => (point.x, point.y))
    (a, b) = points[0]
    expect points == [(a, b), (grid - a, b), (a, grid - b), (b, a), (grid - b, grid - a)]
  }
}

test "a frame is centered in the smallest square around it" {
  wide = Frame { left: 10 * unit, top: -20 * unit, width: 24 * unit, height: 12 * unit }
  expect snap_icon(icon_of([(10 * unit, -20 * unit), (34 * unit, -8 * unit)], wide), 24).outlines
    == [polygon([(0, 6), (24, 18)])]

  tall = Frame { ..wide, width: 6 * unit }
  expect snap_icon(icon_of([(10 * unit, -20 * unit), (16 * unit, -8 * unit)], tall), 24).outlines
    == [polygon([(6, 0), (18, 24)])]
}

type Extent = Int where 1 <= it <= 40

// These frames are a few billionths across, so that half of one shows.
test "a point and its image in a frame's center stay mirrored, whatever its margins" (
  corner: (Quarters, Quarters),
  size: (Extent, Extent),
  x: Quarters,
  y: Quarters,
  grid: SmallGrid,
) {
  frame = Frame { left: corner.0, top: corner.1, width: size.0, height: size.1 }
  image = (2 * frame.left + frame.width - x, 2 * frame.top + frame.height - y)
  points = snap_icon(icon_of([(x, y), image], frame), grid).outlines[0].points
  expect points[0].x + points[1].x == grid and points[0].y + points[1].y == grid
}

// NOTES.md promises neither of these.
test "a mirror between grid lines, or on another slant, can be lost" {
  // These are mirrored about x = 2.5, where the image of (2, 0) is (3, 0).
  expect snap_icon(icon_of([(3 * half, 0), (7 * half, 0)]), 24).outlines
    == [polygon([(2, 0), (4, 0)])]

  // These are mirrored about y = x + 1, where the image of (0, 4) is (3, 1).
  expect snap_icon(icon_of([(half, 4 * unit), (3 * unit, 3 * half)]), 24).outlines
    == [polygon([(0, 4), (3, 2)])]
}

test "the largest lengths don't overflow" {
  expect Scale { frame: Frame.square(1), grid: 32766 }.column(-max_length) == -max_length * 32766
  expect Scale { frame: Frame.square(max_length), grid: 32766 }.column(max_length) == 32766

  far = Scale {
    frame: Frame { left: -max_length, top: max_length, width: 1, height: 1 },
    grid: 32766,
  }

  expect far.column(max_length) == 2 * max_length * 32766
  expect far.row(-max_length) == -2 * max_length * 32766

  thin = Frame { left: -max_length, width: 1, height: max_length }
  expect Scale { frame: thin, grid: 32766 }.column(max_length) == 81915
}

test "a point may be outside the icon, as far as the format reaches" {
  expect snap_icon(icon_of([(32767 * unit, -32768 * unit)]), 24).outlines
    == [polygon([(32767, -32768)])]
  expect snap_icon(icon_of([each((32768 * unit, 0), (0, -32769 * unit))]), 24) fails OutOfRange {
    icon: "a",
  }
}
