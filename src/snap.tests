import ./design { max_length, unit }
import ./samples { polygon }

const half = unit / 2

fn icon_of(points: [(Int, Int)]) -> design.Icon {
  outline = design.Outline {
    kinds: List.filled(points.size - 1, pack.Kind.line),
    points: points.map(((x, y)) => design.Point { x, y }),
  }

  design.Icon { name: "a", width: 24 * unit, outlines: [outline] }
}

test "a tie goes to the even line, on both sides of zero" {
  scale = Scale { width: 24 * unit, grid: 24 }
  expect [-5, -3, -1, 1, 3, 5].map(n => scale.nearest_line(n * half)) == [-2, -2, 0, 0, 2, 2]
  expect scale.nearest_line(half + 1) == 1 and scale.nearest_line(-half - 1) == -1
}

test "a shape that's all ties stays symmetric" {
  expect snap_icon(
    icon_of([(5 * half, half), (43 * half, half), (12 * unit, 47 * half)]),
    24,
  ).outlines == [polygon([(2, 0), (22, 0), (12, 24)])]
}

test "the largest lengths don't overflow" {
  expect Scale { width: 1, grid: 32766 }.nearest_line(-max_length) == -max_length * 32766
  expect Scale { width: max_length, grid: 32766 }.nearest_line(max_length) == 32766
}

test "a point may be outside the icon, as far as the format reaches" {
  expect snap_icon(icon_of([(32767 * unit, -32768 * unit)]), 24).outlines
    == [polygon([(32767, -32768)])]
  expect snap_icon(icon_of([each((32768 * unit, 0), (0, -32769 * unit))]), 24) fails OutOfRange {
    icon: "a",
  }
}
