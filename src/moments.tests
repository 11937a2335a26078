import ./samples { Sketch, outline, polygon }

fn area_of(shape: Outline) -> i128 { of_outline(shape).values[0] / 27_720 }

test "known areas" {
  expect area_of(polygon([(1, 1), (5, 1), (5, 4), (1, 4)])) == 12
  expect area_of(polygon([(1, 1), (1, 4), (5, 4), (5, 1)])) == -12

  // An arch fills 2/3 of its box if it's a parabola, and 3/5 of its controls' box if it's this
  // cubic.
  expect area_of(outline([:quadratic], [(6, 0), (3, 8), (0, 0)])) == 16
  expect area_of(outline([:cubic], [(5, 0), (5, 4), (0, 4), (0, 0)])) == 12
}

test "an outline that goes back the way it came has no moments" (sketch: Sketch<Point>) {
  out = sketch.outline(point => point)
  there_and_back = Outline {
    kinds: out.kinds + out.kinds.reversed(),
    points: out.points + out.points.reversed()[1..],
  }

  expect of_outline(there_and_back) == Moments.zero()
}

// Multiples of 8 keep a cubic's halves on the grid.
test "nor does one that comes back along the same curve in two halves" (xs: [i8; 4], ys: [i8; 4]) {
  (x, y) = (there_and_back_in_halves(xs), there_and_back_in_halves(ys))
  shape = outline([:cubic, :cubic, :cubic], List.filled_by(10, i => (x[i], y[i])))
  expect of_outline(shape) == Moments.zero()
}

fn there_and_back_in_halves(controls: [i8; 4]) -> List<Int> {
  [a, b, c, d] = controls.map(control => 8 * Int(control)) else panic("a cubic has four points")
  middle = (a + 3 * b + 3 * c + d) / 8
  [a, b, c, d, (c + d) / 2, (b + 2 * c + d) / 4, middle, (a + 2 * b + c) / 4, (a + b) / 2, a]
}

test "an hourglass and a figure of eight have no net area, but do fill something" {
  shape = each(
    polygon([(0, 0), (4, 0), (0, 4), (4, 4)]),
    outline([:cubic, :cubic], [(0, 0), (5, 5), (5, -5), (0, 0), (-5, 5), (-5, -5), (0, 0)]),
  )

  expect area_of(shape) == 0 and of_outline(shape) != Moments.zero()
}
