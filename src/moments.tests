import ./samples { Sketch, outline, polygon }

fn area_of(shape: Outline) -> i128 { of_outline(shape).values[0] / 27_720 }

test "known areas" {
  expect area_of(polygon([(1, 1), (5, 1), (5, 4), (1, 4)])) == 12
  expect area_of(polygon([(1, 1), (1, 4), (5, 4), (5, 1)])) == -12

  // An arch fills 2/3 of its box if it's a parabola, and 3/5 of its controls' box if it's this
  // cubic.
  expect area_of(outline([:quadratic], [(6, 0), (3, 8), (0, 0)])) == 16
  expect area_of(outline([:cubic], [(5, 0), (5, 4), (0, 4), (0, 0)])) == 12
}

// The integral of t^power from low to high, times power + 1.
fn spread(low: Int, high: Int, power: Int) -> i128 {
  i128(high.pow(power + 1)) - low.pow(power + 1)
}

test "all six moments of any box are those that calculus gives" (a: Point, b: Point) {
  measured = of_outline(polygon([(a.x, a.y), (b.x, a.y), (b.x, b.y), (a.x, b.y)]))
  for k, (x_power, y_power) in [(0, 0), (1, 0), (0, 1), (2, 0), (1, 1), (0, 2)] {
    expect measured.values[k] * (y_power + 1)
      == 27_720 * spread(a.x, b.x, x_power) * spread(a.y, b.y, y_power)
  }
}

// Multiples of 12 keep each spelling's points on the grid, and these reach nearly to its edges.
type Twelfth = Int where -2730 <= it <= 2730
type Spot = (Twelfth, Twelfth)

// Each point of the outline is a mix of the three spots, by weights that add up to 12.
fn measure_mix(kinds: [pack.Kind], spots: [Spot; 3], mixes: [(Int, Int, Int)]) -> Moments {
  [(ax, ay), (bx, by), (cx, cy)] = spots
  points = mixes.map(((a, b, c)) => (a * ax + b * bx + c * cx, a * ay + b * by + c * cy))
  of_outline(outline(kinds, points))
}

test "a quadratic measures the same as a cubic, or in two halves" (spots: [Spot; 3]) {
  whole = measure_mix([:quadratic], spots, [(12, 0, 0), (0, 12, 0), (0, 0, 12)])
  expect measure_mix([:cubic], spots, [(12, 0, 0), (4, 8, 0), (0, 8, 4), (0, 0, 12)]) == whole

  halves = [(12, 0, 0), (6, 6, 0), (3, 6, 3), (0, 6, 6), (0, 0, 12)]
  expect measure_mix([:quadratic, :quadratic], spots, halves) == whole
}

test "a straight edge measures the same as a curve, or in two parts" (spots: [Spot; 3]) {
  a = (12, 0, 0)
  b = (0, 12, 0)
  c = (0, 0, 12)
  triangle = measure_mix([:line, :line], spots, [a, b, c])
  expect measure_mix([:quadratic, :line], spots, [a, (11, 1, 0), b, c]) == triangle
  expect measure_mix([:line, :cubic], spots, [a, b, c, b, c]) == triangle
  expect measure_mix([:line, :line, :line], spots, [b, c, (5, 0, 7), a]) == triangle
}

test "an outline that goes back the way it came has no moments" (sketch: Sketch<Point>) {
  out = sketch.outline(point => point)
  there_and_back = Outline {
    kinds: out.kinds + out.kinds.reversed(),
    points: out.points + out.points.reversed()[1..],
  }

  expect of_outline(there_and_back) == Moments.zero()
}

// Multiples of 8 keep a cubic's halves on the grid.
test "nor does one that comes back along the same curve in two halves" (xs: [i8; 4], ys: [i8; 4]) {
  (x, y) = (there_and_back_in_halves(xs), there_and_back_in_halves(ys))
  shape = outline([:cubic, :cubic, :cubic], List.filled_by(10, i => (x[i], y[i])))
  expect of_outline(shape) == Moments.zero()
}

fn there_and_back_in_halves(controls: [i8; 4]) -> List<Int> {
  [a, b, c, d] = controls.map(control => 8 * Int(control)) else panic("a cubic has four points")
  middle = (a + 3 * b + 3 * c + d) / 8
  [a, b, c, d, (c + d) / 2, (b + 2 * c + d) / 4, middle, (a + 2 * b + c) / 4, (a + b) / 2, a]
}

test "an hourglass and a figure of eight have no net area, but do fill something" {
  shape = each(
    polygon([(0, 0), (4, 0), (0, 4), (4, 4)]),
    outline([:cubic, :cubic], [(0, 0), (5, 5), (5, -5), (0, 0), (-5, 5), (-5, -5), (0, 0)]),
  )

  expect area_of(shape) == 0 and of_outline(shape) != Moments.zero()
}
