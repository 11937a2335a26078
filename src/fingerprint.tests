import ./samples { Sketch, outline, polygon }

// Multiples of 12 keep each spelling's points on the grid, and these reach nearly to its edges.
type Twelfth = Int where -2730 <= it <= 2730
type Spot = (Twelfth, Twelfth)

// Each point of the outline is a mix of the three spots, by weights that add up to 12.
fn measure_mix(kinds: [pack.Kind], spots: [Spot; 3], mixes: [(Int, Int, Int)]) -> Fingerprint {
  [(ax, ay), (bx, by), (cx, cy)] = spots
  points = mixes.map(((a, b, c)) => (a * ax + b * bx + c * cx, a * ay + b * by + c * cy))
  of_outline(outline(kinds, points))
}

test "a quadratic measures the same as a cubic, or in two halves" (spots: [Spot; 3]) {
  whole = measure_mix([:quadratic], spots, [(12, 0, 0), (0, 12, 0), (0, 0, 12)])
  expect measure_mix([:cubic], spots, [(12, 0, 0), (4, 8, 0), (0, 8, 4), (0, 0, 12)]) == whole

  halves = [(12, 0, 0), (6, 6, 0), (3, 6, 3), (0, 6, 6), (0, 0, 12)]
  expect measure_mix([:quadratic, :quadratic], spots, halves) == whole
}

test "a straight edge measures the same as a curve, or in two parts" (spots: [Spot; 3]) {
  a = (12, 0, 0)
  b = (0, 12, 0)
  c = (0, 0, 12)
  triangle = measure_mix([:line, :line], spots, [a, b, c])
  expect measure_mix([:quadratic, :line], spots, [a, (11, 1, 0), b, c]) == triangle
  expect measure_mix([:line, :cubic], spots, [a, b, c, b, c]) == triangle
  expect measure_mix([:line, :line, :line], spots, [b, c, (5, 0, 7), a]) == triangle
}

test "an outline that goes back the way it came measures 0" (sketch: Sketch<Point>) {
  out = sketch.outline(point => point)
  there_and_back = Outline {
    kinds: out.kinds + out.kinds.reversed(),
    points: out.points + out.points.reversed()[1..],
  }

  expect of_outline(there_and_back) == 0
}

// Multiples of 8 keep a cubic's halves on the grid.
test "a curve that comes back along itself in two halves measures 0" (xs: [i8; 4], ys: [i8; 4]) {
  (x, y) = (there_and_back_in_halves(xs), there_and_back_in_halves(ys))
  shape = outline([:cubic, :cubic, :cubic], List.filled_by(10, i => (x[i], y[i])))
  expect of_outline(shape) == 0
}

fn there_and_back_in_halves(controls: [i8; 4]) -> List<Int> {
  [a, b, c, d] = controls.map(control => 8 * Int(control)) else panic("a cubic has four points")
  middle = (a + 3 * b + 3 * c + d) / 8
  [a, b, c, d, (c + d) / 2, (b + 2 * c + d) / 4, middle, (a + 2 * b + c) / 4, (a + b) / 2, a]
}

test "an hourglass and a figure of eight have no net area, but do fill something" {
  shape = each(
    polygon([(0, 0), (4, 0), (0, 4), (4, 4)]),
    outline([:cubic, :cubic], [(0, 0), (5, 5), (5, -5), (0, 0), (-5, 5), (-5, -5), (0, 0)]),
  )

  expect of_outline(shape) != 0
}

// Each has the ends of the others, and among them are straight curves, loops and cusps.
test "cubics between the same ends measure the same only if they're the same, or both straight" {
  end = each((0, 0), (1, 0), (2, 1))
  var seen = Set<Fingerprint>()
  for code in 0..5.pow(4) {
    [a, b, c, d] = [1, 5, 25, 125].map(place => code / place % 5 - 2) else panic("there are four")
    shape = outline([:cubic], [(0, 0), (a, b), (c, d), end])
    is_straight = a * d == b * c and a * end.1 == b * end.0 and c * end.1 == d * end.0
    measured = of_outline(shape)
    expect (measured == 0) == is_straight
    expect is_straight or not seen.has(measured)
    seen.add(measured)
  }
}

// The curve is u * t^2 + v * t^3, which has a cusp where t is 0.
fn cusped(u: (Int, Int), v: (Int, Int), from: Int, to: Int) -> List<(Int, Int)> {
  [(from, from, from), (from, from, to), (from, to, to), (to, to, to)].map(((a, b, c)) => {
    (square, cube) = (a * b + b * c + a * c, 3 * a * b * c)
    (u.0 * square + v.0 * cube, u.1 * square + v.1 * cube)
  })
}

type Time = Int where -3 <= it <= 3

test "a curve with a cusp measures the same wherever it's cut" (
  u: (i8, i8),
  v: (i8, i8),
  cut: Time,
) {
  (start, end) = each((-1, 2), (0, 3), (-3, 0))
  (before, after) = (cusped(u, v, start, cut), cusped(u, v, cut, end))
  expect of_outline(outline([:cubic, :cubic], before + after[1..]))
    == of_outline(outline([:cubic], cusped(u, v, start, end)))
}

test "different curves that leave one cusp in the same direction are told apart there" {
  (gentle, steep) = (cusped((1, 0), (0, 1), 0, 1), cusped((1, 0), (0, 2), 0, 1))
  starts = [gentle, steep].map(points => hash_of_start(outline([:cubic], points).points))
  expect starts[0] != starts[1]
}

test "the largest curves don't overflow" {
  low = (-32768, -32768)
  high = (32767, 32767)
  controls: List<(Int, Int)> = each([high, low], [low, high])
  expect of_outline(outline([:cubic], [low] + controls + [(-32768, 32767)])) != 0
}
