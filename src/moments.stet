// Measures exactly what an outline fills.
//
// By Green's theorem, the integral of x^(a+1) y^b dy along an outline is a fixed multiple of the
// integral of x^a y^b over what it fills, with each place weighed by its winding number. So if it
// fills nothing, all of these moments are 0. The area alone (a = b = 0) is also 0 for an hourglass,
// whose halves wind opposite ways, so the moments up to a + b = 2 are kept too.

import ./pack { Outline, Point }

pub type Moments { pub readonly values: [i128; 6] = [0; 6] }

pub fn Moments.zero() -> Moments { Moments {} }

pub spec fn Moments.undoes(self, other: Moments) -> Bool {
  every k in 0..6 { @values[k] + other.values[k] == 0 }
}

pub spec fn add_up_to_nothing(measures: [Moments]) -> Bool {
  every k in 0..6 { measures.sum(measure => measure.values[k]) == 0 }
}

pub fn Moments.negated(self) -> Moments {
  claim result.undoes(self)

  var opposite = Moments.zero()
  for i, value in @values { opposite.values[i] = -value }
  opposite
}

pub fn Moments.add(edit self, other: Moments) {
  claim every k in 0..6 { @values[k] == (old @values)[k] + other.values[k] }

  for i, value in other.values { @values[i] += value }
}

// The coefficients of 1, t, t^2 and so on.
type Polynomial = List<i128>

// One coordinate of a segment, as t goes from 0 to 1.
fn bezier(controls: [Int]) -> Polynomial {
  match controls {
    [a, b] => [a, b - a]
    [a, b, c] => [a, 2 * (b - a), a - 2 * b + c]
    [a, b, c, d] => [a, 3 * (b - a), 3 * (a - 2 * b + c), d - a + 3 * (b - c)]
    else => panic("a segment has two to four points")
  }
}

fn derivative(p: Polynomial) -> Polynomial { List.filled_by(p.size - 1, i => p[i + 1] * (i + 1)) }

fn product(p: Polynomial, q: Polynomial) -> Polynomial {
  var terms = List.filled(p.size + q.size - 1, i128(0))
  for i, a in p {
    for j, b in q { terms[i + j] += a * b }
  }

  terms
}

// No integrand is past t^11, so scaling by the least common multiple of 1 to 12 keeps this whole.
fn scaled_integral(p: Polynomial) -> i128 {
  var total: i128 = 0
  for power, coefficient in p { total += coefficient * (27_720 / (power + 1)) }
  total
}

fn of_segment(points: [Point]) -> Moments {
  x = bezier(points.map(point => point.x))
  y = bezier(points.map(point => point.y))
  area = product(x, derivative(y))
  by_x = product(area, x)
  by_y = product(area, y)
  integrands = [area, by_x, by_y, product(by_x, x), product(by_x, y), product(by_y, y)]

  var measured = Moments.zero()
  for i, integrand in integrands { measured.values[i] = scaled_integral(integrand) }
  measured
}

pub fn of_outline(outline: Outline) -> Moments {
  points = outline.points
  var total = of_segment([points[points.size - 1], points[0]])
  for span in pack.spans(outline.kinds) { total.add(of_segment(points[span.first..span.last + 1])) }
  total
}
