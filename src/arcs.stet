// Turns an elliptical arc into cubic curves.
//
// Each new point is the middle of the arc's ends, plus some of its chord, plus some of its bulge,
// which is where the chord goes in a quarter turn round the ellipse. How much of each depends only
// on the arc's angle. The bulge and the angle come from whole numbers, so an arc's other spellings,
// its reverse and its mirror images all give the same floats, apart from their signs and axes.

import big { Integer }
import ./design { Length, Point, unit }

const max_degrees = 95.0

// `rotation` is in billionths of a degree, and clockwise is as on the screen.
pub data Arc {
  from: Point,
  to: Point,
  x_radius: Length,
  y_radius: Length,
  rotation: Length,
  is_large: Bool,
  is_clockwise: Bool,
}

// Near a half turn, the angle rests on the square root of a tiny difference. With this many bits,
// radii that just reach give the same floats as radii that had to grow.
const bits = 192

const scaled_pi = Integer.parse_radix("3243f6a8885a308d313198a2e03707344a4093822299f31d0", 16, 49)
  else panic("pi is misspelled")

fn divided(n: Integer, divisor: Int) -> Integer {
  n.div_rounded(Integer.from_int(divisor), :half_even) else panic("no divisor is 0")
}

// Returns the cosine and the sine, times 2 ^ bits, by their series.
fn cosine_and_sine(angle: Int) -> (Integer, Integer) {
  radians = divided(scaled_pi.mul_int(angle), 180 * unit)
  var cosine = Integer.from_int(0), sine = Integer.from_int(0)
  var term = Integer.from_int(1).shl(bits), n = 0
  while not term.is_zero() {
    signed = if n % 4 < 2 { copy term } else { term.neg() }
    if n % 2 == 0 { cosine = cosine.add(signed) } else { sine = sine.add(signed) }
    n += 1
    term = divided(term.mul(radians).shr(bits), n)
  }

  (cosine, sine)
}

// A vector of any length along the ellipse's x axis. Mirrored axes get exactly mirrored ones.
fn axis(rotation: Int) -> (Integer, Integer) {
  angle = rotation.floor_mod(180 * unit)
  if angle > 90 * unit {
    (x, y) = axis(180 * unit - angle)
    return (x.neg(), y)
  }

  if angle > 45 * unit {
    (x, y) = axis(90 * unit - angle)
    return (y, x)
  }

  if angle == 0 { return (Integer.from_int(1), Integer.from_int(0)) }
  if angle == 45 * unit { return (Integer.from_int(1), Integer.from_int(1)) }
  cosine_and_sine(angle)
}

fn ratio(above: Integer, below: Integer) -> F64 {
  above.divide_to_float(below) else panic("the radii aren't 0, and all lengths are in range")
}

// The sine and the cosine are of half the arc's angle.
data Shape { sine: F64, cosine: F64, bulge_x: F64, bulge_y: F64 }

fn Arc.shape(self) -> Shape {
  (chord_x, chord_y) = (@to.x - @from.x, @to.y - @from.y)
  (axis_x, axis_y) = axis(@rotation)
  radii = Integer.from_int(@x_radius).mul_int(@y_radius)
  scale = radii.mul(axis_x.pow(2).add(axis_y.pow(2)))

  // The chord on the circle, where a diameter's square is `diameter_squared`.
  u = axis_x.mul_int(chord_x).add(axis_y.mul_int(chord_y)).mul_int(@y_radius)
  v = axis_x.mul_int(chord_y).sub(axis_y.mul_int(chord_x)).mul_int(@x_radius)
  (chord_squared, diameter_squared) = (u.pow(2).add(v.pow(2)), scale.mul(radii).mul_int(4))

  // Turn that a quarter, and stretch it back.
  turn = if @is_clockwise { 1 } else { -1 }
  (along, across) = (v.mul_int(turn * @x_radius), u.mul_int(-turn * @y_radius))
  bulge_x = ratio(axis_x.mul(along).sub(axis_y.mul(across)), scale)
  bulge_y = ratio(axis_y.mul(along).add(axis_x.mul(across)), scale)

  // Radii that are too small grow until the chord is a diameter.
  slack = diameter_squared.sub(chord_squared)
  if slack.sign() <= 0 { return Shape { sine: 1.0, cosine: 0.0, bulge_x, bulge_y } }

  sine = ratio(chord_squared, diameter_squared).sqrt()
  cosine = ratio(slack, diameter_squared).sqrt()
  Shape { sine, cosine: if @is_large { -cosine } else { cosine }, bulge_x, bulge_y }
}

// Returns (sum + offset) / 2, rounded, or none if it's out of range. A tie goes the way of the
// offset, so that it's mirrored when that is, and with no offset to the even length.
fn halved(sum: Int, offset: F64) -> Length? {
  whole = try offset.abs().floor().to_int(0, 4 * design.max_length)
  distance = whole + (sum + whole).floor_mod(2)
  is_above = if offset == 0.0 { (sum + distance) % 4 == 0 } else { offset > 0.0 }
  Length.of(if is_above { (sum + distance) / 2 } else { (sum - distance) / 2 })
}

// Returns the point that's `reach` radii along the tangent, where the circle's angle from the
// middle of the arc has this sine and cosine.
fn Arc.point(self, shape: Shape, sine: F64, cosine: F64, reach: F64) -> Point? {
  of_chord = (sine + reach * cosine) / shape.sine
  of_bulge = ((cosine - shape.cosine) - reach * sine) / shape.sine
  Point {
    x: try halved(@from.x + @to.x, of_chord * F64(@to.x - @from.x) + of_bulge * shape.bulge_x),
    y: try halved(@from.y + @to.y, of_chord * F64(@to.y - @from.y) + of_bulge * shape.bulge_y),
  }
}

// Returns each curve's two control points and its end, or none if one of them is out of range.
pub fn Arc.curve_points(self) -> List<Point>? {
  require @from != @to, @x_radius > 0, @y_radius > 0

  shape = @shape()
  half_angle = shape.sine.atan2(shape.cosine)
  count = (2.0 * half_angle.to_degrees() / max_degrees).ceil().to_int(1, 4)
    else panic("an arc turns by more than nothing, and by a full turn at most")
  reach = 4.0 / 3.0 * (half_angle / F64(2 * count)).tan()

  var points: List<Point> = [try @point(shape, -shape.sine, shape.cosine, reach)]
  for joint in 1..count {
    angle = half_angle * F64(2 * joint - count) / F64(count)
    (sine, cosine) = (angle.abs().sin().copysign(angle), angle.abs().cos())
    for along in [-reach, 0.0, reach] { points.push(try @point(shape, sine, cosine, along)) }
  }

  points.extend([try @point(shape, shape.sine, shape.cosine, -reach), @to])
  points
}
