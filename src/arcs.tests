import math { pi, tau }

fn at(x: Int, y: Int) -> Point { Point { x, y } }

fn circular(from: Point, to: Point, radius: Int) -> Arc {
  Arc {
    from,
    to,
    x_radius: radius,
    y_radius: radius,
    rotation: 0,
    is_large: false,
    is_clockwise: true,
  }
}

// From the start to the end.
fn course(arc: Arc) -> List<Point> {
  [arc.from] + (arc.curve_points() else panic("a test's arc is out of range"))
}

test "a quarter circle is one curve, with its points rounded to 9 places" {
  expect circular(at(10 * unit, 0), at(0, 10 * unit), 10 * unit).curve_points()
    == [at(10 * unit, 5_522_847_498), at(5_522_847_498, 10 * unit), at(0, 10 * unit)]
}

test "an arc gains a curve just past each 95 degrees" {
  (degrees, count) = each(
    (0.001, 1),
    (94.999, 1),
    (95.001, 2),
    (189.999, 2),
    (190.001, 3),
    (284.999, 3),
    (285.001, 4),
    (359.999, 4),
  )

  x = (degrees.to_radians().cos() * F64(unit)).round().to_int() else panic("it's small")
  y = (degrees.to_radians().sin() * F64(unit)).round().to_int() else panic("it's small")
  arc = Arc { ..circular(at(unit, 0), at(x, y), unit), is_large: degrees > 180.0 }
  expect course(arc).size == 1 + 3 * count
}

test "radii that just reach give the points of those that grow, whichever way round they go" {
  (x_radius, y_radius, degrees, to) = each(
    (5, 5, 17, at(6, 8)),
    (5, 10, 0, at(6, 16)),
    (7, 28, 30, at(16, 0)),
    (28, 7, 30, at(0, 16)),
    (5, 35, 45, at(14, 0)),
  )

  scale = each(1, 123_456_789, 1000 * unit + 1)
  arc = Arc {
    ..circular(at(0, 0), at(to.x * scale, to.y * scale), 1),
    x_radius,
    y_radius,
    rotation: degrees * unit,
  }

  is_large = each(false, true)
  expect course(Arc { ..arc, x_radius: x_radius * scale, y_radius: y_radius * scale, is_large })
    == course(arc)
}

test "a radius that's a billionth more than enough doesn't count as just reaching" {
  // The center is sqrt(2 * 50000 * 1e-9), or 0.01, below the chord.
  arc = circular(at(-50_000 * unit, 0), at(50_000 * unit, 0), 50_000 * unit + 1)
  expect course(arc)[3] == at(0, -49_999_990_000_001)
}

test "a tie that's level with the middle of the ends goes to the even billionth" {
  expect course(circular(at(0, 0), at(5, 0), 1))[3] == at(2, -3)
  expect course(circular(at(0, 0), at(7, 0), 1))[3] == at(4, -4)
}

test "an arc that leaves the range of lengths has no points" {
  arc = circular(at(0, 0), at(1, 0), design.max_length)
  expect course(arc).size == 4 and Arc { ..arc, is_large: true }.curve_points() is none
}

test "any arc has points or is out of range" (arc: Arc) {
  if arc.from != arc.to and arc.x_radius > 0 and arc.y_radius > 0 { _ = arc.curve_points() }
}

type Small = Int where -12 <= it <= 12
type Radius = Int where 1 <= it <= 12
type Rotation = Int where -720_000 <= it <= 720_000

// At the smallest scale, many points are halfway between billionths.
table Magnitude | scale: Int {
  tiny          | 1
  usual         | 1_000_000_000
  ragged        | 987_654_321
  huge          | 199_999_999_999
}

data Sample {
  from: (Small, Small),
  to: (Small, Small),
  radii: (Radius, Radius),
  rotation: Rotation,
  is_round_rotation: Bool,
  is_large: Bool,
  is_clockwise: Bool,
}

fn Sample.arc(self, magnitude: Magnitude) -> Arc? {
  if @from == @to { return none }
  scale = magnitude.scale
  Arc {
    from: at(@from.0 * scale, @from.1 * scale),
    to: at(@to.0 * scale, @to.1 * scale),
    x_radius: @radii.0 * scale,
    y_radius: @radii.1 * scale,
    rotation: if @is_round_rotation { @rotation % 24 * 15 * unit } else { @rotation * unit / 1000 },
    is_large: @is_large,
    is_clockwise: @is_clockwise,
  }
}

test "an arc gets the same points however it's spelled, and in either direction" (sample: Sample) {
  for magnitude in Magnitude.all {
    arc = sample.arc(magnitude) else return
    points = course(arc)
    reverse = Arc { ..arc, from: arc.to, to: arc.from, is_clockwise: not arc.is_clockwise }
    expect course(reverse) == points.reversed()
    expect course(Arc { ..arc, rotation: arc.rotation - 180 * unit }) == points

    turned = Arc { ..arc, rotation: arc.rotation + 90 * unit }
    expect course(Arc { ..turned, x_radius: arc.y_radius, y_radius: arc.x_radius }) == points

    circle = Arc { ..arc, y_radius: arc.x_radius }
    expect course(circle) == course(Arc { ..circle, rotation: 0 })
  }
}

table Mirror | degrees: Int {
  horizontal | 0
  falling    | 45
  vertical   | 90
  rising     | 135
}

fn Mirror.image(self, shift: Int, point: Point) -> Point {
  match self {
    :horizontal => at(point.x, shift - point.y)
    :falling => at(point.y + shift, point.x - shift)
    :vertical => at(shift - point.x, point.y)
    :rising => at(shift - point.y, shift - point.x)
  }
}

fn Mirror.arc_image(self, shift: Int, arc: Arc) -> Arc {
  Arc {
    ..arc,
    from: @image(shift, arc.from),
    to: @image(shift, arc.to),
    rotation: 2 * @degrees * unit - arc.rotation,
    is_clockwise: not arc.is_clockwise,
  }
}

fn is_half_off_middle(arc: Arc, point: Point) -> Bool {
  (2 * point.x - arc.from.x - arc.to.x).abs() == 1
    or (2 * point.y - arc.from.y - arc.to.y).abs() == 1
}

test "mirrored arcs get mirrored points" (sample: Sample, half_shift: i32) {
  (even, odd) = (2 * Int(half_shift), 2 * Int(half_shift) + 1)
  for magnitude in Magnitude.all {
    arc = sample.arc(magnitude) else return
    points = course(arc)
    for mirror in Mirror.all {
      expect course(mirror.arc_image(even, arc)) == points.map(point => mirror.image(even, point))

      // NOTES.md has this one exception.
      for i, image in course(mirror.arc_image(odd, arc)) {
        expect image == mirror.image(odd, points[i]) or is_half_off_middle(arc, points[i])
      }
    }
  }
}

// Finds the center and the angles as the SVG standard's notes do, and doesn't round.
fn plain_course(arc: Arc) -> List<(F64, F64)> {
  rotation = (F64(arc.rotation) / F64(unit)).to_radians()
  (cos, sin) = (rotation.cos(), rotation.sin())
  (half_x, half_y) = (F64(arc.from.x - arc.to.x) / 2.0, F64(arc.from.y - arc.to.y) / 2.0)
  (x, y) = (cos * half_x + sin * half_y, cos * half_y - sin * half_x)
  excess = (x / F64(arc.x_radius)).powi(2) + (y / F64(arc.y_radius)).powi(2)
  growth = max(1.0, excess.sqrt())
  (rx, ry) = (growth * F64(arc.x_radius), growth * F64(arc.y_radius))

  // Where the radii just reach, the floats' own error would move the center.
  away = if excess > 1.0 - 1e-14 { 0.0 } else { (1.0 / excess - 1.0).sqrt() }
  signed = if arc.is_large == arc.is_clockwise { -away } else { away }
  (center_x, center_y) = (signed * rx * y / ry, -signed * ry * x / rx)
  start = ((y - center_y) / ry).atan2((x - center_x) / rx)
  end = ((-y - center_y) / ry).atan2((-x - center_x) / rx)
  turn = (end - start).floor_mod(tau) - if arc.is_clockwise { 0.0 } else { tau }

  var count = 1
  while turn.abs() / F64(count) > 95.0 * pi / 180.0 { count += 1 }
  step = turn / F64(count)
  reach = 4.0 / 3.0 * (step / 4.0).tan()
  var places: List<(F64, F64)> = [(start, 0.0)]
  for i in 0..count {
    from = start + F64(i) * step
    places.extend([(from, reach), (from + step, -reach), (from + step, 0.0)])
  }

  places.map(((angle, along)) => {
    u = center_x + rx * (angle.cos() - along * angle.sin())
    v = center_y + ry * (angle.sin() + along * angle.cos())
    (
      cos * u - sin * v + F64(arc.from.x + arc.to.x) / 2.0,
      sin * u + cos * v + F64(arc.from.y + arc.to.y) / 2.0,
    )
  })
}

test "each point is a plain model's, to the nearest billionth" (sample: Sample) {
  for magnitude in [Magnitude.tiny, :usual, :ragged] {
    arc = sample.arc(magnitude) else return
    (points, plain) = (course(arc), plain_course(arc))
    expect points.size == plain.size
    for i, (x, y) in plain {
      expect (F64(points[i].x) - x).abs() < 0.51 and (F64(points[i].y) - y).abs() < 0.51
    }
  }
}
