// A number for what an outline fills. The numbers of outlines that together fill nothing add up
// to 0. Others do so only if 64-bit hashes clash.
//
// Outlines fill nothing just when every stretch of every line or curve is traveled as often one way
// as the other. That's so just when, at each place on each line or curve, as many segments end as
// start. So each such place is hashed, and an outline adds its ends and subtracts its starts.

import xxh
import ./geometry
import ./pack { Outline, Point }

pub type Fingerprint = i128

data Vector { x: Int, y: Int }

// A segment that starts at p is p + first * t + second * t^2 + third * t^3.
data Terms { first: Vector, second: Vector, third: Vector }

fn coefficients(controls: [Int]) -> [Int; 3] {
  match controls {
    [a, b] => [b - a, 0, 0]
    [a, b, c] => [2 * (b - a), a - 2 * b + c, 0]
    [a, b, c, d] => [3 * (b - a), 3 * (a - 2 * b + c), d - a + 3 * (b - c)]
    else => panic("a segment has two to four points")
  }
}

fn terms_of(points: [Point]) -> Terms {
  [x1, x2, x3] = coefficients(points.map(point => point.x))
  [y1, y2, y3] = coefficients(points.map(point => point.y))
  Terms {
    first: Vector { x: x1, y: y1 },
    second: Vector { x: x2, y: y2 },
    third: Vector { x: x3, y: y3 },
  }
}

// This is 0 only if both parts are.
fn Vector.leading(self) -> Int {
  if @x != 0 { @x } else { @y }
}

fn put_ratio(edit key: List<u8>, above: Int, below: Int) {
  common = above.gcd(below) * below.sign()
  key.put_le64(u64.wrap(above / common))
  key.put_le64(u64.wrap(below / common))
}

fn put_ratios(edit key: List<u8>, above: Vector, below: Int) {
  put_ratio(edit key, above.x, below)
  put_ratio(edit key, above.y, below)
}

// Hashes a segment's start, and the whole line or curve that the segment is part of. Another part
// that starts there differs only in having k * t for t, so the key has ratios in which k cancels.
fn hash_of_start(points: [Point]) -> Fingerprint {
  Terms { first, second, third } = terms_of(points)
  var key = List<u8>()
  put_ratios(edit key, Vector { x: points[0].x, y: points[0].y }, 1)

  speed = first.leading()
  if speed != 0 {
    put_ratios(edit key, first, speed)
    put_ratios(edit key, second, speed.pow(2))
    put_ratios(edit key, third, speed.pow(3))
  } else {
    // It starts at a cusp. As it isn't straight, neither of its other terms is 0.
    put_ratios(edit key, second, second.leading())
    put_ratios(edit key, third, third.leading())
    put_ratio(edit key, second.leading().pow(3), third.leading().pow(2))
  }

  xxh.xxh64(key)
}

fn of_curve(points: [Point]) -> Fingerprint {
  hash_of_start(points.reversed()) - hash_of_start(points)
}

fn of_line(from: Point, to: Point) -> Fingerprint {
  if from == to { 0 } else { of_curve([from, to]) }
}

// A straight curve may double back, but it fills what a line between its ends does.
fn of_edge(points: [Point]) -> Fingerprint {
  if points.size == 2 or geometry.is_flat(geometry.snapped(points)) {
    of_line(points[0], points[points.size - 1])
  } else {
    of_curve(points)
  }
}

pub fn of_outline(outline: Outline) -> Fingerprint {
  pack.edges(outline.kinds).sum(edge => of_edge(edge.points_in(outline.points)))
}
