// The bytes that FORMAT.md gives the old writer's instructions. The new encoder's claims are
// measured against these, so they call nothing of its.

import ./pack { Outline, Point }

pub spec fn of_number(n: Int) -> Int {
  if -64 <= n <= 63 { 1 } else if -8192 <= n <= 8191 { 2 } else { 3 }
}

pub spec fn of_points(points: [Point]) -> Int {
  points.sum(point => of_number(point.x) + of_number(point.y))
}

// The move and each segment have an opcode.
pub spec fn of_outline(outline: Outline) -> Int {
  1 + outline.kinds.size + of_points(outline.points)
}
