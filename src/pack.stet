// Icons on the grid: what both writers take, and what the decoder gives back.

// The four bytes that every pack begins with.
pub const signature = "ICP1"

pub type Coordinate = Int where -32768 <= it <= 32767

// The number of cells across an icon. It's even, so that the icon's center is on a grid line.
pub type Grid = Int where 2 <= it <= 32766 and it % 2 == 0, "must be even, from 2 to 32766"

pub data Point { x: Coordinate, y: Coordinate }

// `point_count` leaves out the point where the segment starts.
pub table Kind | point_count: Size {
  line         | 1
  quadratic    | 2
  cubic        | 3
}

// `points` has the start, and then each segment's control points and end.
pub data Outline { kinds: List<Kind>, points: List<Point> }
  where points.size == 1 + kinds.sum(kind => kind.point_count)

pub data Icon { name: Text, outlines: List<Outline> }
pub data Pack { grid: Grid, icons: List<Icon> }

// A segment or a closing line, by the indexes of its ends among its outline's points.
pub data Edge { kind: Kind, from: Size, to: Size }

// The edges all the way round an outline: each of its segments, and then its closing line.
pub fn edges(kinds: [Kind]) -> List<Edge> {
  var found = List<Edge>(), from = 0
  found.reserve(kinds.size + 1)
  for kind in kinds {
    found.push(Edge { kind, from, to: from + kind.point_count })
    from += kind.point_count
  }

  found.push(Edge { kind: :line, from, to: 0 })
  found
}

// Picks its start, its control points and its end from its outline's points.
pub fn Edge.points_in<P: Copy>(self, points: [P]) -> List<P> {
  if @kind is :line { [points[@from], points[@to]] } else { copy points[@from..@to + 1] }
}
