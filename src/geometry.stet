// Exact questions about points, which are asked both before and after snapping.

import ./design { Length }
import ./pack

// A point in either the design's units or the grid's.
pub data Place { x: Length, y: Length }

pub fn designed(points: [design.Point]) -> List<Place> {
  points.map(point => Place { x: point.x, y: point.y })
}

pub fn snapped(points: [pack.Point]) -> List<Place> {
  points.map(point => Place { x: point.x, y: point.y })
}

fn are_in_line(a: Place, b: Place, c: Place) -> Bool {
  i128(b.x - a.x) * (c.y - a.y) == i128(b.y - a.y) * (c.x - a.x)
}

// Returns whether one straight line goes through them all.
pub fn is_flat(places: [Place]) -> Bool {
  first = places.first() else return true
  other = places.first_where(place => place != first) else return true
  places.all(place => are_in_line(first, other, place))
}

pub table Mirror | halves: Str {
  vertical       | "left and right"
  horizontal     | "top and bottom"
}

// Returns whether the places are their own image in a mirror through their middle.
pub fn is_symmetric(places: [Place], mirror: Mirror) -> Bool {
  pairs =
    places.map(place => if mirror is :vertical { (place.x, place.y) } else { (place.y, place.x) })
  (low, _) = pairs.min() else return true
  (high, _) = pairs.max() else return true
  present = Set.of(pairs)
  pairs.all(((across, along)) => present.has((Length(high - (across - low)), along)))
}
