// Exact questions about points, which are asked both before and after snapping.

import ./design { Length }
import ./pack

// A point in either the design's units or the grid's.
pub data Place { x: Length, y: Length }

pub fn designed(points: [design.Point]) -> List<Place> {
  points.map(point => Place { x: point.x, y: point.y })
}

pub fn snapped(points: [pack.Point]) -> List<Place> {
  points.map(point => Place { x: point.x, y: point.y })
}

fn are_in_line(a: Place, b: Place, c: Place) -> Bool {
  i128(b.x - a.x) * (c.y - a.y) == i128(b.y - a.y) * (c.x - a.x)
}

pub spec fn has_no_area(a: Place, b: Place, c: Place) -> Bool {
  (b.x - a.x) * (c.y - a.y) == (b.y - a.y) * (c.x - a.x)
}

// Three places on the line through two different ones make no triangle.
proof fn share_a_line(first: Place, other: Place, a: Place, b: Place, c: Place) {
  require first != other
  require has_no_area(first, other, a), has_no_area(first, other, b), has_no_area(first, other, c)
  claim has_no_area(a, b, c)
}

// Returns whether one straight line goes through them all.
pub fn is_flat(places: [Place]) -> Bool {
  claim result == every a in places {
    every b in places {
      every c in places { has_no_area(a, b, c) }
    }
  }

  first = places.first() else return true
  other = places.first_where(place => place != first) else return true
  prove if every place in places { has_no_area(first, other, place) } {
    every a in places {
      every b in places {
        every c in places { has_no_area(a, b, c) }
      }
    }
  } by {
    prove every a in places {
      every b in places {
        every c in places { has_no_area(a, b, c) }
      }
    } by {
      share_a_line(first, other, a, b, c)
    }
  }

  places.all(place => are_in_line(first, other, place))
}

pub table Mirror | halves: Str {
  vertical       | "left and right"
  horizontal     | "top and bottom"
}

// Returns whether the places are their own image in a mirror through their middle.
pub fn is_symmetric(places: [Place], mirror: Mirror) -> Bool {
  pairs =
    places.map(place => if mirror is :vertical { (place.x, place.y) } else { (place.y, place.x) })
  (low, _) = pairs.min() else return true
  (high, _) = pairs.max() else return true
  present = Set.of(pairs)
  pairs.all(((across, along)) => present.has((Length(high - (across - low)), along)))
}
