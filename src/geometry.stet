// Exact questions about points, which are asked both before and after snapping.

import ./design { Length }
import ./pack

// A point in either the design's units or the grid's.
pub data Place { x: Length, y: Length }

pub fn designed(points: [design.Point]) -> List<Place> {
  points.map(point => Place { x: point.x, y: point.y })
}

pub fn snapped(points: [pack.Point]) -> List<Place> {
  points.map(point => Place { x: point.x, y: point.y })
}

fn are_in_line(a: Place, b: Place, c: Place) -> Bool {
  i128(b.x - a.x) * (c.y - a.y) == i128(b.y - a.y) * (c.x - a.x)
}

pub spec fn has_no_area(a: Place, b: Place, c: Place) -> Bool {
  (b.x - a.x) * (c.y - a.y) == (b.y - a.y) * (c.x - a.x)
}

// Three places on the line through two different ones make no triangle.
proof fn share_a_line(first: Place, other: Place, a: Place, b: Place, c: Place) {
  require first != other
  require has_no_area(first, other, a), has_no_area(first, other, b), has_no_area(first, other, c)
  claim has_no_area(a, b, c)
}

// Returns whether one straight line goes through them all.
pub fn is_flat(places: [Place]) -> Bool {
  claim result == every a in places {
    every b in places {
      every c in places { has_no_area(a, b, c) }
    }
  }

  first = places.first() else return true
  other = places.first_where(place => place != first) else return true
  prove if every place in places { has_no_area(first, other, place) } {
    every a in places {
      every b in places {
        every c in places { has_no_area(a, b, c) }
      }
    }
  } by {
    prove every a in places {
      every b in places {
        every c in places { has_no_area(a, b, c) }
      }
    } by {
      share_a_line(first, other, a, b, c)
    }
  }

  places.all(place => are_in_line(first, other, place))
}

pub table Mirror | halves: Str {
  vertical       | "left and right"
  horizontal     | "top and bottom"
}

fn Mirror.across(self, place: Place) -> Length {
  if self is :vertical { place.x } else { place.y }
}

fn Mirror.along(self, place: Place) -> Length {
  if self is :vertical { place.y } else { place.x }
}

// For each place, the index of its image in a mirror through their middle. Returns none if one of
// them has no image.
pub fn Mirror.images(self, places: [Place]) -> List<Size>? {
  low = places.map(place => @across(place)).min() else return []
  high = places.map(place => @across(place)).max() else return []
  var index_at = Map<(Int, Int), Size>()
  for i, place in places { index_at[(@across(place), @along(place))] = i }

  var found = List<Size>()
  for place in places {
    found.push(try index_at.get((low + high - @across(place), @along(place))))
  }

  found
}

// Returns whether one mirror takes each place to the one that `images` gives for it.
pub fn Mirror.pairs_up(self, places: [Place], images: [Size]) -> Bool {
  require images.size == places.size

  for i, place in places {
    image = places[images[i]]
    is_level = @along(place) == @along(image)
    is_centered = @across(place) + @across(image) == @across(places[0]) + @across(places[images[0]])
    if not is_level or not is_centered { return false }
  }

  true
}

fn cross(a: Place, b: Place) -> i128 { i128(a.x) * b.y - i128(a.y) * b.x }

// Returns 60 times the area that an edge sweeps, as seen from (0, 0).
fn swept_area(edge: [Place]) -> i128 {
  match edge {
    [a, b] => 30 * cross(a, b)
    [a, b, c] => 20 * (cross(a, b) + cross(b, c)) + 10 * cross(a, c)
    [a, b, c, d] => {
      at_ends = 18 * (cross(a, b) + cross(c, d)) + 3 * cross(a, d)
      at_ends + 9 * (cross(a, c) + cross(b, c) + cross(b, d))
    }
    else => panic("an edge has two to four points")
  }
}

// Returns 60 times the net area of the outline with these segments and places. That's above 0 if it
// winds clockwise on the screen, and below if it winds the other way.
pub fn net_area(kinds: [pack.Kind], places: [Place]) -> i128 {
  pack.edges(kinds).sum(edge => swept_area(edge.points_in(places)))
}
