// Finds the edges that run together for some of their length.

import ./geometry { Place }

type Pair = (Int, Int)

// A whole straight line, or a curve with just these points. Each has one spelling.
pub type Track = straight(direction: Pair, offset: i128) | curved(List<Pair>)

pub spec fn Track.runs_through(self, x: Int, y: Int) -> Bool {
  self is :straight((across, down), offset)
    and (across != 0 or down != 0)
    and across * y - down * x == offset
}

// The line through two different points, the first of which sorts lower.
pub fn straight_track(low: Pair, high: Pair) -> Track {
  claim result.runs_through(low.0, low.1) and result.runs_through(high.0, high.1)

  common = (high.0 - low.0).gcd(high.1 - low.1)
  (across, down) = ((high.0 - low.0) / common, (high.1 - low.1) / common)
  :straight((across, down), i128(across) * low.1 - i128(down) * low.0)
}

// The part of its track that an edge covers. Along a line, pairs sort in the order they're passed.
pub data Stretch { track: Track, low: Pair, high: Pair }

// Takes an edge's ends and control points. Returns none if it's straight and ends where it starts.
pub fn stretch(places: [Place]) -> Stretch? {
  pairs: List<Pair> = places.map(place => (place.x, place.y))
  if not geometry.is_flat(places) {
    low = pairs.min() else panic("a curve has points")
    high = pairs.max() else panic("a curve has points")
    backward = pairs.reversed()
    return Stretch { track: :curved(if backward < pairs { backward } else { pairs }), low, high }
  }

  (start, end) = (pairs[0], pairs[pairs.size - 1])
  if start == end { return none }
  (low, high) = if start < end { (start, end) } else { (end, start) }
  Stretch { track: straight_track(low, high), low, high }
}

// Returns the indexes of stretches that overlap, with the later one first. To stay short, it has
// only enough pairs to link any two that overlap, perhaps through others.
pub fn links(stretches: [Stretch]) -> List<(Size, Size)> {
  var found = List<(Size, Size)>(), furthest = Map<Track, Size>()
  for index in List.filled_by(stretches.size, i => i).sorted_by(i => stretches[i].low) {
    next = stretches[index]
    edit other = furthest.get_or_insert(next.track, index)
    if other != index and next.low < stretches[other].high {
      found.push((max(index, other), min(index, other)))
    }

    if next.high > stretches[other].high { other = index }
  }

  found.sorted()
}
