// Finds the snapped outlines that draw nothing.

import ./geometry
import ./moments { Moments }
import ./pack { Outline }

// The numbers are other outlines' indexes.
pub type Collapse =
  | point
  | line
  | no_area             // It bends, but comes back the way it went.
  | cancels(Size)       // It undoes that earlier outline, as when a ring's hole grows to its rim.
  | cancels_from(Size)  // The outlines from that one to this one undo each other.

// No three of its points make a triangle, so it's at most a straight line.
pub spec fn is_thin(outline: Outline) -> Bool {
  every a in outline.points {
    every b in outline.points {
      every c in outline.points { (b.x - a.x) * (c.y - a.y) == (b.y - a.y) * (c.x - a.x) }
    }
  }
}

// It's a point or a line, or it's measured as filling nothing.
pub spec fn draws_nothing(outline: Outline) -> Bool {
  is_thin(outline) or moments.of_outline(outline) == Moments.zero()
}

fn by_itself(outline: Outline, filled: Moments) -> Collapse? {
  claim if is_thin(outline) or filled == Moments.zero() { result is not none }

  if outline.points.all(point => point == outline.points[0]) { return :point }
  if geometry.is_flat(geometry.snapped(outline.points)) { return :line }
  if filled == Moments.zero() { :no_area } else { none }
}

// What the outlines so far fill.
type Ledger {
  unpaired: Map<Moments, List<Size>> = Map(),
  total: Moments = Moments.zero(),
  index_after_total: Map<Moments, Size> = Map(),  // For each earlier total, the next outline.
}

fn Ledger.enter(edit self, index: Size, filled: Moments) -> Collapse? {
  @index_after_total[@total] = index
  @total.add(filled)
  if edit @unpaired.get(filled.negated()) is some(opposites) and opposites.pop() is some(other) {
    return :cancels(other)
  }

  @unpaired.get_or_insert(filled, []).push(index)
  :cancels_from(try @index_after_total.get(@total))
}

// Returns how each of an icon's outlines has collapsed, or none for one that hasn't.
pub fn of_outlines(outlines: [Outline]) -> List<Collapse?> {
  claim result.size == outlines.size
  claim every i, outline in outlines {
    if is_thin(outline) { result[i] is not none }
  }

  claim every i, outline in outlines {
    if moments.of_outline(outline) == Moments.zero() { result[i] is not none }
  }

  var found = List<Collapse?>(), ledger = Ledger {}
  for index, outline in outlines {
    filled = moments.of_outline(outline)
    found.push(by_itself(outline, filled) else ledger.enter(index, filled))
  }

  found
}
