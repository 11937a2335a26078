// Finds the snapped outlines that draw nothing.

part proofs/collapse

import ./fingerprint { Fingerprint }
import ./geometry
import ./pack { Outline }

// The numbers are other outlines' indexes.
pub type Collapse =
  | point
  | line
  | no_area             // It bends, but comes back the way it went.
  | cancels(Size)       // It undoes that earlier outline, as when a ring's hole grows to its rim.
  | cancels_from(Size)  // The outlines from that one to this one undo each other.

// No three of its points make a triangle, so it's at most a straight line.
pub spec fn is_thin(outline: Outline) -> Bool {
  every a in outline.points {
    every b in outline.points {
      every c in outline.points { (b.x - a.x) * (c.y - a.y) == (b.y - a.y) * (c.x - a.x) }
    }
  }
}

// It's the last of some consecutive outlines that together fill nothing. It may be the only one.
spec fn ends_empty_run(measures: [Fingerprint], index: Int) -> Bool {
  0 <= index < measures.size and any first in 0..index + 1 { measures[first..index + 1].sum() == 0 }
}

// How many of the outlines that this one would undo haven't been undone by one like it.
spec fn left_to_undo(earlier: [Fingerprint], filled: Fingerprint) -> Int {
  earlier.count(other => other == -filled) - earlier.count(other => other == filled)
}

// What it means for an icon's outline to collapse to nothing.
pub spec fn has_collapsed(outlines: [Outline], index: Int) -> Bool {
  opaque
  measures = outlines.map(fingerprint.of_outline)
  0 <= index < outlines.size
    and (is_thin(outlines[index])
      or ends_empty_run(measures, index)
      or left_to_undo(measures[..index], measures[index]) > 0)
}

fn by_itself(outline: Outline, filled: Fingerprint) -> Collapse? {
  claim (result is not none) == (is_thin(outline) or filled == 0)

  if outline.points.all(point => point == outline.points[0]) { return :point }
  if geometry.is_flat(geometry.snapped(outline.points)) { return :line }
  if filled == 0 { :no_area } else { none }
}

// For each outline, the earlier one that it undoes. None is in two pairs.
fn partners(measures: [Fingerprint]) -> List<Size?> {
  claim result.size == measures.size
  claim every i, filled in measures {
    if filled != 0 {
      (result[i] is not none) == (left_to_undo(measures[..i], filled) > 0)
    }
  }

  var found = List<Size?>(), unpaired = Map<Fingerprint, List<Size>>()
  for index, filled in measures {
    invariant found.size == index
    invariant every i in 0..index {
      if measures[i] != 0 {
        (found[i] is not none) == (left_to_undo(measures[..i], measures[i]) > 0)
      }
    }

    invariant every key: Fingerprint {
      if key != 0 {
        (unpaired.get(key)?.size else 0) == max(0, -left_to_undo(measures[..index], key))
      }
    }

    if edit unpaired.get(-filled) is some(opposites) and opposites.pop() is some(other) {
      found.push(other)
    } else {
      unpaired.get_or_insert(filled, []).push(index)
      found.push(none)
    }
  }

  found
}

// For each outline, where the shortest run that ends with it and fills nothing starts.
fn run_starts(measures: [Fingerprint]) -> List<Size?> {
  claim result.size == measures.size
  claim every i, start in result { (start is not none) == ends_empty_run(measures, i) }

  var found = List<Size?>(), total: Fingerprint = 0
  var index_after_total = Map<Fingerprint, Size>()  // For each earlier total, the next outline.
  for index, filled in measures {
    invariant found.size == index and total == measures[..index].sum()
    invariant every i, start in found { (start is not none) == ends_empty_run(measures, i) }
    invariant every key, first in index_after_total {
      first < index and key == measures[..first].sum()
    }

    invariant every first in 0..index {
      every key: Fingerprint {
        if key == measures[..first].sum() { index_after_total.has(key) }
      }
    }

    index_after_total[total] = index
    total += filled
    found.push(index_after_total.get(total))
  }

  found
}

// Returns how each of an icon's outlines has collapsed, or none for one that hasn't.
pub fn of_outlines(outlines: [Outline]) -> List<Collapse?> {
  claim result.size == outlines.size
  claim every i, how in result { (how is not none) == has_collapsed(outlines, i) }

  measures = outlines.map(fingerprint.of_outline)
  (undone, starts) = (partners(measures), run_starts(measures))
  List.filled_by(outlines.size, i => {
    if by_itself(outlines[i], measures[i]) is some(how) { return how }
    if undone[i] is some(other) { return :cancels(other) }
    :cancels_from(try starts[i])
  })
}

// A ring whose hole has grown to its rim is never missed, whatever else the icon has: either the
// first of the two has collapsed, or a later outline that undoes it has.
pub proof fn no_ring_is_missed(outlines: [Outline], rim: Size, hole: Size) {
  require every outline in outlines { fingerprint.of_outline(outline) returns _ }
  require rim < hole < outlines.size
  require fingerprint.of_outline(outlines[hole]) == -fingerprint.of_outline(outlines[rim])
  claim has_collapsed(outlines, rim) or any later in rim + 1..hole + 1 {
    fingerprint.of_outline(outlines[later]) == -fingerprint.of_outline(outlines[rim])
      and has_collapsed(outlines, later)
  }

  measures = outlines.map(fingerprint.of_outline)
  if measures[rim + 1..hole + 1].find_where(other => other == -measures[rim]) is some(gap) {
    first_opposite_is_paired(measures, rim, rim + 1 + gap)
  }
}
