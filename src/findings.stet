// Compares an icon before and after snapping, to find what the pack has lost.

import ./collapse { Collapse }
import ./design { Paint, Point }
import ./geometry { Mirror, Place, is_flat }
import ./overlaps { Stretch }
import ./pack

// Outlines are named by their indexes, and points by where the designer put them.
pub data EdgeName { outline: Size, from: Point, to: Point }

pub type Finding =
  | lost(Paint)
  | collapsed(outline: Size, Collapse)
  | merged(outline: Size, point: Point, other_outline: Size, other: Point)
  | flat_curve(outline: Size, from: Point, to: Point)
  | flat_corner(outline: Size, corner: Point)
  | inside_out(outline: Size)
  | edges_meet(EdgeName, other: EdgeName)
  | edges_part(EdgeName, other: EdgeName)
  | uneven(outline: Size?, Mirror)  // With no outline, it's about the whole icon.

// An outline before and after snapping. The two have the same segments.
data Versions { index: Size, before: read design.Outline, after: read pack.Outline }

fn Versions.designed(self, at: [Size]) -> List<Place> {
  geometry.designed(at.map(i => @before.points[i]))
}

fn Versions.snapped(self, at: [Size]) -> List<Place> {
  geometry.snapped(at.map(i => @after.points[i]))
}

fn Versions.has_flattened(self, at: [Size]) -> Bool {
  is_flat(@snapped(at)) and not is_flat(@designed(at))
}

// The points that the outline passes through, which leaves out the control points.
fn Versions.anchors(self) -> List<Size> { [0] + pack.spans(@after.kinds).map(span => span.last) }

// Each anchor that lands on a different one is listed once, however many outlines share it.
fn add_merged(edit found: List<Finding>, outlines: [Versions]) {
  var first_at = Map<pack.Point, (Size, Point)>(), seen = Set<Point>()
  for outline in outlines {
    for i in outline.anchors() {
      point = outline.before.points[i]
      if seen.has(point) { continue }
      seen.add(point)
      (other_outline, other) =
        first_at.get_or_insert(outline.after.points[i], (outline.index, point))
      if other != point {
        found.push(:merged(outline.index, point, other_outline, other))
      }
    }
  }
}

data Edge { from: Size, to: Size, is_line: Bool }

// Where its ends and control points are among the outline's points.
fn Edge.indexes(self) -> List<Size> {
  if @is_line { [@from, @to] } else { List.filled_by(@to - @from + 1, i => @from + i) }
}

// The edges all the way round, without lines that had no length in the design.
fn Versions.edges(self) -> List<Edge> {
  points = @before.points
  drawn = pack.spans(@before.kinds).map(span => {
    Edge { from: span.first, to: span.last, is_line: span.last == span.first + 1 }
  })

  closing = Edge { from: points.size - 1, to: 0, is_line: true }
  (drawn + [closing]).filter(edge => not edge.is_line or points[edge.from] != points[edge.to])
}

fn add_flat_curves(edit found: List<Finding>, outline: Versions) {
  points = outline.before.points
  for edge in outline.edges() {
    if outline.has_flattened(edge.indexes()) {
      found.push(:flat_curve(outline.index, points[edge.from], points[edge.to]))
    }
  }
}

// A corner that has landed on its neighbor is left to add_merged.
fn add_flat_corners(edit found: List<Finding>, outline: Versions) {
  edges = outline.edges()
  points = outline.after.points
  for i, arriving in edges {
    leaving = edges[(i + 1) % edges.size]
    if not arriving.is_line or not leaving.is_line { continue }
    (from, corner, to) = (arriving.from, arriving.to, leaving.to)
    is_apart = points[from] != points[corner] and points[corner] != points[to]
    if is_apart and outline.has_flattened([from, corner, to]) {
      found.push(:flat_corner(outline.index, outline.before.points[corner]))
    }
  }
}

// By the nonzero rule, a hole that comes to wind the other way is filled in.
fn Versions.is_inside_out(self) -> Bool {
  var before: i128 = 0, after: i128 = 0
  for edge in @edges() {
    before += geometry.swept_area(@designed(edge.indexes()))
    after += geometry.swept_area(@snapped(edge.indexes()))
  }

  before.sign() * after.sign() < 0
}

// Two edges that run together in only one version have closed a gap or a wall, or opened a crack.
// An edge that has lost its length is left to add_merged and add_flat_curves.
fn add_changed_overlaps(edit found: List<Finding>, outlines: [Versions]) {
  var names = List<EdgeName>(), before = List<Stretch>(), after = List<Stretch>()
  for outline in outlines {
    points = outline.before.points
    for edge in outline.edges() {
      at = edge.indexes()
      designed = overlaps.stretch(outline.designed(at)) else continue
      snapped = overlaps.stretch(outline.snapped(at)) else continue
      names.push(EdgeName { outline: outline.index, from: points[edge.from], to: points[edge.to] })
      before.push(designed)
      after.push(snapped)
    }
  }

  for (a, b) in overlaps.links(after) {
    if before[a].track != before[b].track { found.push(:edges_meet(names[a], names[b])) }
  }

  for (a, b) in overlaps.links(before) {
    if after[a].track != after[b].track { found.push(:edges_part(names[a], names[b])) }
  }
}

// The points that the designer drew, which leaves out the added corners.
fn Versions.own(self) -> List<Size> {
  added = Set.of(@before.added)
  List.filled_by(@before.points.size, i => Size(i)).filter(i => not added.has(i))
}

// Snapping keeps every mirror that's on a grid line, so these can only be between grid lines.
fn lost_mirrors(outlines: [Versions]) -> List<Mirror> {
  before = outlines.flat_map(outline => outline.designed(outline.own()))
  after = outlines.flat_map(outline => outline.snapped(outline.own()))
  Mirror.all.filter(
    mirror => mirror.images(before) is some(images) and not mirror.pairs_up(after, images)
  )
}

fn lost_details(outlines: [Versions]) -> List<Finding> {
  claim every finding in result { finding is not :collapsed(_, _) }

  var found = List<Finding>()
  add_merged(edit found, outlines)
  for outline in outlines {
    add_flat_curves(edit found, outline)
    add_flat_corners(edit found, outline)
    if outline.is_inside_out() { found.push(:inside_out(outline.index)) }
    for mirror in lost_mirrors([outline]) { found.push(:uneven(outline.index, mirror)) }
  }

  add_changed_overlaps(edit found, outlines)
  if outlines.size > 1 {
    for mirror in lost_mirrors(outlines) { found.push(:uneven(none, mirror)) }
  }

  found
}

pub spec fn lists_collapse(found: [Finding], index: Int) -> Bool {
  any finding in found { finding is :collapsed(outline, _) and outline == index }
}

pub fn of_icon(before: design.Icon, after: pack.Icon) -> List<Finding> {
  claim every i in 0..after.outlines.size {
    lists_collapse(result, i) == collapse.has_collapsed(after.outlines, i)
  }

  claim result.size >= before.lost.size
  claim every i, paint in before.lost { result[i] == :lost(paint) }

  outcomes = collapse.of_outlines(after.outlines)
  var collapsed = List<Finding>(), visible = List<Versions>()
  for index, outcome in outcomes {
    invariant every i in 0..outcomes.size {
      lists_collapse(collapsed, i) == (i < index and outcomes[i] is not none)
    }

    if outcome is some(how) {
      collapsed.push(:collapsed(index, how))
    } else {
      visible.push(Versions { index, before: before.outlines[index], after: after.outlines[index] })
    }
  }

  // An outline that's gone would only repeat that news for each of its details.
  before.lost.map(paint => Finding.lost(paint)) + collapsed + lost_details(visible)
}
