// Compares an icon before and after snapping, to find what the pack has lost.

import ./collapse { Collapse }
import ./design { Loss, Point }
import ./geometry { Mirror, Place, is_flat }
import ./overlaps { Stretch }
import ./pack { Edge }

// Outlines are named by their indexes, and points by where the designer put them.
pub data EdgeName { outline: Size, from: Point, to: Point }

pub type Finding =
  | lost(Loss)
  | collapsed(outline: Size, Collapse)
  | merged(outline: Size, point: Point, other_outline: Size, other: Point)
  | flat_curve(outline: Size, from: Point, to: Point)
  | flat_corner(outline: Size, corner: Point)
  | inside_out(outline: Size)
  | edges_meet(EdgeName, other: EdgeName)
  | edges_part(EdgeName, other: EdgeName)
  | uneven(outline: Size?, Mirror)  // With no outline, it's about the whole icon.

// An outline before and after snapping. The two have the same segments. `edges` leaves out the
// lines that had no length in the design.
data Versions {
  index: Size,
  before: read design.Outline,
  after: read pack.Outline,
  edges: List<Edge>,
}

fn Versions.new(index: Size, before: design.Outline, after: pack.Outline) -> Versions {
  var edges = pack.edges(before.kinds)
  edges.retain(edge => edge.kind is not :line or before.points[edge.from] != before.points[edge.to])
  Versions { index, before, after, edges }
}

fn Versions.designed(self, at: [Size]) -> List<Place> {
  geometry.designed(at.map(i => @before.points[i]))
}

fn Versions.snapped(self, at: [Size]) -> List<Place> {
  geometry.snapped(at.map(i => @after.points[i]))
}

fn Versions.designed_edge(self, edge: Edge) -> List<Place> {
  geometry.designed(edge.points_in(@before.points))
}

fn Versions.snapped_edge(self, edge: Edge) -> List<Place> {
  geometry.snapped(edge.points_in(@after.points))
}

fn has_flattened(designed: [Place], snapped: [Place]) -> Bool {
  is_flat(snapped) and not is_flat(designed)
}

// The points that the outline passes through, which leaves out the control points.
fn Versions.anchors(self) -> List<Size> { pack.edges(@after.kinds).map(edge => edge.from) }

// Each anchor that lands on a different one is listed once, however many outlines share it.
fn add_merged(edit found: List<Finding>, outlines: [Versions]) {
  var first_at = Map<pack.Point, (Size, Point)>(), seen = Set<Point>()
  for outline in outlines {
    for i in outline.anchors() {
      point = outline.before.points[i]
      if seen.has(point) { continue }
      seen.add(point)
      (other_outline, other) =
        first_at.get_or_insert(outline.after.points[i], (outline.index, point))
      if other != point {
        found.push(:merged(outline.index, point, other_outline, other))
      }
    }
  }
}

fn add_flat_curves(edit found: List<Finding>, outline: Versions) {
  points = outline.before.points
  for edge in outline.edges {
    if edge.kind is :line { continue }
    if has_flattened(outline.designed_edge(edge), outline.snapped_edge(edge)) {
      found.push(:flat_curve(outline.index, points[edge.from], points[edge.to]))
    }
  }
}

// A corner that has landed on its neighbor is left to add_merged.
fn add_flat_corners(edit found: List<Finding>, outline: Versions) {
  edges = outline.edges
  points = outline.after.points
  for i, arriving in edges {
    leaving = edges[(i + 1) % edges.size]
    if arriving.kind is not :line or leaving.kind is not :line { continue }
    (from, corner, to) = (arriving.from, arriving.to, leaving.to)
    is_apart = points[from] != points[corner] and points[corner] != points[to]
    at = [from, corner, to]
    if is_apart and has_flattened(outline.designed(at), outline.snapped(at)) {
      found.push(:flat_corner(outline.index, outline.before.points[corner]))
    }
  }
}

// By the nonzero rule, a hole that comes to wind the other way is filled in.
fn Versions.is_inside_out(self) -> Bool {
  before = geometry.net_area(@before.kinds, geometry.designed(@before.points))
  after = geometry.net_area(@after.kinds, geometry.snapped(@after.points))
  before.sign() * after.sign() < 0
}

// Two edges that run together in only one version have closed a gap or a wall, or opened a crack.
// An edge that has lost its length is left to add_merged and add_flat_curves.
fn add_changed_overlaps(edit found: List<Finding>, outlines: [Versions]) {
  var names = List<EdgeName>(), before = List<Stretch>(), after = List<Stretch>()
  for outline in outlines {
    points = outline.before.points
    for edge in outline.edges {
      designed = overlaps.stretch(outline.designed_edge(edge)) else continue
      snapped = overlaps.stretch(outline.snapped_edge(edge)) else continue
      names.push(EdgeName { outline: outline.index, from: points[edge.from], to: points[edge.to] })
      before.push(designed)
      after.push(snapped)
    }
  }

  for (a, b) in overlaps.links(after) {
    if before[a].track != before[b].track { found.push(:edges_meet(names[a], names[b])) }
  }

  for (a, b) in overlaps.links(before) {
    if after[a].track != after[b].track { found.push(:edges_part(names[a], names[b])) }
  }
}

// The points that the designer drew, which leaves out the added corners.
fn Versions.own(self) -> List<Size> {
  added = Set.of(@before.added)
  List.filled_by(@before.points.size, i => Size(i)).filter(i => not added.has(i))
}

// Snapping keeps every mirror that's on a grid line, so these can only be between grid lines.
fn lost_mirrors(outlines: [Versions]) -> List<Mirror> {
  before = outlines.flat_map(outline => outline.designed(outline.own()))
  after = outlines.flat_map(outline => outline.snapped(outline.own()))
  Mirror.all.filter(
    mirror => mirror.images(before) is some(images) and not mirror.pairs_up(after, images)
  )
}

fn lost_details(outlines: [Versions]) -> List<Finding> {
  claim every finding in result { finding is not :collapsed(_, _) }

  var found = List<Finding>()
  add_merged(edit found, outlines)
  for outline in outlines {
    add_flat_curves(edit found, outline)
    add_flat_corners(edit found, outline)
    if outline.is_inside_out() { found.push(:inside_out(outline.index)) }
    for mirror in lost_mirrors([outline]) { found.push(:uneven(outline.index, mirror)) }
  }

  add_changed_overlaps(edit found, outlines)
  if outlines.size > 1 {
    for mirror in lost_mirrors(outlines) { found.push(:uneven(none, mirror)) }
  }

  found
}

pub spec fn lists_collapse(found: [Finding], index: Int) -> Bool {
  any finding in found { finding is :collapsed(outline, _) and outline == index }
}

pub fn of_icon(before: design.Icon, after: pack.Icon) -> List<Finding> {
  claim every i in 0..after.outlines.size {
    lists_collapse(result, i) == collapse.has_collapsed(after.outlines, i)
  }

  claim result.size >= before.lost.size
  claim every i, loss in before.lost { result[i] == :lost(loss) }

  outcomes = collapse.of_outlines(after.outlines)
  var collapsed = List<Finding>(), visible = List<Versions>()
  for index, outcome in outcomes {
    invariant every i in 0..outcomes.size {
      lists_collapse(collapsed, i) == (i < index and outcomes[i] is not none)
    }

    if outcome is some(how) {
      collapsed.push(:collapsed(index, how))
    } else {
      visible.push(Versions(index, before.outlines[index], after.outlines[index]))
    }
  }

  // An outline that's gone would only repeat that news for each of its details.
  before.lost.map(loss => Finding.lost(loss)) + collapsed + lost_details(visible)
}
