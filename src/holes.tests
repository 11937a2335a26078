import ./findings
import ./report
import ./samples { svg_file }
import ./snap
import ./svg

const hole_line = "overlapping paths leave a hole"

// The findings for an SVG file with this viewBox, and a path for each of these.
fn findings_on(view_box: Str, paths: [Text]) -> List<Text> {
  body = paths.map(data => "<path d='{data}'/>").join("")
  icon = svg.read_icon("a", svg_file(view_box, body))
  findings.of_icon(icon, snap.snap_icon(icon, 24)).map(report.finding_text)
}

fn has_hole(view_box: Str, paths: [Text]) -> Bool { findings_on(view_box, paths).has(hole_line) }

// A shape's corners are on whole units, and its edges are upright, level or at 45 degrees. So
// diagonals cut each unit square into four triangles that no edge crosses.
type Spot = (Int, Int)
type Offset = Int where 0 <= it <= 3
type Form = square | triangle | bow
data Shape { form: Form, left: Offset, top: Offset, extra: Offset, is_flipped: Bool }
type Shapes = List<Shape> where 1 <= it.size <= 3
type Paths = List<Shapes> where 2 <= it.size <= 4

fn Shape.edges(self) -> List<(Spot, Spot)> {
  (right, bottom) = (@left + @extra + 1, @top + @extra + 1)
  (a, b): (Int, Int) = if @is_flipped { (right, @left) } else { (@left, right) }
  corners: List<Spot> = match @form {
    :square => [(a, @top), (b, @top), (b, bottom), (a, bottom)]
    :triangle => [(a, @top), (b, @top), (b, bottom)]
    :bow => [(a, @top), (b, bottom), (b, @top), (a, bottom)]
  }

  List.filled_by(corners.size, i => (corners[i], corners[(i + 1) % corners.size]))
}

// One spot in each triangle of the square from `low` to `high`, in tenths of a unit.
fn probes(low: Int, high: Int) -> List<Spot> {
  var found = List<Spot>()
  for x in low..high {
    for y in low..high {
      for (across, down) in [(5, 2), (2, 5), (8, 5), (5, 8)] {
        found.push((10 * x + across, 10 * y + down))
      }
    }
  }

  found
}

// Counts the edges that pass above a probe, by their directions.
fn winding_at(probe: Spot, shapes: [Shape]) -> Int {
  shapes.flat_map(shape => shape.edges()).sum(((from, to)) => {
    if (10 * from.0 < probe.0) == (10 * to.0 < probe.0) { return 0 }
    slope = (to.1 - from.1) / (to.0 - from.0)
    if 10 * from.1 + slope * (probe.0 - 10 * from.0) < probe.1 { (to.0 - from.0).sign() } else { 0 }
  })
}

// The model: whether the square from `low` to `high` has a hole, by trying each of its triangles.
fn is_holed(paths: [Shapes], low: Int, high: Int) -> Bool {
  signs = paths.map(shapes => probes(0, 7).sum(probe => winding_at(probe, shapes)).sign())
  first_sign = signs.first_where(sign => sign != 0) else 0
  probes(low, high).any(probe => {
    windings = List.filled_by(paths.size, i => {
      winding_at(probe, paths[i]) * if signs[i] * first_sign < 0 { -1 } else { 1 }
    })

    windings.sum() == 0 and windings.any(winding => winding != 0)
  })
}

// `spell` gives the command that draws an edge, and `place` the numbers for a corner.
fn spelled(paths: [Shapes], place: fn(Spot) -> Text, spell: fn(Spot, Spot) -> Text) -> List<Text> {
  paths.map(shapes => {
    shapes
      .map(shape => {
        edges = shape.edges()
        "M{place(edges[0].0)}{edges.map(((from, to)) => spell(from, to)).join("")}"
      })
      .join("")
  })
}

test "an icon has the line just when a plain model finds a hole in its square" (paths: Paths) {
  lines = spelled(paths, ((x, y)) => "{x} {y}", (_, (x, y)) => "L{x} {y}")
  (view_box, low, high) = each(("0 0 7 7", 0, 7), ("1 2 3 1", 1, 4), ("3 2 1 3", 2, 5))
  expect findings_on(view_box, lines).count(line => line == hole_line)
    == if is_holed(paths, low, high) { 1 } else { 0 }
}

// Triples a drawing, and slides each column down by (x - 3)^3 / 20 of the old units. That keeps
// every area and overlap, but makes curves of the edges, which share stretches of different
// lengths. This gives the control point of such a curve that stands for the three corners.
fn bent(a: Spot, b: Spot, c: Spot, is_turned: Bool) -> Text {
  across = 100 * (a.0 + b.0 + c.0)
  down = 100 * (a.1 + b.1 + c.1) + 15 * (a.0 - 3) * (b.0 - 3) * (c.0 - 3)
  if is_turned { " {down}e-2 {across}e-2" } else { " {across}e-2 {down}e-2" }
}

test "bending an icon's edges into curves neither makes a hole nor hides one" (
  paths: Paths,
  is_turned: Bool,
) {
  curves = spelled(
    paths,
    a => bent(a, a, a, is_turned),
    (a, b) => {
      "C{bent(a, a, b, is_turned)}{bent(a, b, b, is_turned)}{bent(b, b, b, is_turned)}"
    },
  )

  expect has_hole("-5 -5 36 36", curves) == is_holed(paths, 0, 7)
}

type Millionths = Int where 0 <= it <= 990_000

test "a hole a hundredth of the icon's width is found anywhere" (x: Millionths, y: Millionths) {
  // The first path winds clockwise, but for its one shape that's inside the icon.
  speck = "M-9 0h5v5z M{x}e-6 {y}e-6v.01h.01v-.01z"
  expect has_hole(each("0 0 1 1", "0 .25 1 .5"), [speck, "M0 0H1V1H0z"])
}

// This winds clockwise outside the icon, and so lets the rest of its path wind the other way.
const ballast = "M-999 0h900v900z"

test "a hole is found though many edges cancel each other inside it" {
  stripes = List.filled_by(100, i => "M{5000 + i}e-2 50v1h.01v-1z").join("")
  expect has_hole("0 0 100 100", [ballast + stripes, "M0 0H100V100H0z"])
}

test "a curve makes a hole by its bulge, and not by its control points" {
  (bulge, reach) = each(("Q12 22 22 2", 12), ("C2 22 22 22 22 2", 17))
  bar = "h24v7H0z"
  expect has_hole("0 0 24 24", ["{ballast}M2 2{bulge}z", "M0 {reach - 1}{bar}"])
  expect not has_hole("0 0 24 24", ["{ballast}M2 2{bulge}z", "M0 {reach}{bar}"])
}

// The first shape winds against the second. In this frame the rows are on whole units.
test "shapes that only touch leave no hole, however their shared edge is spelled" {
  (one, other) = each(
    ("M0 9H90", "M0 9H90"),
    ("M0 9H90", "M0 9Q1 9 30 9C99 9 40 9 90 9"),
    ("M0 8.999999999L90 9.000000002", "M0 8.999999999Q30 9 60 9.000000001L90 9.000000002"),
    ("M0 9Q45 69 90 9", "M0 9C30 49 60 49 90 9"),
    ("M0 9Q45 69 90 9", "M0 9Q22.5 39 45 39T90 9"),
    ("M0 9C30 49 60 9 90 49", "M0 9C15 29 30 29 45 29S75 29 90 49"),
  )

  expect not has_hole("0 0 101 101", ["{ballast}{one}V0H0z", "{other}V99H0z"])
}

test "a hole is judged before snapping, and its line comes between lost paint and the rest" {
  speck = "<path fill-rule='evenodd' opacity='.5' d='{ballast}M2 2v.3h.3v-.3z'/>"
  icon = svg.read_icon("a", svg_file("0 0 24 24", "{speck}<path d='M0 0h9v9H0z'/>"))
  expect findings.of_icon(icon, snap.snap_icon(icon, 24)).map(report.finding_text) == [
    "opacity is lost",
    "even-odd fill is lost",
    hole_line,
    "outline 2 collapses to nothing: it's a single point",
  ]
}

test "the search ends on the largest curves in the smallest and largest frames" {
  curve = "M-1e5 -1e5C1e5 1e5 -1e5 1e5 1e5 -1e5Q-1e5 1e5 0 0z"
  view_box = each("0 0 1e-9 1e-9", "1e5 1e5 1e-9 1e5", "-1e5 -1e5 1e5 1e-9")
  paths = "<path d='{curve}'/>".repeat(2)
  expect svg.read_icon("a", svg_file(view_box, paths)).lost.is_empty()
}
