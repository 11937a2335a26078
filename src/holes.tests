import ./findings
import ./report
import ./snap
import ./svg

const hole_line = "overlapping paths leave a hole"

// The findings for an SVG file with this viewBox, and a path for each of these.
fn findings_on(view_box: Str, paths: [Text]) -> List<Text> {
  body = paths.map(data => "<path d='{data}'/>").join("")
  icon = svg.read_icon("a", "<svg viewBox='{view_box}'>{body}</svg>")
  findings.of_icon(icon, snap.snap_icon(icon, 24)).map(report.finding_text)
}

fn has_hole(view_box: Str, paths: [Text]) -> Bool { findings_on(view_box, paths).has(hole_line) }

// A shape's corners are on whole units, and its edges are upright, level or at 45 degrees. So
// diagonals cut each unit square into four triangles that no edge crosses.
type Spot = (Int, Int)
type Offset = Int where 0 <= it <= 3
type Form = square | triangle | bow
data Shape { form: Form, left: Offset, top: Offset, extra: Offset, is_flipped: Bool }
type Shapes = List<Shape> where 1 <= it.size <= 3
type Paths = List<Shapes> where 2 <= it.size <= 4

fn Shape.edges(self) -> List<(Spot, Spot)> {
  (right, bottom) = (@left + @extra + 1, @top + @extra + 1)
  (a, b): (Int, Int) = if @is_flipped { (right, @left) } else { (@left, right) }
  corners: List<Spot> = match @form {
    :square => [(a, @top), (b, @top), (b, bottom), (a, bottom)]
    :triangle => [(a, @top), (b, @top), (b, bottom)]
    :bow => [(a, @top), (b, bottom), (b, @top), (a, bottom)]
  }

  List.filled_by(corners.size, i => (corners[i], corners[(i + 1) % corners.size]))
}

// One spot in each triangle of the square from `low` to `high`, in tenths of a unit.
fn probes(low: Int, high: Int) -> List<Spot> {
  var found = List<Spot>()
  for x in low..high {
    for y in low..high {
      for (across, down) in [(5, 2), (2, 5), (8, 5), (5, 8)] {
        found.push((10 * x + across, 10 * y + down))
      }
    }
  }

  found
}

// Counts the edges that pass above a probe, by their directions.
fn winding_at(probe: Spot, shapes: [Shape]) -> Int {
  shapes.flat_map(shape => shape.edges()).sum(((from, to)) => {
    if (10 * from.0 < probe.0) == (10 * to.0 < probe.0) { return 0 }
    slope = (to.1 - from.1) / (to.0 - from.0)
    if 10 * from.1 + slope * (probe.0 - 10 * from.0) < probe.1 { (to.0 - from.0).sign() } else { 0 }
  })
}

// The model: whether the square from `low` to `high` has a hole, by trying each of its triangles.
fn is_holed(paths: [Shapes], low: Int, high: Int) -> Bool {
  signs = paths.map(shapes => probes(0, 7).sum(probe => winding_at(probe, shapes)).sign())
  first_sign = signs.first_where(sign => sign != 0) else 0
  probes(low, high).any(probe => {
    windings = List.filled_by(paths.size, i => {
      winding_at(probe, paths[i]) * if signs[i] * first_sign < 0 { -1 } else { 1 }
    })

    windings.sum() == 0 and windings.any(winding => winding != 0)
  })
}

// `spell` gives the command that draws an edge, and `place` the numbers for a corner.
fn spelled(paths: [Shapes], place: fn(Spot) -> Text, spell: fn(Spot, Spot) -> Text) -> List<Text> {
  paths.map(shapes => {
    shapes
      .map(shape => {
        edges = shape.edges()
        "M{place(edges[0].0)}{edges.map(((from, to)) => spell(from, to)).join("")}"
      })
      .join("")
  })
}

test "an icon has the line just when a plain model finds a hole in its square" (paths: Paths) {
  lines = spelled(paths, ((x, y)) => "{x} {y}", (_, (x, y)) => "L{x} {y}")
  (view_box, low, high) = each(("0 0 7 7", 0, 7), ("1 2 3 1", 1, 4), ("3 2 1 3", 2, 5))
  expect findings_on(view_box, lines).count(line => line == hole_line)
    == if is_holed(paths, low, high) { 1 } else { 0 }
}

// Triples a drawing, and slides each column down by (x - 3)^3 / 20 of the old units. That keeps
// every area and overlap, but makes curves of the edges, which share stretches of different
// lengths. This gives the control point of such a curve that stands for the three corners.
fn bent(a: Spot, b: Spot, c: Spot, is_turned: Bool) -> Text {
  across = 100 * (a.0 + b.0 + c.0)
  down = 100 * (a.1 + b.1 + c.1) + 15 * (a.0 - 3) * (b.0 - 3) * (c.0 - 3)
  if is_turned { " {down}e-2 {across}e-2" } else { " {across}e-2 {down}e-2" }
}

test "bending an icon's edges into curves neither makes a hole nor hides one" (
  paths: Paths,
  is_turned: Bool,
) {
  curves = spelled(
    paths,
    a => bent(a, a, a, is_turned),
    (a, b) => {
      "C{bent(a, a, b, is_turned)}{bent(a, b, b, is_turned)}{bent(b, b, b, is_turned)}"
    },
  )

  expect has_hole("-5 -5 36 36", curves) == is_holed(paths, 0, 7)
}

type Millionths = Int where 0 <= it <= 990_000

test "a hole a hundredth of the icon's width is found anywhere" (x: Millionths, y: Millionths) {
  // The first path winds clockwise, but for its one shape that's inside the icon.
  speck = "M-9 0h5v5z M{x}e-6 {y}e-6v.01h.01v-.01z"
  expect has_hole(each("0 0 1 1", "0 .25 1 .5"), [speck, "M0 0H1V1H0z"])
}
