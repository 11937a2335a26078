import ./corners
import ./report
import ./samples
import ./snap

// The findings for a path, with one cell to each unit.
fn lost_from(path: Str) -> List<Text> {
  icon = corners.add_to_icon(samples.designs("icon a 24 {path}")[0], 24)
  of_icon(icon, snap.snap_icon(icon, 24)).map(report.finding_text)
}

test "shared edges, straight curves and repeated points in the design aren't losses" {
  expect lost_from("M0 0H4.4V4H0z M4.4 0H9V4H4.4V0z").is_empty()
  expect lost_from("M0 0Q2 0 4 0h0H6V4z").is_empty()
}

test "an outline that's gone is reported once, without its details" {
  expect lost_from("M0 0H9V9z M1 1h.3q.1 .1 0 .3z")
    == ["outline 2 collapses to nothing: it's a single point"]
  expect lost_from("M1 1V9H9V8.8H1.2V1z") == ["outline 1 collapses to nothing: it encloses no area"]
}

test "a thin ring, and a thin frame with two panes, are reported as canceling out" {
  expect lost_from("M1 1H9V9H1z M1.2 1.2V8.8H8.8V1.2z")
    == ["outline 2 collapses to nothing: it and outline 1 cancel out"]
  expect lost_from("M1 1H9V9H1z M1.2 1.2V8.8H4.9V1.2z M5.1 1.2V8.8H8.8V1.2z").first()
    == "outline 3 collapses to nothing: it and those before it, from outline 1 on, cancel out"
}

test "a short edge disappears, and a gap closes" {
  expect lost_from("M0 0H5V.25L9 4H0z") == ["outline 1: (5, 0.25) merges with (5, 0)"]
  expect lost_from("M0 0H4V4z M4.1 4H9V9z")
    == ["outline 2: (4.1, 4) merges with (4, 4) of outline 1"]
}

test "a shallow curve goes flat" {
  expect lost_from("M0 0Q3 -.4 9 0V9z") == ["outline 1: the curve from (0, 0) to (9, 0) goes flat"]
}

test "a shallow corner goes flat, even where the outline starts or ends" {
  path =
    each("M0 0L3 -.4L9 0V9z", "M3 -.4L9 0V9L0 0z", "M3 -.4L9 0V9L0 0L3 -.4", "M9 0V9L0 0L3 -.4")
  expect lost_from(path) == ["outline 1: the corner at (3, -0.4) goes flat"]
}

test "symmetry about a line between grid lines is reported if it's lost" {
  reason = "no longer match, as its middle is between grid lines"
  expect lost_from("M1 0H4L2.5 5z") == ["outline 1: left and right {reason}"]
  expect lost_from("M0 1V4L5 2.5z") == ["outline 1: top and bottom {reason}"]
  expect lost_from("M1 0H2.4V3H1z M4.2 0H5.6V3H4.2z") == ["the whole icon: left and right {reason}"]
  expect lost_from("M1 0H6L4 5H3z").is_empty()
}

test "a merged point is listed once, however many outlines share it" {
  expect lost_from("M0 0H4V4z M4.1 4H9V9z M4.1 4V8H2z")
    == ["outline 2: (4.1, 4) merges with (4, 4) of outline 1"]
}

test "a curve's end can merge, and its control points can't" {
  expect lost_from("M0 0Q5 -4 9 0L9.2 0L7 9z") == ["outline 1: (9.2, 0) merges with (9, 0)"]
  expect lost_from("M0 0C.2 0 5 -4 9 0V9z").is_empty()
}

test "a cubic goes flat only if all four of its points do" {
  expect lost_from("M0 0C2 .4 4 0 9 0V9z")
    == ["outline 1: the curve from (0, 0) to (9, 0) goes flat"]
  expect lost_from("M0 0C2 .4 4 0 9 3V9z").is_empty()
}

test "where a line meets a curve or a loop, there's no corner to go flat" {
  path =
    each("M0 0L3 -.4Q5 -4 9 0V9z", "M0 0Q1 -4 3 -.4L9 0V9z", "M0 0L3 -.4c-2 -4 2 -4 0 0L9 0V9z")
  expect lost_from(path).is_empty()
}

test "each detail names its own outline, after one that's fine and one that's gone" {
  (path, lost) = each(
    ("M0 0H5V.25L9 4H0z", "(5, 0.25) merges with (5, 0)"),
    ("M0 0Q3 -.4 9 0V9z", "the curve from (0, 0) to (9, 0) goes flat"),
    ("M0 0L3 -.4L9 0V9z", "the corner at (3, -0.4) goes flat"),
    ("M1 0H4L2.5 5z", "left and right no longer match, as its middle is between grid lines"),
  )

  expect lost_from("M20 20h3v2z M15 15 {path}")
    == ["outline 2 collapses to nothing: it's a single point", "outline 3: {lost}"]
}

test "lost symmetry is found outside the icon, and across three outlines" {
  lost = "left and right no longer match, as its middle is between grid lines"
  expect lost_from("M-4 0H-1L-2.5 5z") == ["outline 1: {lost}"]
  expect lost_from("M1 0H2.4V3H1z M4.2 0H5.6V3H4.2z M1 5H5.6V7H1z") == ["the whole icon: {lost}"]
}

type Tenths = Int where 1 <= it <= 200

test "symmetry about a grid line is never lost" (line: u8, half: List<(Tenths, Tenths)>) {
  right = half.map(((x, y)) => "{10 * Int(line) + x}e-1 {y}e-1")
  left = half.map(((x, y)) => "{10 * Int(line) - x}e-1 {y}e-1").reversed()
  path = "M{line} 0 {(right + left).join(" ")}"
  expect not lost_from(path).any(finding => finding.contains("left and right"))
}

// These wind opposite ways, and have the same area, middle and spread.
test "a star made of a triangle and its flipped copy hasn't collapsed" {
  expect lost_from("M12 2L21 17H3z M12 22L21 7H3z").is_empty()
}

test "a thin wall or gap is reported when it closes, though no points merge" {
  lands = "lands on the edge from"
  expect lost_from("M2 2H22V22H2z M2.3 6V18H18V6z")
    == ["outline 2: the edge from (2.3, 6) to (2.3, 18) {lands} (2, 22) to (2, 2) of outline 1"]
  expect lost_from("M2 2H10V22H2z M10.3 6H18V18H10.3z")
    == ["outline 2: the edge from (10.3, 18) to (10.3, 6) {lands} (10, 2) to (10, 22) of outline 1"]
  expect lost_from("M2 2Q8 8 14 2V0H20V20H14V2Q8 8.3 2 2z")
    == ["outline 1: the edge from (14, 2) to (2, 2) {lands} (2, 2) to (14, 2)"]

  lens = "M2 10Q10 0 18 10Q10 20 2 10z"
  expect lost_from("{lens} M20 20h2v2z M2 10H18Q10 .3 2 10z M2 10Q10 19.7 18 10z") == [
    "outline 3: the edge from (18, 10) to (2, 10) {lands} (2, 10) to (18, 10) of outline 1",
    "outline 4: the edge from (2, 10) to (18, 10) {lands} (18, 10) to (2, 10) of outline 1",
  ]
}

test "an edge that's shared with a straight curve is reported when it opens" {
  expect lost_from("M0 0L9 3H0z M0 0H4.5V1.5Q3 1 0 0z M20 20h2v1z") == [
    "outline 2: the edge from (4.5, 1.5) to (0, 0) parts from the edge from (0, 0) to (9, 3) of "
      + "outline 1",
  ]
}

test "a line that gains a corner is reported when it leaves a straight curve with its ends" {
  expect lost_from("M0 0L9 3V0z M0 0C0 0 9 3 9 3H0z").is_empty()
  expect lost_from("M0 0L9 3V0z M0 0C0 0 9 3 9 3H0z M0 0L4.5 1.5V-5z")
    .any(finding => finding.starts_with("outline 2: the edge from (0, 0) to (9, 3) parts from"))
}

test "an edge that stays shared isn't reported, whether it's whole or in part" {
  path = each(
    "M0 0H4.4V9H0z M4.4 2.2H9V5H4.4z",
    "M0 0L9.2 3.1H0z M9.2 3.1L0 0H9.2z",
    "M0 0L9 3H0z M0 0H6V2z",
    "M0 0L9 3H0z M0 0H4.5V1.5z M20 20h2v1z",
    "M0 0Q5.3 -4 9 0.2V9z M9 0.2Q5.3 -4 0 0V-8z",
    "M0 0C1.5 .5 4.5 1.5 9 3H0z M9 3C4.5 1.5 1.5 .5 0 0H9z",
  )

  expect lost_from(path).is_empty()
}

test "an added corner is reported on as if the designer had drawn it" {
  neighbor = "M4.5 1.5L8.7 2.9V9z"
  found = lost_from("M0 0L9 3V0z {neighbor}")
  expect found == ["outline 1: (9, 3) merges with (8.7, 2.9)"]
  expect found == lost_from("M0 0L4.5 1.5L8.7 2.9L9 3V0z {neighbor}")
}

test "an outline with no area is still reported once it has gained a corner" {
  expect lost_from("M0 0L5 1.7L10 3.4z") == ["outline 1 collapses to nothing: it encloses no area"]
}

test "lost symmetry is judged on the designer's own points" {
  lost = "left and right no longer match, as its middle is between grid lines"

  // The corner on one side neither hides the loss, nor is one.
  expect lost_from("M7.5 0l3 9h-6z M8.5 3L9.5 6H15V3z") == ["outline 1: {lost}"]
  expect lost_from("M8 0l3 9h-6z M8.5 1.5L9.5 4.5H15V1.5z").is_empty()

  // The second outline has collapsed, so the whole icon is the other two, less the added corners.
  expect lost_from("M0 0L2.4 7.2H0z M1 3L1.5 4.5z M6.6 0L4.2 7.2H6.6z")
    == ["outline 2 collapses to nothing: it's a straight line", "the whole icon: {lost}"]
}

type Corner = (Int, Int)

// Whether two lines have a stretch in common, and not just a point.
fn run_together(a: Corner, b: Corner, c: Corner, d: Corner) -> Bool {
  (dx, dy) = (b.0 - a.0, b.1 - a.1)
  along = [c, d].map(((x, y)) => (x - a.0) * dx + (y - a.1) * dy).sorted()
  [c, d].all(((x, y)) => (x - a.0) * dy == (y - a.1) * dx)
    and max(along[0], 0) < min(along[1], dx * dx + dy * dy)
}

// For each side of one triangle and each of the other, whether they run together.
fn contacts(one: [Corner], other: [Corner]) -> List<Bool> {
  List.filled_by(9, n => {
    run_together(one[n / 3], one[(n / 3 + 1) % 3], other[n % 3], other[(n + 1) % 3])
  })
}

type Reach = Int where -9 <= it <= 9
type Quarter = Int where -2 <= it <= 6
type Nudge = Int where -1 <= it <= 1

// Lengths are in quarters of a cell. The second triangle stands on the first's side, or nearly so.
test "with no finding, edges run together on the grid just where they did in the design" (
  x: Reach,
  y: Reach,
  from: Quarter,
  to: Quarter,
  nudge: Nudge,
) {
  one: List<Corner> = [(0, 0), (4 * x, 4 * y), (-60, 52)]
  other: List<Corner> = [(from * x + nudge, from * y), (to * x + nudge, to * y), (68, -44)]
  paths = [one, other].map(corners => corners.map(((a, b)) => "{25 * a}e-2 {25 * b}e-2").join(" "))
  icon = samples.designs("icon a 24 M{paths[0]} M{paths[1]}")[0]
  snapped = snap.snap_icon(icon, 24)
  after: List<List<Corner>> =
    snapped.outlines.map(outline => outline.points.map(point => (point.x, point.y)))
  expect not of_icon(icon, snapped).is_empty()
    or contacts(one, other) == contacts(after[0], after[1])
}

test "lost symmetry is reported even if the snapped points, as a set, are still symmetric" {
  expect lost_from("M1.25 9C-4.9 5 .6 0 0 0H2.5C1.9 0 7.4 5 1.25 9z")
    == ["outline 1: left and right no longer match, as its middle is between grid lines"]
}

// The outline is a pair of cubics that mirror each other, about a line at `sum` twentieths.
test "a symmetric outline is reported just when its snapped sides don't match" {
  is_upright = each(true, false)
  for code in 0..6 * 8 * 8 {
    (sum, end, control) = (20 + 3 * (code % 6), 2 * (code / 6 % 8), 2 * (code / 48) + 1)
    left: List<Corner> = [(end, 0), (control, 0), (-49, 50), (-20, 90)]
    corners = left + left.reversed().map(((x, y)) => (sum - x, y))
    points = corners.map(((x, y)) => if is_upright { "{x}e-1 {y}e-1" } else { "{y}e-1 {x}e-1" })
    path = "M{points[0]} C{points[1..4].join(" ")} L{points[4]} C{points[5..].join(" ")}"

    icon = samples.designs("icon a 24 {path}")[0]
    snapped = snap.snap_icon(icon, 24)
    across = snapped.outlines[0].points.map(point => if is_upright { point.x } else { point.y })
    sides_match = [1, 2, 3].all(i => across[i] + across[7 - i] == across[0] + across[7])
    mirror: Mirror = if is_upright { :vertical } else { :horizontal }
    expect of_icon(icon, snapped).has(:uneven(0, mirror)) == not sides_match
  }
}

// On the grid its third point is on the other side of its long edge, so it winds as the box does.
test "a thin hole is reported when it turns inside out, and so is filled in" {
  expect lost_from("M-5 -5H20V20H-5z M0 0L10 3.4L5.6 1.6z")
    == ["outline 2: it turns inside out, which may fill in a hole"]
}

// The sign says which way the triangle winds.
fn turn(a: Corner, b: Corner, c: Corner) -> Int {
  ((b.0 - a.0) * (c.1 - a.1) - (b.1 - a.1) * (c.0 - a.0)).sign()
}

// Lengths are in tenths. The hole's third point is near its long edge, as a corner or a control.
test "with no finding, a hole is still a hole" (x: Reach, y: Reach, wobble: (Reach, Reach)) {
  end: Corner = (13 * x, 13 * y)
  for share in 1..13 {
    middle: Corner = (share * x + wobble.0 / 3, share * y + wobble.1 / 3)
    (near, far) = ("{middle.0}e-1 {middle.1}e-1", "{end.0}e-1 {end.1}e-1")
    for path in ["M0 0L{near} {far}", "M0 0Q{near} {far}", "M0 0C{near} {near} {far}"] {
      icon = samples.designs("icon a 24 M-15 -15H15V16H-15z {path}")[0]
      snapped = snap.snap_icon(icon, 24)
      after: List<Corner> = snapped.outlines[1].points.map(point => (point.x, point.y))
      is_hole = turn(after[0], after[1], after[after.size - 1]) < 0
      expect turn((0, 0), middle, end) >= 0 or is_hole or not of_icon(icon, snapped).is_empty()
    }
  }
}
