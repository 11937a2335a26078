import ./drawing_model { Drawn }
import ./listing
import ./samples

// The path as `show` would print it.
fn written(path: Str, grid: Grid = 24) -> Text {
  snapped = snap.snap_pack(add_to_all(samples.designs("icon a 24 {path}"), grid), grid)
  listing.text(snapped).lines()[1..].join(" ")
}

test "each of two staggered lines gains the other's end" {
  expect written("M2 2L12 5.5V1z M22 9L7 3.75V12H22z")
    == "M2 2 L7 4 L12 6 L12 1 Z M22 9 L12 6 L7 4 L7 12 L22 12 Z"
}

test "a closing line's corners come last" {
  expect written("M2 2H22V9z M7 3.75L17 7.25V12H7z")
    == "M2 2 L22 2 L22 9 L17 7 L7 4 Z M7 4 L17 7 L17 12 L7 12 Z"
}

test "one outline's lines can share a stretch" {
  expect written("M0 0L5 1.7L10 3.4z") == "M0 0 L5 2 L10 3 L5 2 Z"
}

test "a group whose ends snap onto one line stays as it is" {
  expect written("M2 2L22 12V2z M6 4L12 7V15H6z") == "M2 2 L22 12 L22 2 Z M6 4 L12 7 L12 15 L6 15 Z"
}

test "a group is bent by an end that only a third line has" {
  expect written("M0 0L8 4V0z M4 2L12 6V9z M10 5L15 7.5V0z")
    == "M0 0 L4 2 L8 4 L8 0 Z M4 2 L8 4 L10 5 L12 6 L12 9 Z M10 5 L12 6 L15 8 L15 0 Z"
}

test "a group that only touches a bent one stays as it is" {
  expect written("M0 0L8 4V0z M4 2L8 4V9z M8 4L16 8V0z M8 4L11 5.5V9z")
    == "M0 0 L8 4 L8 0 Z M4 2 L8 4 L8 9 Z M8 4 L11 6 L16 8 L16 0 Z M8 4 L11 6 L11 9 Z"
}

test "touching at one point isn't sharing" {
  expect written("M2 2L22 9V2z M7 3.75L9 12H4z") == "M2 2 L22 9 L22 2 Z M7 4 L9 12 L4 12 Z"
  expect written("M2 2L7 3.75V1z M7 3.75L22 9V14H7z")
    == "M2 2 L7 4 L7 1 Z M7 4 L22 9 L22 14 L7 14 Z"
}

test "a straight curve takes no part" {
  expect written("M2 2L22 9V2z M2 2Q4 2.7 7 3.75V12H2z", 240)
    == "M20 20 L220 90 L220 20 Z M20 20 Q40 27 70 38 L70 120 L20 120 Z"
  expect written("M2 2Q4 2.7 22 9V2z M2 2L7 3.75V12H2z", 240)
    == "M20 20 Q40 27 220 90 L220 20 Z M20 20 L70 38 L70 120 L20 120 Z"
}

test "the longest lines don't overflow, even far outside the format's range" {
  icon = samples.designs("icon a 1e-9 M-1e5 -1e5L1e5 1e5L1 1z M-1e5 1e5L1e5 -1e5L1 -1z")[0]
  expect add_to_icon(icon, 32766) == icon
}

// There are `copies` of one line, each of which gains both ends of 100 short ones. Then comes
// `rest`.
fn crowded(copies: Size, rest: Str) -> Icon {
  short = List.filled_by(100, i => "M{20 * i + 10}e-2 {7 * i + 3}.5e-2l.1 .035V9z")
  samples.designs("icon a 24 {"M0 0L21 7.35V0z".repeat(copies)} {short.join(" ")} {rest}")[0]
}

test "an icon may gain 100,000 corners, and no more" {
  at_limit = add_to_icon(crowded(500, ""), 240)
  expect at_limit.outlines.sum(outline => outline.added.size) == 100_000
  expect add_to_icon(crowded(500, "M2 2L22 9V2z M2 2L7 3.75V12H2z"), 240) fails TooMany {
    icon: "a",
  }
}

test "the limit is for each icon, and leaves out groups that stay as they are" {
  expect add_to_all([crowded(300, ""), crowded(300, "")], 240) succeeds
  expect add_to_icon(crowded(501, ""), 4800) == crowded(501, "")
}

// A point is some steps along one of two slants that run side by side.
type Step = Int where 0 <= it <= 9
type Slope = Int where -5 <= it <= 5
type Lane = Int where 0 <= it <= 3
data Stop { step: Step, lane: Lane, kind: Kind? }
type Stops = List<Stop> where it.size <= 14

// A stop with no kind starts an outline. Curves are straight, and most stops are on the first
// slant.
fn drawing(stops: [Stop], across: Int, down: Int) -> List<Drawn> {
  var drawn: List<Drawn> = [Drawn { kinds: [], points: [(0, 0)] }]
  for stop in stops {
    point = (stop.step * across + stop.lane / 3, stop.step * down + 3 * (stop.lane / 3))
    if stop.kind is some(kind) {
      edit last = drawn[drawn.size - 1]
      last.kinds.push(kind)
      last.points.grow_by(kind.point_count, point)
    } else {
      drawn.push(Drawn { kinds: [], points: [point] })
    }
  }

  drawn
}

fn icon_of(drawn: [Drawn]) -> Icon {
  quarter = design.unit / 4
  outlines = drawn.map(outline => {
    points = outline.points.map(((x, y)) => Point { x: x * quarter, y: y * quarter })
    Outline { kinds: outline.kinds, points }
  })

  Icon { name: "a", frame: design.Frame.square(24 * design.unit), outlines }
}

test "an icon gains the corners that a plain model gives" (
  stops: Stops,
  across: Slope,
  down: Slope,
) {
  drawn = drawing(stops, across, down)
  for grid in [6, 24, 48] {
    cornered = add_to_icon(icon_of(drawn), grid).outlines
    expect cornered.size == drawn.size
    for i, expected in icon_of(drawing_model.with_corners(drawn, 24, grid)).outlines {
      expect Outline { ..cornered[i], added: [] } == expected

      var own = copy cornered[i].points
      for at in reverse cornered[i].added { own.remove(at) }
      expect own == icon_of(drawn).outlines[i].points
    }
  }
}
