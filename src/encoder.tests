import ./format_model
import ./legacy { Legacy }
import ./pack { Icon, Point }
import ./samples { Sketch, from_hex, outline, pack_of, polygon }

// Few values, so that legs often match, and on both sides of the change from one byte to two.
table Place | coordinate: pack.Coordinate {
  origin    | 0
  near      | 1
  edge      | 63
  past      | 64
}

type Spot = (Place, Place)

fn outlines_of(sketches: [Sketch<Spot>]) -> List<Outline> {
  sketches.map(sketch => sketch.outline(((x, y)) => Point { x: x.coordinate, y: y.coordinate }))
}

fn expect_same_and_no_larger(original: Pack) {
  bytes = encode(original)
  expect Legacy.decode(bytes).pack == original
  expect bytes.size <= Legacy.encode(original).size
}

test "the old decoder reads back any points" (sketches: List<Sketch<Point>>, grid: pack.Grid) {
  outlines = sketches.map(sketch => sketch.outline(point => point))
  icons: List<Icon> = [Icon { name: "a", outlines }, Icon { name: "b".repeat(200), outlines }]
  expect_same_and_no_larger(Pack { grid, icons })
}

test "the old decoder reads back crowded points" (sketches: List<Sketch<Spot>>) {
  expect_same_and_no_larger(pack_of(outlines_of(sketches)))
}

test "the longest legs fit" {
  expect_same_and_no_larger(pack_of([polygon([(-32768, 32767), (32767, -32768), (32767, 32767)])]))
}

test "short steps far from the origin are relative, and long steps back to it are absolute" {
  expect encode_outlines([polygon([(100, 100), (101, 102), (104, 101), (1, 2)])])
    == from_hex("08 c801 c801  31 0204 0601  10 0204")
}

test "a level line joins a run when that's cheaper than its own opcode" {
  expect encode_outlines([polygon([(100, 100), (101, 102), (104, 102), (105, 105)])])
    == from_hex("08 c801 c801  32 0204 0600 0206")
  expect encode_outlines([polygon([(1, 1), (4, 1), (4, 6)])]) == from_hex("08 0202  48 06  50 0a")
}

test "one opcode draws eight steps, and no more" {
  points = List.filled_by(10, n => (n, n * (n + 1) / 2))
  eight = "08 0000  17 0202 0406 060c 0814 0a1e 0c2a 0e38 1048"
  expect encode_outlines([polygon(points[..9])]) == from_hex(eight)
  expect encode_outlines([polygon(points)]).size == from_hex(eight).size + 3
}

test "a smooth curve leaves out its first leg" {
  curves = outline([:quadratic, :cubic], [(0, 0), (1, 3), (3, 4), (5, 5), (9, 5), (9, 1)])
  expect encode_outlines([curves]) == from_hex("08 0000  18 0206 0608  60 0800 0007")
}

test "a staircase repeats its first stair" {
  stairs = polygon([(0, 0), (3, 0), (3, 2), (6, 2), (6, 4), (9, 4), (9, 6), (12, 6)])
  expect encode_outlines([stairs]) == from_hex("08 0000  48 06  50 04  84 01")
}

test "a heart's second half mirrors its first" {
  heart = outline(
    [:cubic, :line, :line, :cubic],
    [(12, 6), (15, 1), (24, 4), (21, 12), (12, 21), (3, 12), (0, 4), (9, 1), (12, 6)],
  )

  expect encode_outlines([heart]) == from_hex("08 180c  20 1e02 3008 2a18  10 182a  d1 00")
}

test "a replay reaches 256 steps back, and no further" {
  gap = each(255, 256)
  var points: List<(Int, Int)> = [(0, 0), (1000, 2000)], x = 1000
  for length in 1..=gap {
    x += if length % 2 == 0 { length } else { -length }
    points.push((x, 2000))
  }

  far_apart = polygon(points + [(x + 1000, 4000)])
  expect encode_outlines([far_apart]).ends_with(from_hex("80 ff")) == (gap == 255)
  expect_same_and_no_larger(pack_of([far_apart]))
}

// Eight edits make at most 161 steps of three legs, which can't leave the range of coordinates.
type Edits = List<format_model.Edit> where it.size <= 8

test "an icon of replays reads back, and no spelling of it is shorter" (edits: Edits) {
  outlines = format_model.outlines_after(edits)
  expect_same_and_no_larger(pack_of(outlines))
  expect encode_outlines(outlines).size == format_model.fewest_bytes_after(edits)
}
