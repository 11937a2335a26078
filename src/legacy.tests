import ./pack { Icon, Outline, Point }
import ./samples { Sketch, bytes_of, from_hex, outline, pack_of, polygon }

test "the old writer gives each step an absolute instruction" {
  shape =
    outline([:line, :quadratic, :cubic], [(1, 2), (3, 2), (4, 2), (4, 3), (4, 5), (2, 5), (1, 4)])

  expect Legacy.encode(pack_of([shape, polygon([(7, 8)])]))
    == bytes_of("08 0204  10 0604  18 0804 0806  20 080a 040a 0208  08 0e10")
}

test "a number takes one, two or three bytes" {
  shape = polygon([(63, -64), (64, -65), (8191, -8192), (8192, -8193), (32767, -32768)])
  expect Legacy.encode(pack_of([shape]))
    == bytes_of("08 7e 7f  10 8001 8101  10 fe7f ff7f  10 808001 818001  10 feff03 ffff03")
}

test "a pack lists its grid and its icons" {
  icons: List<Icon> = [Icon { name: "ab", outlines: [] }, Icon { name: "c", outlines: [] }]
  expect Legacy.encode(Pack { grid: 240, icons })
    == concat(["ICP1", from_hex("f001 02  02 6162 00  01 63 00")])
}

fn drawn_by(instructions: Str) -> List<Outline> {
  Legacy.decode(bytes_of(instructions)).pack.icons[0].outlines
}

fn damage_in(bytes: [u8]) -> Text {
  _ = Legacy.decode(bytes) catch e { return e.problem }
  "none"
}

test "the decoder reads back what the old writer wrote" (sketches: List<Sketch<Point>>) {
  original = pack_of(sketches.map(sketch => sketch.outline(point => point)))
  bytes = Legacy.encode(original)
  expect Legacy.decode(bytes) == Decoded { pack: original, icon_sizes: [bytes.size - 6] }
}

test "one opcode can draw several steps" {
  expect drawn_by("08 0000  12 0400 0404 0004") == [polygon([(0, 0), (2, 0), (2, 2), (0, 2)])]
}

test "the decoder says what's wrong with a damaged pack" {
  expect damage_in("") == "it isn't an icon pack"
  expect damage_in("ICP2") == "it isn't an icon pack"
  expect damage_in(concat(["ICP1", from_hex(each("00 00", "03 00", "808002 00"))]))
    == "the grid is invalid"
  expect damage_in(concat(["ICP1", from_hex(each("18 01 00 00", "18 01 01 20 00"))]))
    == "a name is invalid"
  expect damage_in(bytes_of("00")) == "bytes follow the last icon"
  expect damage_in(bytes_of("10 0000")) == "an icon starts with no move"
  expect damage_in(bytes_of(each("08 808004 00", "08 00 808004", "08 818004 00", "08 00 818004")))
    == "a point is out of range"
  expect damage_in(bytes_of("08 ffffffff10 00")) == "a number is too large"
  expect damage_in(bytes_of(each("01", "68", "7f"))) == "an opcode is unknown"
}

test "a pack that's cut anywhere is refused" {
  bytes = bytes_of("08 0204  20 8001 0a 040a 0208")
  for size in 4..bytes.size {
    expect Legacy.decode(bytes[..size]) fails Damaged { problem: "it's cut short", .. }
  }
}

test "relative instructions go from each point to the next" {
  expect drawn_by("28 1414  30 0203  48 06  50 01  38 0200 0002  40 0002 0100 0001  28 0202") == [
    outline(
      [:line, :line, :line, :quadratic, :cubic],
      [(10, 10), (11, 8), (14, 8), (14, 7), (15, 7), (15, 8), (15, 9), (14, 9), (14, 8)],
    ),
    polygon([(15, 9)]),
  ]
}

test "a smooth curve goes on as the last step ended" {
  expect drawn_by("08 0000  48 04  58 0006  60 0100 0101") == [
    outline([:line, :quadratic, :cubic], [(0, 0), (2, 0), (4, 0), (4, 3), (4, 6), (3, 6), (2, 5)]),
  ]
}

test "a repeat may reuse the steps that it draws" {
  expect drawn_by("08 0000  48 04  50 02  82 01")
    == [polygon([(0, 0), (2, 0), (2, 1), (4, 1), (4, 2), (6, 2)])]
  expect drawn_by("08 0400  50 02  81 01") == [polygon([(2, 0), (2, 1)]), polygon([(4, 1), (4, 2)])]
}

test "each kind of replay turns a curve in its own way" {
  (opcode, control, end) = each(
    ("80", (5, 9), (8, 14)),
    ("90", (3, 9), (0, 14)),
    ("a0", (5, 5), (8, 0)),
    ("b0", (3, 5), (0, 0)),
    ("c0", (1, 2), (0, 0)),
    ("d0", (7, 2), (8, 0)),
    ("e0", (1, 12), (0, 14)),
    ("f0", (7, 12), (8, 14)),
  )

  expect drawn_by("08 0000  18 0204 080e  {opcode} 00")
    == [outline([:quadratic, :quadratic], [(0, 0), (1, 2), (4, 7), control, end])]
}

test "the longest backward replay still finds its steps" {
  var instructions = "08 0000"
  for length in 1..=16 { instructions.add(" 48 {(2 * length).hex(2)}") }
  points = drawn_by("{instructions} {"50 02".repeat(255)} cf ff")[0].points
  expect points.last_items(3).map(point => (point.x, point.y)) == [(3, 255), (1, 255), (0, 255)]
}

test "a replay stays inside its icon and the range of coordinates" {
  expect damage_in(bytes_of(each("80 00", "08 0000 80 01", "08 0000 c1 00")))
    == "a replay reaches before its icon"
  expect damage_in(bytes_of("08 feff03 00  80 00")) == "a point is out of range"
  expect damage_in(bytes_of("58 0000")) == "an icon starts with no move"
}
