import ./pack { Icon, Outline, Point }
import ./samples { Sketch, bytes_of, from_hex, outline, pack_of, polygon }

test "the old writer gives each step an absolute instruction" {
  shape =
    outline([:line, :quadratic, :cubic], [(1, 2), (3, 2), (4, 2), (4, 3), (4, 5), (2, 5), (1, 4)])

  expect Legacy.encode(pack_of([shape, polygon([(7, 8)])]))
    == bytes_of("08 0204  10 0604  18 0804 0806  20 080a 040a 0208  08 0e10")
}

test "a number takes one, two or three bytes" {
  shape = polygon([(63, -64), (64, -65), (8191, -8192), (8192, -8193), (32767, -32768)])
  expect Legacy.encode(pack_of([shape]))
    == bytes_of("08 7e 7f  10 8001 8101  10 fe7f ff7f  10 808001 818001  10 feff03 ffff03")
}

test "a pack lists its grid and its icons" {
  icons: List<Icon> = [Icon { name: "ab", outlines: [] }, Icon { name: "c", outlines: [] }]
  expect Legacy.encode(Pack { grid: 240, icons })
    == concat(["ICP1", from_hex("f001 02  02 6162 00  01 63 00")])
}

fn drawn_by(instructions: Str) -> List<Outline> {
  Legacy.decode(bytes_of(instructions)).pack.icons[0].outlines
}

fn problem_in(bytes: [u8]) -> Text {
  _ = Legacy.decode(bytes) catch e { return e.problem }
  "none"
}

test "the decoder reads back what the old writer wrote" (sketches: List<Sketch<Point>>) {
  original = pack_of(sketches.map(sketch => sketch.outline(point => point)))
  bytes = Legacy.encode(original)
  expect Legacy.decode(bytes) == Decoded { pack: original, icon_sizes: [bytes.size - 6] }
}

test "one opcode can draw several steps" {
  expect drawn_by("08 0000  12 0400 0404 0004") == [polygon([(0, 0), (2, 0), (2, 2), (0, 2)])]
}

test "the decoder says what's wrong with a damaged pack" {
  expect problem_in("") == "it isn't an icon pack"
  expect problem_in("ICP2") == "it isn't an icon pack"
  expect problem_in(concat(["ICP1", from_hex(each("00 00", "03 00", "808002 00"))]))
    == "the grid is invalid"
  expect problem_in(concat(["ICP1", from_hex(each("18 01 00 00", "18 01 01 20 00"))]))
    == "a name is invalid"
  expect problem_in(bytes_of("00")) == "bytes follow the last icon"
  expect problem_in(bytes_of("10 0000")) == "an icon starts with no move"
  expect problem_in(bytes_of("08 808004 00")) == "a point is out of range"
  expect problem_in(bytes_of("08 ffffffff10 00")) == "a number is too large"
  expect problem_in(bytes_of(each("01", "68", "7f"))) == "an opcode is unknown"
}

test "a pack that's cut anywhere is refused" {
  bytes = bytes_of("08 0204  20 8001 0a 040a 0208")
  for size in 4..bytes.size {
    expect Legacy.decode(bytes[..size]) fails Damaged { problem: "it's cut short", .. }
  }
}
