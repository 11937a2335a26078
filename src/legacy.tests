import ./pack { Icon }
import ./samples { bytes_of, from_hex, outline, pack_of, polygon }

test "the old writer gives each step an absolute instruction" {
  shape =
    outline([:line, :quadratic, :cubic], [(1, 2), (3, 2), (4, 2), (4, 3), (4, 5), (2, 5), (1, 4)])

  expect Legacy.encode(pack_of([shape, polygon([(7, 8)])]))
    == bytes_of("08 0204  10 0604  18 0804 0806  20 080a 040a 0208  08 0e10")
}

test "a number takes one, two or three bytes" {
  shape = polygon([(63, -64), (64, -65), (8191, -8192), (8192, -8193), (32767, -32768)])
  expect Legacy.encode(pack_of([shape]))
    == bytes_of("08 7e 7f  10 8001 8101  10 fe7f ff7f  10 808001 818001  10 feff03 ffff03")
}

test "a pack lists its grid and its icons" {
  icons: List<Icon> = [Icon { name: "ab", outlines: [] }, Icon { name: "c", outlines: [] }]
  expect Legacy.encode(Pack { grid: 240, icons })
    == concat(["ICP1", from_hex("f001 02  02 6162 00  01 63 00")])
}
