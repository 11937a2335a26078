import ./samples { bytes_of, from_hex, pack_of, polygon }

fn corner() -> Pack { pack_of([polygon([(0, 0), (2, 0), (2, 2)])]) }

test "a shorter spelling of the same points passes" {
  compared = compare(corner(), bytes_of("08 0000  48 04  50 04"))
  expect compared.icons == [Sizes { old_bytes: 12, new_bytes: 10 }]
  expect compared.whole_file == Sizes { old_bytes: 18, new_bytes: 16 }
}

test "a wrong point, a missing one or damaged bytes are refused" {
  wrong = each("08 0000  48 04  50 06", "08 0000  48 04", "08 0000  48 04  7f")
  expect compare(corner(), bytes_of(wrong)) fails Mismatch.new_differs
}

test "a longer spelling of the same points is refused" {
  expect compare(corner(), bytes_of("08 8000 00  10 0400  10 0404")) fails Mismatch.larger
}

test "one icon that has grown is refused, though the whole file has shrunk" {
  two = Pack { grid: 24, icons: corner().icons + corner().icons }
  (short, long) = ("01 61  08 0000  48 04  50 04  00", "01 61  08 8000 00  10 0400  10 0404  00")
  bytes = concat(["ICP1", from_hex(each("18 02 {short} {long}", "18 02 {long} {short}"))])
  expect bytes.size < Legacy.encode(two).size
  expect compare(two, bytes) fails Mismatch.larger
}

test "the right points under another name or on another grid are refused" {
  header = each("18 01 01 62", "1a 01 01 61")
  bytes = concat(["ICP1", from_hex("{header}  08 0000  48 04  50 04  00")])
  expect compare(corner(), bytes) fails Mismatch.new_differs
}

test "an old encoding that doesn't decode to the snapped points is refused" {
  Legacy.encode.answer_next(bytes_of("08 0000"))
  expect compare(corner(), bytes_of("08 0000  48 04  50 04")) fails Mismatch.old_differs
}
