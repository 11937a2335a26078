import ./samples { bytes_of, pack_of, polygon }

fn corner() -> Pack { pack_of([polygon([(0, 0), (2, 0), (2, 2)])]) }

test "a shorter spelling of the same points passes" {
  compared = compare(corner(), bytes_of("08 0000  48 04  50 04"))
  expect compared.icons == [Sizes { old_bytes: 12, new_bytes: 10 }]
  expect compared.whole_file == Sizes { old_bytes: 18, new_bytes: 16 }
}

test "a wrong point, a missing one or damaged bytes are refused" {
  wrong = each("08 0000  48 04  50 06", "08 0000  48 04", "08 0000  48 04  7f")
  expect compare(corner(), bytes_of(wrong)) fails Mismatch.new_differs
}

test "a longer spelling of the same points is refused" {
  expect compare(corner(), bytes_of("08 8000 00  10 0400  10 0404")) fails Mismatch.larger
}

test "the old writer is checked too" {
  Legacy.encode.answer_next(bytes_of("08 0000"))
  expect compare(corner(), bytes_of("08 0000  48 04  50 04")) fails Mismatch.old_differs
}
