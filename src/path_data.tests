import ./design { unit }
import ./samples { problem_in }

fn length_of(text: Str) -> Int {
  var scanner = scan.new(text)
  read_length(edit scanner)
}

fn outlines_of(text: Str) -> List<Outline> {
  var scanner = scan.new(text)
  outlines = read_outlines(edit scanner)
  scanner.expect_end()
  outlines
}

test "a number is read exactly, however it's spelled" {
  expect length_of(each("1.5", "+1.50", "001.5000000000000", "15e-1", ".15E+1")) == 1_500_000_000
  expect length_of(each("0", "-0.", ".0", "0e999")) == 0
  expect length_of("-1e-9") == -1 and length_of("1200") == 1200 * unit
  expect length_of("100000") == design.max_length
}

test "any length reads back" (length: Length) {
  sign = if length < 0 { "-" } else { "" }
  expect length_of("{sign}{length.abs() / unit}.{(length.abs() % unit).zero_pad(9)}") == length
}

test "absolute commands give their own points" {
  points = [(1, 2), (3, 4), (5, 6), (7, 8), (9, 10), (11, 12), (13, 14)]
  expect outlines_of("M1 2 L3 4 Q5 6 7 8 C9 10 11 12 13 14 Z") == [
    Outline {
      kinds: [:line, :quadratic, :cubic],
      points: points.map(((x, y)) => Point { x: x * unit, y: y * unit }),
    },
  ]
}

test "each shorthand means the same as its long form" {
  (short, long) = each(
    ("M1 2 3 4 5 6", "M1 2 L3 4 L5 6"),
    ("m1 2 3 4m1 1", "M1 2 L4 6 M5 7"),
    ("M1,2H3V4h1v-1", "M1 2 L3 2 L3 4 L4 4 L4 3"),
    ("M1.5.5-1-2", "M1.5 0.5 L-1 -2"),
    ("M1 1q1 2 3 0t3 0T9 9", "M1 1 Q2 3 4 1 Q6 -1 7 1 Q8 3 9 9"),
    ("M1 1c1 0 2 1 2 2s1 2 2 2", "M1 1 C2 1 3 2 3 3 C3 4 4 5 5 5"),
    ("M0 0Q1 2 3 0S4 4 5 5T6 6", "M0 0 Q1 2 3 0 C3 0 4 4 5 5 Q5 5 6 6"),
    ("M1 1h2v2zm1 0h1", "M1 1 L3 1 L3 3 M2 1 L3 1"),
    ("M1 1q1 2 3 0zzt1 1", "M1 1 Q2 3 4 1 M1 1 Q1 1 2 2"),
    ("M.1 0l.2 0", "M.1 0 L.3 0"),
  )

  expect outlines_of(short) == outlines_of(long)
}

test "an arc means what SVG says" {
  quarter = "M1 0C1 .552284750 .552284750 1 0 1"
  (arc, plain) = each(
    ("M1 0A1 1 0 0 1 0 1", quarter),
    ("M1 0a1,1,0,0,1,-1,1", quarter),
    ("M1 0A-1-1 7 010 1", quarter),
    ("M1 0a1 1 0 01-1 1 1 1 0 00 1-1", "{quarter} C.552284750 1 1 .552284750 1 0"),
    ("M1 0A.1.1 0 11-1 0", "{quarter} C-.552284750 1 -1 .552284750 -1 0"),
    ("M1 0A0 5 0 1 1 4 4a5 0 0 0 0 1 1", "M1 0L4 4L5 5"),
    ("M1 0h1a3 3 0 1 1 0 0A0 0 0 0 0 2 0v1za1 1 0 0 0 0 0", "M1 0h1v1z"),
    ("M1 0A1 1 0 0 1 0 1S2 2 3 3S4 4 5 5", "{quarter} C0 1 2 2 3 3 C4 4 4 4 5 5"),
    ("M0 0C1 1 2 1 3 0a1 1 0 0 0 0 0S4 4 5 5", "M0 0C1 1 2 1 3 0C3 0 4 4 5 5"),
    ("M0 0Q1 1 3 0a1 1 0 0 0 0 0T5 5", "M0 0Q1 1 3 0Q3 0 5 5"),
  )

  expect outlines_of(arc) == outlines_of(plain)
}

test "a mistake is named, with its place" {
  expect problem_in(outlines_of, "L1 1") == "1:1: a path must start with M"
  expect problem_in(outlines_of, each("M1 1a1 1 0 2 0 2 2", "M1 1a1 1 0 -0 0 2 2", "M1 1a1 1 0 "))
    == "1:12: expected a flag, 0 or 1"
  expect problem_in(outlines_of, "M1 1a60000 60000 0 1 0 2 2") == "1:6: {too_large}"
  expect problem_in(outlines_of, each("M1 ", "M1 Z", "M1 -", "M1 .", "M1,,2"))
    == "1:4: expected a number"
  expect problem_in(outlines_of, each("M1e 1", "M1e99999999999999999999"))
    == "1:4: an exponent is missing or too large"
  expect problem_in(outlines_of, each("M.0000000001 0", "M1e-999 0")) == "1:2: {too_precise}"
  expect problem_in(
    outlines_of,
    each("M100000.000000001 0", "M1e999 0", "M-99999999999999999999 0"),
  ) == "1:2: {too_large}"
  expect problem_in(outlines_of, "M100000 0h1") == "1:11: {too_large}"
  expect problem_in(outlines_of, "M0 0Q0 0 60000 0T0 0") == "1:18: {too_large}"
}

test "any text is read or refused" (text: Text) { _ = problem_in(outlines_of, "M{text}") }
