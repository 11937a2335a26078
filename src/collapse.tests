import ./samples { outline, polygon }

fn box(left: Int, right: Int) -> Outline { polygon([(left, 0), (right, 0), (right, 4), (left, 4)]) }

fn hole(left: Int, right: Int) -> Outline {
  polygon([(left, 0), (left, 4), (right, 4), (right, 0)])
}

test "one outline collapses to a point, to a line or to no area" {
  expect of_outlines([polygon([(3, 3)]), polygon([(3, 3), (3, 3)])]) == [:point, :point]
  expect of_outlines([box(2, 2), outline([:quadratic], [(0, 0), (4, 2), (2, 1)])]) == [:line, :line]
  expect of_outlines([polygon([(0, 0), (0, 5), (5, 5), (2, 5), (0, 5)])]) == [:no_area]
  expect of_outlines([box(0, 1), polygon([(0, 0), (4, 0), (0, 4), (4, 4)])]) == [none, none]
}

test "a hole that fills its outline cancels it, even with others between them" {
  expect of_outlines([box(0, 4), box(6, 9), hole(0, 4)]) == [none, none, :cancels(0)]
  expect of_outlines([box(0, 4), hole(0, 4), hole(0, 4)]) == [none, :cancels(0), none]
}

test "several holes that together fill their outline cancel it" {
  expect of_outlines([box(7, 9), box(0, 4), hole(0, 1), hole(1, 4)])
    == [none, none, none, :cancels_from(1)]
}

test "a smaller hole, a hole elsewhere or a second copy cancels nothing" {
  expect of_outlines([box(0, 4), each(hole(1, 3), hole(5, 9), box(0, 4))]) == [none, none]
}

// A strip that's 4 cells high, from one of these columns to another, is a box, a hole or a line.
type Column = Int where 0 <= it <= 3

fn paint_nothing(strips: [(Column, Column)]) -> Bool {
  [0, 1, 2].all(cell => {
    strips.count(((from, to)) => from <= cell < to)
      == strips.count(((from, to)) => to <= cell < from)
  })
}

test "strips are reported just when they paint nothing, alone, in pairs or in runs" (
  strips: List<(Column, Column)>,
) {
  var is_paired = List.filled(strips.size, false)
  for i, how in of_outlines(strips.map(((from, to)) => box(from, to))) {
    (from, to) = strips[i]
    before = List.filled_by(i + 1, n => n)
    partner = before.find_last_where(n => n < i and strips[n] == (to, from) and not is_paired[n])
    if from == to {
      expect how == :line
    } else if partner is some(other) {
      expect how == :cancels(other)
      is_paired[other] = true
      is_paired[i] = true
    } else if before.find_last_where(n => paint_nothing(strips[n..i + 1])) is some(first) {
      expect how == :cancels_from(first)
    } else {
      expect how is none
    }
  }
}

test "a speck among outlines that cancel out hides nothing" {
  speck = polygon([(9, 9)])
  expect of_outlines([speck, box(0, 4), speck, hole(0, 1), speck, hole(1, 4), speck])
    == [:point, none, :point, none, :point, :cancels_from(1), :point]
}

// The model paints a polygon by the nonzero rule. Its samples are finer than any gap between lines
// through so few points, and are offset so that none is on such a line.
fn paints_something(corners: [(Int, Int)], cells: Int = 2) -> Bool {
  for row in 0..30 * cells {
    for column in 0..30 * cells {
      if winding(corners, 100 * column + 37, 100 * row + 11) != 0 { return true }
    }
  }

  false
}

fn winding(corners: [(Int, Int)], x: Int, y: Int) -> Int {
  var total = 0
  for i, (ax, ay) in corners {
    (bx, by) = corners[(i + 1) % corners.size]
    side = (bx - ax) * (y - 3000 * ay) - (by - ay) * (x - 3000 * ax)
    if 3000 * ay < y < 3000 * by and side > 0 { total += 1 }
    if 3000 * by < y < 3000 * ay and side < 0 { total -= 1 }
  }

  total
}

test "a small polygon is reported just when it paints nothing" {
  for code in 0..9.pow(5) by 7 {
    corners = List.filled_by(5, i => (code / 9.pow(i) % 3, code / 9.pow(i) / 3 % 3))
    expect (of_outlines([polygon(corners)])[0] is none) == paints_something(corners)
  }
}

type Third = Int where 0 <= it <= 2

test "any polygon that paints nothing is reported" (path: List<(Third, Third)>, turn: u8) {
  // Going back part of the way makes an empty polygon likely.
  corners: List<(Int, Int)> = [(0, 0)] + path.map(((x, y)) => (x, y))
  looped = corners + corners.reversed()[..corners.size - turn % min(corners.size + 1, 3)]
  expect paints_something(looped) or of_outlines([polygon(looped)])[0] is not none
}

type Offset = Int where -2 <= it <= 2
type Blade = List<(Offset, Offset)> where 1 <= it.size <= 3

// Four quarter turns of a blade balance about (2, 2) in every direction. So sums over what it fills
// can hardly tell it from its mirror image, which winds the other way.
fn pinwheel(blade: Blade) -> List<(Int, Int)> {
  var corners = List<(Int, Int)>()
  for (cos, sin) in [(1, 0), (0, 1), (-1, 0), (0, -1)] {
    for (x, y) in blade { corners.push((2 + cos * x - sin * y, 2 + sin * x + cos * y)) }
  }

  corners
}

test "outlines that paint something aren't said to cancel, however well they balance" (
  blade: Blade,
) {
  one = pinwheel(blade)
  other = one.map(((x, y)) => (4 - x, y))
  joined = one + [one[0]] + other + [other[0]]
  is_blank = not paints_something(joined, cells: 4)
  expect (of_outlines([polygon(joined)])[0] is not none) == is_blank
  expect (of_outlines([polygon(one), polygon(other)])[1] is not none) == is_blank
}
