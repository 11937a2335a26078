import ./design { max_length }

fn stretch_of(points: [Pair]) -> Stretch {
  stretch(points.map(((x, y)) => Place { x, y })) else panic("the edge has no length")
}

fn links_of(edges: [List<Pair>]) -> List<(Size, Size)> {
  links(edges.map(edge => stretch_of(edge)))
}

test "lines overlap in either direction, but not if they only touch, cross or lie side by side" {
  line: List<Pair> = [(0, 0), (6, 3)]
  expect links_of([line, each([(2, 1), (4, 2)], [(8, 4), (4, 2)], [(6, 3), (0, 0)])]) == [(1, 0)]
  expect links_of([line, each([(6, 3), (8, 4)], [(0, 3), (6, 0)], [(0, 1), (6, 4)])]).is_empty()
}

test "a straight curve is a line, and another overlaps only one with the same points" {
  expect links_of([[(0, 0), (6, 3)], [(2, 1), (8, 4), (0, 0), (4, 2)]]) == [(1, 0)]

  loop_out: List<Pair> = [(0, 0), (5, 1), (1, 5), (0, 0)]
  expect links_of([loop_out, loop_out.reversed(), [(0, 0), (5, 1), (1, 6), (0, 0)]]) == [(1, 0)]
}

test "the longest lines don't overflow" {
  far = max_length
  expect links_of([[(-far, far), (far, 1 - far)], [(far, 1 - far), (-far, far)]]) == [(1, 0)]
}

type Step = Int where 0 <= it <= 6
type Row = Int where 0 <= it <= 1

test "just the lines that overlap are linked" (drawn: List<(Row, Step, Step)>, slope: (i8, i8)) {
  (dx, dy) = (Int(slope.0), Int(slope.1))
  lines = drawn.filter(((_, from, to)) => from != to and (dx != 0 or dy != 0))
  found = links_of(lines.map(((row, from, to)) => {
    [from, to].map(step => (step * dx - row * dy, step * dy + row * dx))
  }))

  var group = List.filled_by(lines.size, i => i)
  for (a, b) in found {
    expect b < a and share_a_step(lines[a], lines[b])
    group = group.map(name => if name == group[a] { group[b] } else { name })
  }

  for a, one in lines {
    for b, other in lines { expect not share_a_step(one, other) or group[a] == group[b] }
  }
}

fn share_a_step(a: (Row, Step, Step), b: (Row, Step, Step)) -> Bool {
  a.0 == b.0 and max(min(a.1, a.2), min(b.1, b.2)) < min(max(a.1, a.2), max(b.1, b.2))
}
