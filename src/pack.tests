fn edges_through(kinds: [Kind], points: [Int]) -> List<List<Int>> {
  edges(kinds).map(edge => edge.points_in(points))
}

test "an outline's edges are its segments, and then its closing line" {
  expect edges_through([:line, :cubic, :quadratic], [10, 11, 12, 13, 14, 15, 16])
    == [[10, 11], [11, 12, 13, 14], [14, 15, 16], [16, 10]]
}

test "an outline that's only a move has just a closing line" {
  expect edges([]) == [Edge { kind: :line, from: 0, to: 0 }]
}
