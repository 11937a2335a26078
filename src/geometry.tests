// The area of a shape that's one edge and a line back to its start.
fn area_under(edge: [(Int, Int)]) -> i128 {
  kind = pack.Kind.all.first_where(kind => kind.point_count == edge.size - 1)
    else panic("an edge has two to four points")

  net_area([kind], edge.map(((x, y)) => Place { x, y })) / 60
}

// An arch fills 2/3 of its box if it's a parabola, and 3/5 of its controls' box if it's this cubic.
test "a parabola and a cubic arch have their known areas, wherever they are" (x: i32, y: i32) {
  parabola: List<(Int, Int)> = [(6, 0), (3, 8), (0, 0)].map(((a, b)) => (a + Int(x), b + Int(y)))
  arch: List<(Int, Int)> =
    [(5, 0), (5, 4), (0, 4), (0, 0)].map(((a, b)) => (a + Int(x), b + Int(y)))
  expect area_under(parabola) == 16 and area_under(arch) == 12
  expect area_under(arch.reversed()) == -12
}

test "the largest curves don't overflow" {
  far = design.max_length
  expect area_under([(far, -far), (far, far), (-far, far), (-far, -far)])
    == i128(far) * far * 12 / 5
}
