// Lemmas about lines that are on one track.

part of corners

spec fn passes(track: Track, point: Point) -> Bool {
  opaque
  track.runs_through(point.x, point.y)
}

spec fn lies_on(line: Line, track: Track) -> Bool {
  line.from != line.to and passes(track, line.from) and passes(track, line.to)
}

// Three points on one track make no triangle.
proof fn are_in_line(track: Track, a: Point, b: Point, c: Point) {
  require passes(track, a), passes(track, b), passes(track, c)
  claim rules.are_in_line(a, b, c)
}

// A line that starts within one of a group's lines, on the same track, is in that group.
proof fn links_on(group: [Line], earlier: Line, line: Line, track: Track) {
  require rules.are_linked(group), group.has(earlier)
  require lies_on(earlier, track), lies_on(line, track)
  require earlier.low() <= line.low() < earlier.high()
  claim rules.are_linked(group + [line])

  are_in_line(track, earlier.from, earlier.to, line.from)
  are_in_line(track, earlier.from, earlier.to, line.to)
}
