// Prints a pack in the designers' format, with one unit to each cell.

import ./pack { Kind, Outline, Pack, Point }

table command(kind: Kind) -> Str {
  :line      => "L"
  :quadratic => "Q"
  :cubic     => "C"
}

fn points_text(points: [Point]) -> Text { points.map(point => "{point.x} {point.y}").join(" ") }

fn path_text(outline: Outline) -> Text {
  var path = "M{points_text(outline.points[..1])}"
  for edge in pack.edges(outline.kinds)[..outline.kinds.size] {
    path.add(" {command(edge.kind)}{points_text(outline.points[edge.from + 1..edge.to + 1])}")
  }

  path + " Z"
}

pub fn text(decoded: Pack) -> Text {
  var lines = ""
  for icon in decoded.icons {
    lines.add("icon {icon.name} {decoded.grid}\n")
    for outline in icon.outlines { lines.add("{path_text(outline)}\n") }
  }

  lines
}
