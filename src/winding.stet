// SVG fills each path by itself, but a pack fills an icon's outlines together. There two paths that
// wind opposite ways would leave a hole where they overlap.

import ./design { Outline }
import ./geometry

fn net_area(outline: Outline) -> i128 {
  geometry.net_area(outline.kinds, geometry.designed(outline.points))
}

fn reversed(outline: Outline) -> Outline {
  Outline { kinds: outline.kinds.reversed(), points: outline.points.reversed() }
}

// Returns the paths in order, each winding like the first that has a net area.
pub fn aligned(paths: [List<Outline>]) -> List<List<Outline>> {
  var found = List<List<Outline>>(), first_sign: i128 = 0
  for path in paths {
    sign = path.sum(net_area).sign()
    if first_sign == 0 { first_sign = sign }
    found.push(if sign * first_sign < 0 { path.map(reversed) } else { copy path })
  }

  found
}
