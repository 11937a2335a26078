// Runs `write` on generated sources, and checks what the C decoder reads from the saved pack.
import server/scenarios { read_file_bytes, run_command, write_file }
import ./drawing_model { Commands }
import ./legacy { Legacy }
import ./main { with_tool, write_svg }
import ./pack
import ./samples

type Width = Int where 1 <= it <= 6
type SmallGrid = Int where 2 <= it <= 12 and it % 2 == 0
type Drawings = List<(Width, Commands)> where it.size <= 3

fn modeled(icon: [drawing_model.Drawn], width: Int, grid: Int) -> List<pack.Outline> {
  drawing_model.with_corners(icon, width, grid).map(drawn => {
    samples.outline(drawn.kinds, drawn.points.map(((x, y)) => {
      (drawing_model.nearest_line(x, width, grid), drawing_model.nearest_line(y, width, grid))
    }))
  })
}

test "any source is accepted, and its pack has the points that a plain model gives" (
  drawings: Drawings,
  grid: SmallGrid,
) with scenarios {
  var written = "", icons = List<pack.Icon>()
  for n, (width, commands) in drawings {
    written.add("icon i{n} {width}\n{drawing_model.path_data(commands)}\n")
    outlines = modeled(drawing_model.outlines(commands), width, grid)
    icons.push(pack.Icon { name: "i{n}", outlines })
  }

  with_tool(() => {
    write_file("in", written)
    expect run_command("write in -o out -g {grid}").exit_code == 0
    saved = read_file_bytes("out") else panic("the pack is missing")
    expect Legacy.decode(saved).pack == pack.Pack { grid, icons }
  })
}

type Margin = Int where 0 <= it <= 5

// The square has this corner and width, and the frame is narrower by a margin on two sides.
test "an SVG file's points are a plain model's, in the square around its frame" (
  commands: Commands,
  corner: drawing_model.Pair,
  width: Width,
  wanted_margin: Margin,
  is_tall: Bool,
  grid: SmallGrid,
) with scenarios {
  margin = min(wanted_margin, 2 * width - 1)
  (x, y) = if is_tall { (margin, 0) } else { (0, margin) }
  box = [corner.0 + x, corner.1 + y, 4 * width - 2 * x, 4 * width - 2 * y]
  view_box = box.map(quarters => "{25 * quarters}e-2").join(" ")

  drawn = drawing_model.outlines(commands).filter(outline => not outline.kinds.is_empty())
  moved = drawn.map(outline => {
    drawing_model.Drawn {
      ..outline,
      points: outline.points.map(p => (p.0 - corner.0, p.1 - corner.1)),
    }
  })

  with_tool(() => {
    write_svg("a.svg", "<path d='{drawing_model.path_data(commands)}'/>", view_box: view_box)
    expect run_command("write a.svg -o out -g {grid}").exit_code == 0
    saved = read_file_bytes("out") else panic("the pack is missing")
    expect Legacy.decode(saved).pack.icons[0].outlines == modeled(moved, width, grid)
  })
}

type Slope = Int where -12 <= it <= 12
type Step = Int where 0 <= it <= 7
data Side { from: Step, to: Step, is_closing: Bool }
type Sides = List<Side> where 2 <= it.size <= 5
type Spot = (Int, Int)

fn is_in_box(p: Spot, a: Spot, b: Spot) -> Bool {
  (p.0 - a.0) * (p.0 - b.0) <= 0 and (p.1 - a.1) * (p.1 - b.1) <= 0
}

fn passes_through(path: [Spot], p: Spot) -> Bool {
  any i in 1..path.size {
    (a, b) = (path[i - 1], path[i])
    is_in_box(p, a, b) and (b.0 - a.0) * (p.1 - a.1) == (b.1 - a.1) * (p.0 - a.0)
  }
}

// Each triangle has a side on one slant. Lengths are in quarters of a cell.
test "lines that shared a stretch are drawn through the same places along it" (
  start: drawing_model.Pair,
  across: Slope,
  down: Slope,
  sides: Sides,
) with scenarios {
  if across == 0 and down == 0 { return }
  spots = List.filled_by(8, step => (start.0 + step * across, start.1 + step * down))
  spelled = (spots + [(start.0 - 9 * down, start.1 + 9 * across)]).map(((x, y)) => {
    "{25 * x}e-2 {25 * y}e-2"
  })

  paths = sides.map(side => {
    (from, to, apex) = (spelled[side.from], spelled[side.to], spelled[8])
    if side.is_closing { "M{to} {apex} {from}z" } else { "M{apex} {from} {to}z" }
  })

  with_tool(() => {
    write_file("in", "icon a 24 {paths.join(" ")}")
    expect run_command("write in -o out -g 24").exit_code == 0
    saved = read_file_bytes("out") else panic("the pack is missing")
    outlines = Legacy.decode(saved).pack.icons[0].outlines
    drawn: List<List<Spot>> = List.filled_by(sides.size, i => {
      points: List<Spot> = outlines[i].points.map(point => (point.x, point.y))
      if sides[i].is_closing { points[2..] + [points[0]] } else { copy points[1..] }
    })

    snapped = spots.map(((x, y)) => {
      (drawing_model.nearest_line(x, 24, 24), drawing_model.nearest_line(y, 24, 24))
    })

    for a, one in sides {
      for b, other in sides {
        first = max(min(one.from, one.to), min(other.from, other.to))
        last = min(max(one.from, one.to), max(other.from, other.to))
        if first >= last { continue }
        (low, high) = (snapped[first], snapped[last])
        for spot in [low, high] + drawn[a].filter(spot => is_in_box(spot, low, high)) {
          expect passes_through(drawn[b], spot)
        }
      }
    }
  })
}
