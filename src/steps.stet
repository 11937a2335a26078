// An icon as the series of steps that FORMAT.md describes.

import ./old_size
import ./pack { Outline, Point }

pub type Offset = Int where -65535 <= it <= 65535
pub data Leg { x: Offset, y: Offset }

// What a step draws, wherever it starts.
pub type Shape = move(Leg) | line(Leg) | quadratic(Leg, Leg) | cubic(Leg, Leg, Leg)

// `lead` is the last leg of the step before, which a smooth curve continues.
pub data Step { shape: Shape, points: List<Point>, lead: Leg }

pub spec fn old_size_of(steps: [Step]) -> Int {
  steps.sum(step => 1 + old_size.of_points(step.points))
}

fn leg(from: Point, to: Point) -> Leg { Leg { x: to.x - from.x, y: to.y - from.y } }

fn Shape.last_leg(self) -> Leg {
  match self {
    :move(last) | :line(last) | :quadratic(_, last) | :cubic(_, _, last) => last
  }
}

fn add_step(edit steps: List<Step>, shape: Shape, points: [Point]) {
  claim old_size_of(steps) == old_size_of(old steps) + 1 + old_size.of_points(points)

  lead = steps.last()?.shape.last_leg() else Leg { x: 0, y: 0 }
  steps.push(Step { shape, points: copy points, lead })
}

fn add_outline(edit steps: List<Step>, pen: Point, outline: Outline) {
  claim old_size_of(steps) == old_size_of(old steps) + old_size.of_outline(outline)

  points = outline.points
  add_step(edit steps, :move(leg(pen, points[0])), points[..1])

  var at = 0
  for done, kind in outline.kinds {
    invariant at == outline.kinds[..done].sum(earlier => earlier.point_count)
    invariant old_size_of(steps)
      == old_size_of(old steps) + 1 + done + old_size.of_points(points[..at + 1])

    first = leg(points[at], points[at + 1])
    shape: Shape = match kind {
      :line => :line(first)
      :quadratic => :quadratic(first, leg(points[at + 1], points[at + 2]))
      :cubic =>
        :cubic(first, leg(points[at + 1], points[at + 2]), leg(points[at + 2], points[at + 3]))
    }

    add_step(edit steps, shape, points[at + 1..at + 1 + kind.point_count])
    at += kind.point_count
  }
}

pub fn steps_of(outlines: [Outline]) -> List<Step> {
  claim old_size_of(result) == outlines.sum(outline => old_size.of_outline(outline))

  var steps = List<Step>(), pen = Point { x: 0, y: 0 }
  for outline in outlines {
    add_outline(edit steps, pen, outline)
    pen = outline.points[outline.points.size - 1]
  }

  steps
}
