// A slow and plain reading of FORMAT.md, which shares nothing with the encoder.

import ./pack { Kind, Outline, Point }

// A move has no kind.
data Step { kind: Kind?, legs: List<(Int, Int)> }

// These are the ways to extend an icon, in the format's own terms.
pub type Edit =
  | add(kind: Kind?, (Length, Length), (Length, Length), (Length, Length))
  | smooth(kind: Kind, (Length, Length), (Length, Length))
  | replay(back: u8, count: u8, Turn)

pub data Turn { is_backward: Bool, flips_x: Bool, flips_y: Bool }

pub table Length | cells: Int {
  zero           | 0
  short          | 2
  short_back     | -2
  long           | 64
  long_back      | -64
}

fn turned(step: Step, turn: Turn) -> Step {
  var legs = step.legs
  if turn.is_backward { legs = legs.reversed().map(((x, y)) => (-x, -y)) }
  if turn.flips_x { legs = legs.map(((x, y)) => (-x, y)) }
  if turn.flips_y { legs = legs.map(((x, y)) => (x, -y)) }
  Step { kind: step.kind, legs }
}

fn steps_after(edits: [Edit]) -> List<Step> {
  var steps: List<Step> = [Step { kind: none, legs: [(5, 5)] }]
  for change in edits {
    match change {
      :add(kind, a, b, c) => {
        legs = [a, b, c].map(((x, y)) => (x.cells, y.cells))
        steps.push(Step { kind, legs: copy legs[..kind?.point_count else 1] })
      }
      :smooth(kind, a, b) => {
        before = steps[steps.size - 1].legs
        legs = before.last_items(1) + [a, b].map(((x, y)) => (x.cells, y.cells))
        steps.push(Step { kind, legs: copy legs[..kind.point_count] })
      }
      :replay(back, count, turn) => {
        var source = steps.size - 1 - back % steps.size
        for _ in 0..=count % 20 {
          if source < 0 { break }
          steps.push(turned(steps[source], turn))
          source += if turn.is_backward { -1 } else { 1 }
        }
      }
    }
  }

  steps
}

// Returns each step's points.
fn walk(steps: [Step]) -> List<List<(Int, Int)>> {
  var x = 0, y = 0, walked = List<List<(Int, Int)>>()
  for step in steps {
    var points = List<(Int, Int)>()
    for (across, down) in step.legs {
      x += across
      y += down
      points.push((x, y))
    }

    walked.push(points)
  }

  walked
}

pub fn outlines_after(edits: [Edit]) -> List<Outline> {
  steps = steps_after(edits)
  var outlines = List<Outline>()
  for at, walked in walk(steps) {
    points = walked.map(((x, y)) => Point { x, y })
    if steps[at].kind is some(kind) {
      last = outlines.pop() else panic("the first step is a move")
      outlines.push(Outline { kinds: last.kinds + [kind], points: last.points + points })
    } else {
      outlines.push(Outline { kinds: [], points })
    }
  }

  outlines
}

fn number_size(n: Int) -> Int {
  if -64 <= n <= 63 { 1 } else if -8192 <= n <= 8191 { 2 } else { 3 }
}

fn pairs_size(pairs: [(Int, Int)]) -> Int { pairs.sum(((x, y)) => number_size(x) + number_size(y)) }

type Style = absolute | relative | across | down | smooth

fn operand_size(style: Style, steps: [Step], points: [(Int, Int)], at: Size) -> Int? {
  Step { kind, legs } = steps[at]
  match style {
    :absolute => pairs_size(points)
    :relative => pairs_size(legs)
    :across if kind == :line and legs[0].1 == 0 => number_size(legs[0].0)
    :down if kind == :line and legs[0].0 == 0 => number_size(legs[0].1)
    :smooth if legs.size > 1 and steps[at - 1].legs.last() == legs[0] => pairs_size(legs[1..])
    else => none
  }
}

// Tries every instruction at every step, and returns the size of the shortest spelling.
pub fn fewest_bytes_after(edits: [Edit]) -> Int {
  steps = steps_after(edits)
  points = walk(steps)
  var fewest: List<Int> = [0] + List.filled(steps.size, Int.max_value())
  for start in 0..steps.size {
    for style in Style.all {
      var size = 1
      for at in start..min(start + 8, steps.size) {
        if steps[at].kind != steps[start].kind { break }
        size += (operand_size(style, steps, points[at], at) else break)
        fewest[at + 1] = min(fewest[at + 1], fewest[start] + size)
      }
    }

    for first in max(start - 256, 0)..start {
      for bits in 0..8 {
        turn = Turn { is_backward: bits >= 4, flips_y: bits % 4 >= 2, flips_x: bits % 2 == 1 }
        for count in 0..min(16, steps.size - start) {
          source = if turn.is_backward { first - count } else { first + count }
          if source < 0 or turned(steps[source], turn) != steps[start + count] { break }
          fewest[start + count + 1] = min(fewest[start + count + 1], fewest[start] + 2)
        }
      }
    }
  }

  fewest[steps.size]
}
