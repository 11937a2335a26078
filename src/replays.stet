// Finds earlier steps that an icon's next steps repeat or mirror.

import ./steps { Leg, Shape, Step }

const max_steps = 16
const max_distance = 256

// The eight ways to draw earlier steps again. Each one undoes itself.
pub table Turn       | opcode: u8 | is_backward: Bool | flips_x: Bool | flips_y: Bool {
  same               | 0x80       | false             | false         | false
  flip_x             | 0x90       | false             | true          | false
  flip_y             | 0xa0       | false             | false         | true
  flip_both          | 0xb0       | false             | true          | true
  backward           | 0xc0       | true              | false         | false
  backward_flip_x    | 0xd0       | true              | true          | false
  backward_flip_y    | 0xe0       | true              | false         | true
  backward_flip_both | 0xf0       | true              | true          | true
}

pub data Replay { turn: Turn, distance: Size, step_count: Size }
  where 1 <= distance <= max_distance and 1 <= step_count <= max_steps

// Going backward negates a leg, and a flip negates it again.
fn Turn.leg(self, leg: Leg) -> Leg {
  Leg {
    x: if @flips_x != @is_backward { -leg.x } else { leg.x },
    y: if @flips_y != @is_backward { -leg.y } else { leg.y },
  }
}

fn Turn.shape(self, shape: Shape) -> Shape {
  match shape {
    :move(a) => :move(@leg(a))
    :line(a) => :line(@leg(a))
    :quadratic(a, b) if @is_backward => :quadratic(@leg(b), @leg(a))
    :quadratic(a, b) => :quadratic(@leg(a), @leg(b))
    :cubic(a, b, c) if @is_backward => :cubic(@leg(c), @leg(b), @leg(a))
    :cubic(a, b, c) => :cubic(@leg(a), @leg(b), @leg(c))
  }
}

// Returns whether a replay from step `source`, at `at`, gets the step `ahead` steps later right.
fn Turn.matches(self, all: [Step], source: Size, at: Size, ahead: Size) -> Bool {
  require source < at and at + ahead < all.size

  from = if @is_backward { source - ahead } else { source + ahead }
  from >= 0 and @shape(all[from].shape) == all[at + ahead].shape
}

// Every replay takes two bytes and can be cut short, so only the longest is of interest.
pub fn longest(all: [Step], at: Size) -> Replay? {
  require at < all.size
  claim if result is some(replay) { replay.step_count <= all.size - at }

  limit = min(max_steps, all.size - at)
  var best: Replay? = none
  for turn in Turn.all {
    wanted = turn.shape(all[at].shape)
    for distance in 1..=min(max_distance, at) {
      source = at - distance
      if all[source].shape != wanted { continue }

      // Testing the step that would beat the best comes first, as most near misses fail there.
      if not turn.matches(all, source, at, best?.step_count else 0) { continue }
      var step_count = 1
      while step_count < limit and turn.matches(all, source, at, step_count) { step_count += 1 }
      if step_count > (best?.step_count else 0) { best = Replay { turn, distance, step_count } }
      if step_count == limit { return best }
    }
  }

  best
}
