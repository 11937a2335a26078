// Lists the instructions that can draw an icon's next steps, and spells them as FORMAT.md says.

import ./pack { Point }
import ./replays { Replay }
import ./steps { Step }

const max_run = 8

pub data Instruction { step_count: Size, bytes: List<u8> }

table Form           | opcode: u8 {
  absolute_move      | 0x08
  absolute_line      | 0x10
  absolute_quadratic | 0x18
  absolute_cubic     | 0x20
  relative_move      | 0x28
  relative_line      | 0x30
  relative_quadratic | 0x38
  relative_cubic     | 0x40
  across             | 0x48
  down               | 0x50
  smooth_quadratic   | 0x58
  smooth_cubic       | 0x60
}

pub fn put_count(edit bytes: List<u8>, count: Size) {
  var rest: Size = count
  while rest >= 128 {
    bytes.push(u8(128 + rest % 128))
    rest /= 128
  }

  bytes.push(u8(rest))
}

fn put_number(edit bytes: List<u8>, number: steps.Offset) {
  put_count(edit bytes, if number < 0 { -2 * number - 1 } else { 2 * number })
}

fn spell_numbers(numbers: [steps.Offset]) -> List<u8> {
  var bytes = List<u8>()
  for number in numbers { put_number(edit bytes, number) }
  bytes
}

fn spell_points(points: [Point]) -> List<u8> {
  var bytes = List<u8>()
  for point in points {
    put_number(edit bytes, point.x)
    put_number(edit bytes, point.y)
  }

  bytes
}

// Returns the bytes that draw the step in this form, or none if the form can't draw it.
fn Form.operands(self, step: Step) -> List<u8>? {
  match (self, step.shape) {
    (:absolute_move, :move(_)) | (:absolute_line, :line(_)) => spell_points(step.points)
    (:absolute_quadratic, :quadratic(_, _)) => spell_points(step.points)
    (:absolute_cubic, :cubic(_, _, _)) => spell_points(step.points)
    (:relative_move, :move(a)) | (:relative_line, :line(a)) => spell_numbers([a.x, a.y])
    (:relative_quadratic, :quadratic(a, b)) => spell_numbers([a.x, a.y, b.x, b.y])
    (:relative_cubic, :cubic(a, b, c)) => spell_numbers([a.x, a.y, b.x, b.y, c.x, c.y])
    (:across, :line(a)) if a.y == 0 => spell_numbers([a.x])
    (:down, :line(a)) if a.x == 0 => spell_numbers([a.y])
    (:smooth_quadratic, :quadratic(a, b)) if a == step.lead => spell_numbers([b.x, b.y])
    (:smooth_cubic, :cubic(a, b, c)) if a == step.lead => spell_numbers([b.x, b.y, c.x, c.y])
    else => none
  }
}

// Adds an instruction in this form for the first step, one for the first two, and so on.
fn add_runs(edit found: List<Instruction>, form: Form, next: [Step]) {
  var operands = List<u8>()
  for index, step in next.first_items(max_run) {
    operands.append(form.operands(step) else return)
    found.push(Instruction { step_count: index + 1, bytes: [form.opcode + u8(index)] + operands })
  }
}

// Adds the replay, and each shorter one that it starts with.
fn add_replays(edit found: List<Instruction>, replay: Replay) {
  for index in 0..replay.step_count {
    bytes: List<u8> = [replay.turn.opcode + u8(index), u8(replay.distance - 1)]
    found.push(Instruction { step_count: index + 1, bytes })
  }
}

// Returns the instructions that can start at step `at`.
pub fn candidates(all: [Step], at: Size) -> List<Instruction> {
  require at < all.size

  var found = List<Instruction>()
  for form in Form.all { add_runs(edit found, form, all[at..]) }
  if replays.longest(all, at) is some(replay) { add_replays(edit found, replay) }
  found
}
