// Lists the instructions that can draw an icon's next steps, and spells them as FORMAT.md says.

import ./old_size
import ./pack { Point }
import ./replays { Replay }
import ./steps { Step }

const max_run = 8

pub data Instruction { step_count: Size, bytes: List<u8> }

table Form           | opcode: u8 {
  absolute_move      | 0x08
  absolute_line      | 0x10
  absolute_quadratic | 0x18
  absolute_cubic     | 0x20
  relative_move      | 0x28
  relative_line      | 0x30
  relative_quadratic | 0x38
  relative_cubic     | 0x40
  across             | 0x48
  down               | 0x50
  smooth_quadratic   | 0x58
  smooth_cubic       | 0x60
}

spec fn count_size(count: Int) -> Int {
  if count < 128 { 1 } else { 1 + count_size(count / 128) }
}

pub fn put_count(edit bytes: List<u8>, count: Size) {
  claim bytes.size == (old bytes).size + count_size(count)

  var rest: Size = count
  while rest >= 128 {
    bytes.push(u8(128 + rest % 128))
    rest /= 128
  }

  bytes.push(u8(rest))
}

fn put_number(edit bytes: List<u8>, number: steps.Offset) {
  claim bytes.size == (old bytes).size + old_size.of_number(number)

  put_count(edit bytes, if number < 0 { -2 * number - 1 } else { 2 * number })
}

fn spell_numbers(numbers: [steps.Offset]) -> List<u8> {
  var bytes = List<u8>()
  for number in numbers { put_number(edit bytes, number) }
  bytes
}

fn spell_points(points: [Point]) -> List<u8> {
  claim result.size == old_size.of_points(points)

  var bytes = List<u8>()
  for point in points {
    put_number(edit bytes, point.x)
    put_number(edit bytes, point.y)
  }

  bytes
}

// Returns the bytes that draw the step in this form, or none if the form can't draw it.
fn Form.operands(self, step: Step) -> List<u8>? {
  match (self, step.shape) {
    (:absolute_move, :move(_)) | (:absolute_line, :line(_)) => spell_points(step.points)
    (:absolute_quadratic, :quadratic(_, _)) => spell_points(step.points)
    (:absolute_cubic, :cubic(_, _, _)) => spell_points(step.points)
    (:relative_move, :move(a)) | (:relative_line, :line(a)) => spell_numbers([a.x, a.y])
    (:relative_quadratic, :quadratic(a, b)) => spell_numbers([a.x, a.y, b.x, b.y])
    (:relative_cubic, :cubic(a, b, c)) => spell_numbers([a.x, a.y, b.x, b.y, c.x, c.y])
    (:across, :line(a)) if a.y == 0 => spell_numbers([a.x])
    (:down, :line(a)) if a.x == 0 => spell_numbers([a.y])
    (:smooth_quadratic, :quadratic(a, b)) if a == step.lead => spell_numbers([b.x, b.y])
    (:smooth_cubic, :cubic(a, b, c)) if a == step.lead => spell_numbers([b.x, b.y, c.x, c.y])
    else => none
  }
}

spec fn is_absolute(form: Form, shape: steps.Shape) -> Bool {
  match shape {
    :move(_) => form is :absolute_move
    :line(_) => form is :absolute_line
    :quadratic(_, _) => form is :absolute_quadratic
    :cubic(_, _, _) => form is :absolute_cubic
  }
}

// Whether one of these takes just this step, in as many bytes as the old writer would.
pub spec fn has_old_spelling(options: [Instruction], step: Step) -> Bool {
  any option in options {
    option.step_count == 1 and option.bytes.size == 1 + old_size.of_points(step.points)
  }
}

// Returns an instruction in this form for the first step, one for the first two, and so on.
fn runs(form: Form, next: [Step]) -> List<Instruction> {
  require next.size > 0
  claim every run in result { 1 <= run.step_count <= next.size }
  claim if is_absolute(form, next[0].shape) { has_old_spelling(result, next[0]) }

  var found = List<Instruction>(), operands = List<u8>()
  for index, step in next.first_items(max_run) {
    invariant if index == 0 { operands.is_empty() }
    invariant if index > 0 and is_absolute(form, next[0].shape) { has_old_spelling(found, next[0]) }

    operands.append(form.operands(step) else break)
    found.push(Instruction { step_count: index + 1, bytes: [form.opcode + u8(index)] + operands })
  }

  found
}

// Returns the replay, and each shorter one that it starts with.
fn prefixes(replay: Replay) -> List<Instruction> {
  claim every prefix in result { 1 <= prefix.step_count <= replay.step_count }

  List.filled_by(replay.step_count, index => {
    bytes: List<u8> = [replay.turn.opcode + u8(index), u8(replay.distance - 1)]
    Instruction { step_count: index + 1, bytes }
  })
}

// Returns the instructions that can start at step `at`.
pub fn candidates(all: [Step], at: Size) -> List<Instruction> {
  require at < all.size
  claim every option in result { 1 <= option.step_count <= all.size - at }
  claim has_old_spelling(result, all[at])

  var found = List<Instruction>()
  for index, form in Form.all {
    invariant every earlier in 0..index {
      if is_absolute(Form.all[earlier], all[at].shape) { has_old_spelling(found, all[at]) }
    }

    found.append(runs(form, all[at..]))
  }

  if replays.longest(all, at) is some(replay) { found.append(prefixes(replay)) }
  found
}
