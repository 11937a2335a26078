// The new encoder, which writes each icon in the fewest bytes that the format allows.

import ./instructions { Instruction, put_count }
import ./pack { Outline, Pack }
import ./steps { Step }

const end_of_icon: u8 = 0x00

// An instruction's cost doesn't depend on how earlier steps were spelled. So working back from the
// end, the best start for the remaining steps is the one whose own bytes and best ending are
// fewest.
fn cheapest_instructions(all: [Step]) -> List<u8> {
  var best = List.filled(all.size, Instruction { step_count: 0, bytes: [] })
  var cost_from = List.filled(all.size + 1, 0)
  for at in reverse 0..all.size {
    options = instructions.candidates(all, at)
    choice = options.min_by(option => option.bytes.size + cost_from[at + option.step_count])
      else panic("every step has an absolute form")
    cost_from[at] = choice.bytes.size + cost_from[at + choice.step_count]
    best[at] = choice
  }

  var bytes = List<u8>(), at = 0
  while at < all.size {
    bytes.extend(best[at].bytes)
    at += best[at].step_count
  }

  bytes
}

pub fn encode_outlines(outlines: [Outline]) -> List<u8> {
  cheapest_instructions(steps.steps_of(outlines))
}

pub fn encode(pack: Pack) -> List<u8> {
  var bytes = copy "ICP1".bytes
  put_count(edit bytes, pack.grid)
  put_count(edit bytes, pack.icons.size)
  for icon in pack.icons {
    put_count(edit bytes, icon.name.size)
    bytes.extend(icon.name)
    bytes.append(encode_outlines(icon.outlines))
    bytes.push(end_of_icon)
  }

  bytes
}
