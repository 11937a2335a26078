// The new encoder, which writes each icon in the fewest bytes that the format allows.

import ./instructions { Instruction, put_count }
import ./old_size
import ./pack { Outline, Pack, signature }
import ./steps { Step }

const end_of_icon: u8 = 0x00

// An instruction's cost doesn't depend on how earlier steps were spelled. So working back from the
// end, the best start for the remaining steps is the one whose own bytes and best ending are
// fewest.
fn cheapest_instructions(all: [Step]) -> List<u8> {
  claim result.size <= steps.old_size_of(all)

  var best = List.filled(all.size, Instruction { step_count: 0, bytes: [] })
  var cost_from = List.filled(all.size + 1, 0)
  for at in reverse 0..all.size {
    invariant best.size == all.size and cost_from.size == all.size + 1 and cost_from[all.size] == 0
    invariant cost_from[at] <= steps.old_size_of(all[at..])
    invariant every i in at..all.size {
      1 <= best[i].step_count <= all.size - i
        and cost_from[i] == best[i].bytes.size + cost_from[i + best[i].step_count]
    }

    options = instructions.candidates(all, at)
    choice = options.min_by(option => option.bytes.size + cost_from[at + option.step_count])
      else panic("every step has an absolute form")
    cost_from[at] = choice.bytes.size + cost_from[at + choice.step_count]
    best[at] = choice
  }

  var bytes = List<u8>(), at = 0
  while at < all.size {
    invariant 0 <= at <= all.size and bytes.size + cost_from[at] == cost_from[0]

    bytes.extend(best[at].bytes)
    at += best[at].step_count
  }

  bytes
}

pub fn encode_outlines(outlines: [Outline]) -> List<u8> {
  // No icon takes more bytes than the old writer gives it.
  claim result.size <= outlines.sum(outline => old_size.of_outline(outline))

  cheapest_instructions(steps.steps_of(outlines))
}

pub fn encode(pack: Pack) -> List<u8> {
  var bytes = copy signature.bytes
  put_count(edit bytes, pack.grid)
  put_count(edit bytes, pack.icons.size)
  for icon in pack.icons {
    put_count(edit bytes, icon.name.size)
    bytes.extend(icon.name)
    bytes.append(encode_outlines(icon.outlines))
    bytes.push(end_of_icon)
  }

  bytes
}
