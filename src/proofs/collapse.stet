// Lemmas about counting the outlines that undo each other.

part of collapse

proof fn swaps_sides(earlier: [Moments], filled: Moments, opposite: Moments) {
  require opposite.undoes(filled)
  claim left_to_undo(earlier, filled) == -left_to_undo(earlier, opposite)

  prove every other: Moments { other.undoes(opposite) == (other == filled) }
}

proof fn first_opposite_is_paired(measures: [Moments], rim: Size, hole: Size) {
  require rim < hole < measures.size and measures[hole].undoes(measures[rim])
  require every between in rim + 1..hole { not measures[between].undoes(measures[rim]) }
  claim ends_empty_run(measures, rim)
    or left_to_undo(measures[..rim], measures[rim]) > 0
    or left_to_undo(measures[..hole], measures[hole]) > 0

  if measures[rim].undoes(measures[rim]) {
    prove moments.add_up_to_nothing(measures[rim..rim + 1])
  } else {
    swaps_sides(measures[..hole], measures[rim], measures[hole])
    prove every end in rim + 1..hole + 1 {
      left_to_undo(measures[..end], measures[rim]) < left_to_undo(measures[..rim], measures[rim])
    }
  }
}
