// A lemma about counting the outlines that undo each other.

part of collapse

proof fn first_opposite_is_paired(measures: [Fingerprint], rim: Size, hole: Size) {
  require rim < hole < measures.size and measures[hole] == -measures[rim]
  require every between in rim + 1..hole { measures[between] != -measures[rim] }
  claim ends_empty_run(measures, rim)
    or left_to_undo(measures[..rim], measures[rim]) > 0
    or left_to_undo(measures[..hole], measures[hole]) > 0

  if measures[rim] == 0 { prove measures[rim..rim + 1].sum() == 0 }
}
