// Lemmas that follow a line of the report as more text is put around it.

part of report

proof fn adds_line(earlier: [u8], line: [u8], lines: [u8]) {
  require lines == earlier + "\n" + line
  claim every start: List<u8> {
    if line.starts_with(start) { starts_a_line(lines, start) }
  }

  prove every start: List<u8> {
    if line.starts_with(start) { appears_at(lines, "\n" + start, earlier.size) }
  }
}

proof fn keeps_lines(earlier: [u8], lines: [u8]) {
  require lines.starts_with(earlier)
  claim every start: List<u8> {
    if starts_a_line(earlier, start) { starts_a_line(lines, start) }
  }
}

proof fn keeps_lines_between(head: [u8], lines: [u8], tail: [u8]) {
  claim every start: List<u8> {
    if starts_a_line(lines, start) { starts_a_line(head + lines + tail, start) }
  }
}
