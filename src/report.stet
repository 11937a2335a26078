// What `write` prints.

import unicode
import ./comparison { Compared, Sizes }
import ./collapse { Collapse }
import ./design
import ./findings { EdgeName, Finding }
import ./pack { Pack }

// A longer name doesn't count toward the width of the table's first column.
const max_aligned_name = 60

fn size_row(sizes: Sizes) -> List<Text> {
  saved_percent = 100 * (sizes.old_bytes - sizes.new_bytes) / sizes.old_bytes
  ["{sizes.old_bytes}", "{sizes.new_bytes}", "{saved_percent}%"]
}

fn size_table(snapped: Pack, compared: Compared) -> Text {
  names: List<Text> = ["icon"] + snapped.icons.map(icon => icon.name) + ["whole file"]
  width = names.map(name => name.size).filter(size => size <= max_aligned_name).max()
    else panic("the heading is short")

  var rows: List<List<Text>> = [["old bytes", "new bytes", "saved"]]
  for sizes in compared.icons + [compared.whole_file] { rows.push(size_row(sizes)) }

  var lines = ""
  for i, numbers in unicode.format_table(rows, [:right, :right, :right]).lines() {
    lines.add("{names[i].pad_end(width)}  {numbers}\n")
  }

  lines
}

type Billionths = Decimal(9)

fn length_text(length: design.Length) -> Text {
  Billionths.units(length).text().without_trailing_zeros()
}

fn point_text(point: design.Point) -> Text { "({length_text(point.x)}, {length_text(point.y)})" }
fn outline_text(index: Size) -> Text { "outline {index + 1}" }

// Names the other outline that a finding is about, unless it's the same one.
fn owner_text(outline: Size, other: Size) -> Text {
  if other == outline { "" } else { " of {outline_text(other)}" }
}

fn edge_text(edge: EdgeName) -> Text {
  "the edge from {point_text(edge.from)} to {point_text(edge.to)}"
}

fn edges_text(edge: EdgeName, verb: Str, other: EdgeName) -> Text {
  owner = owner_text(edge.outline, other.outline)
  "{outline_text(edge.outline)}: {edge_text(edge)} {verb} {edge_text(other)}{owner}"
}

fn collapse_text(how: Collapse) -> Text {
  match how {
    :point => "it's a single point"
    :line => "it's a straight line"
    :no_area => "it encloses no area"
    :cancels(other) => "it and {outline_text(other)} cancel out"
    :cancels_from(first) => "it and those before it, from {outline_text(first)} on, cancel out"
  }
}

pub fn finding_text(finding: Finding) -> Text {
  claim ends_like_a_finding(result)
  claim if finding is :collapsed(index, _) {
    result.starts_with("outline {index + 1} collapses to nothing: ")
  }

  match finding {
    :lost(loss) => loss.message
    :collapsed(outline, how) => "{outline_text(outline)} collapses to nothing: {collapse_text(how)}"
    :merged(outline, point, other_outline, other) => {
      owner = owner_text(outline, other_outline)
      "{outline_text(outline)}: {point_text(point)} merges with {point_text(other)}{owner}"
    }
    :flat_curve(outline, from, to) =>
      "{outline_text(outline)}: the curve from {point_text(from)} to {point_text(to)} goes flat"
    :flat_corner(outline, corner) =>
      "{outline_text(outline)}: the corner at {point_text(corner)} goes flat"
    :inside_out(outline) => "{outline_text(outline)}: it turns inside out, which may fill in a hole"
    :edges_meet(edge, other) => edges_text(edge, "lands on", other)
    :edges_part(edge, other) => edges_text(edge, "parts from", other)
    :uneven(outline, mirror) => {
      subject = outline.map(outline_text) else "the whole icon"
      "{subject}: {mirror.halves} no longer match, as its middle is between grid lines"
    }
  }
}

// A line of the report, other than its first, starts with this.
pub spec fn starts_a_line(report: [u8], start: [u8]) -> Bool {
  opaque
  report.contains("\n" + start)
}

// The report says that the icon's outline at this index has collapsed.
pub spec fn announces(report: [u8], icon: Text, index: Int) -> Bool {
  starts_a_line(report, "{icon}: outline {index + 1} collapses to nothing: ")
}

pub spec fn is_all_clear(report: [u8]) -> Bool { report.ends_with("\nNothing collapsed.\n") }

// Each outline that has collapsed has its line, and the report doesn't then give the all-clear.
pub spec fn announces_every_collapse(report: [u8], snapped: Pack) -> Bool {
  every icon in snapped.icons {
    every index in 0..icon.outlines.size {
      if collapse.has_collapsed(icon.outlines, index) {
        announces(report, icon.name, index) and not is_all_clear(report)
      }
    }
  }
}

// Adds a line for each finding, with the line break before it.
fn add_findings(edit lines: Text, icon: Text, found: [Finding]) {
  claim lines.starts_with(old lines)
  claim every finding in found { starts_a_line(lines, "{icon}: {finding_text(finding)}") }
  claim every index: Size {
    if findings.lists_collapse(found, index) { announces(lines, icon, index) }
  }

  claim if found.is_empty() { lines == old lines } else { ends_like_a_finding(lines) }

  for finding in found {
    spec earlier = lines
    wording = finding_text(finding)
    lines.add("\n{icon}: {wording}")
    proof adds_line(earlier, "{icon}: {wording}", lines)
  }
}

// The table of sizes, and then a line for each finding.
pub fn text(designs: [design.Icon], snapped: Pack, compared: Compared) -> Text {
  require designs.size == snapped.icons.size
  claim every i, icon in snapped.icons {
    every finding in findings.of_icon(designs[i], icon) {
      starts_a_line(result, "{icon.name}: {finding_text(finding)}")
    }
  }

  claim announces_every_collapse(result, snapped)
  claim is_all_clear(result)
    == every i, icon in snapped.icons { findings.of_icon(designs[i], icon).is_empty() }

  var lines = ""
  for i, icon in snapped.icons {
    invariant every n in 0..i {
      every finding in findings.of_icon(designs[n], snapped.icons[n]) {
        starts_a_line(lines, "{snapped.icons[n].name}: {finding_text(finding)}")
      }
    }

    invariant every n in 0..i {
      every index in 0..snapped.icons[n].outlines.size {
        if collapse.has_collapsed(snapped.icons[n].outlines, index) {
          announces(lines, snapped.icons[n].name, index) and not lines.is_empty()
        }
      }
    }

    invariant lines.is_empty() or ends_like_a_finding(lines)
    invariant lines.is_empty()
      == every n in 0..i { findings.of_icon(designs[n], snapped.icons[n]).is_empty() }

    add_findings(edit lines, icon.name, findings.of_icon(designs[i], icon))
  }

  if lines.is_empty() { lines = "\nNothing collapsed." }
  "{size_table(snapped, compared)}{lines}\n"
}

// No finding ends with a period, so none can pass for "Nothing collapsed."
spec fn ends_like_a_finding(lines: [u8]) -> Bool { lines.size > 0 and not lines.ends_with(".") }

// A line that has just been added is found by any start of it.
proof fn adds_line(earlier: [u8], line: [u8], lines: [u8]) {
  require lines == earlier + "\n" + line
  claim every start: List<u8> {
    if line.starts_with(start) { starts_a_line(lines, start) }
  }
}
