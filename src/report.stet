// What `write` prints.

import unicode
import ./comparison { Compared, Sizes }
import ./collapse { Collapse }
import ./design
import ./findings { Finding }
import ./pack { Pack }

fn size_row(name: Str, sizes: Sizes) -> List<Text> {
  saved_percent = 100 * (sizes.old_bytes - sizes.new_bytes) / sizes.old_bytes
  [name, "{sizes.old_bytes}", "{sizes.new_bytes}", "{saved_percent}%"]
}

fn size_table(snapped: Pack, compared: Compared) -> Text {
  var rows: List<List<Text>> = [["icon", "old bytes", "new bytes", "saved"]]
  for i, icon in snapped.icons { rows.push(size_row(icon.name, compared.icons[i])) }
  rows.push(size_row("whole file", compared.whole_file))
  unicode.format_table(rows, [:left, :right, :right, :right])
}

type Billionths = Decimal(9)

fn length_text(length: design.Length) -> Text {
  Billionths.units(length).text().without_trailing_zeros()
}

fn point_text(point: design.Point) -> Text { "({length_text(point.x)}, {length_text(point.y)})" }
fn outline_text(index: Size) -> Text { "outline {index + 1}" }

fn collapse_text(how: Collapse) -> Text {
  match how {
    :point => "it's a single point"
    :line => "it's a straight line"
    :no_area => "it encloses no area"
    :cancels(other) => "it and {outline_text(other)} cancel out"
    :cancels_from(first) => "it and those before it, from {outline_text(first)} on, cancel out"
  }
}

pub fn finding_text(finding: Finding) -> Text {
  match finding {
    :collapsed(outline, how) => "{outline_text(outline)} collapses to nothing: {collapse_text(how)}"
    :merged(outline, point, other_outline, other) => {
      owner = if other_outline == outline { "" } else { " of {outline_text(other_outline)}" }
      "{outline_text(outline)}: {point_text(point)} merges with {point_text(other)}{owner}"
    }
    :flat_curve(outline, from, to) =>
      "{outline_text(outline)}: the curve from {point_text(from)} to {point_text(to)} goes flat"
    :flat_corner(outline, corner) =>
      "{outline_text(outline)}: the corner at {point_text(corner)} goes flat"
    :uneven(outline, mirror) => {
      subject = outline.map(outline_text) else "the whole icon"
      "{subject}: {mirror.halves} no longer match, as its middle is between grid lines"
    }
  }
}

// The table of sizes, and then a line for each finding.
pub fn text(designs: [design.Icon], snapped: Pack, compared: Compared) -> Text {
  var lines = ""
  for i, icon in snapped.icons {
    for finding in findings.of_icon(designs[i], icon) {
      lines.add("{icon.name}: {finding_text(finding)}\n")
    }
  }

  "{size_table(snapped, compared)}\n{if lines.is_empty() { "Nothing collapsed.\n" } else { lines }}"
}
