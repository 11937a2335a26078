// What `write` prints.

import unicode
import ./comparison { Compared, Sizes }
import ./pack { Pack }

fn size_row(name: Str, sizes: Sizes) -> List<Text> {
  saved_percent = 100 * (sizes.old_bytes - sizes.new_bytes) / sizes.old_bytes
  [name, "{sizes.old_bytes}", "{sizes.new_bytes}", "{saved_percent}%"]
}

pub fn size_table(snapped: Pack, compared: Compared) -> Text {
  var rows: List<List<Text>> = [["icon", "old bytes", "new bytes", "saved"]]
  for i, icon in snapped.icons { rows.push(size_row(icon.name, compared.icons[i])) }
  rows.push(size_row("whole file", compared.whole_file))
  unicode.format_table(rows, [:left, :right, :right, :right])
}
