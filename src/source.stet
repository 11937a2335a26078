// Reads the designers' file, in which each icon is `icon NAME WIDTH` and then its path data.

import scan { Scanner }
import ./design { Frame, Icon, Width }
import ./path_data

const name_bytes = ascii_set_where(c => c is 'a'..='z' | 'A'..='Z' | '0'..='9' | '-' | '_' | '.')

fn read_name(edit scanner: Scanner, edit taken: Set<Text>) -> Text {
  _ = scanner.skip_to_token()
  start = scanner.offset()
  name = scanner.eat_while(name_bytes)
  if name.is_empty() or (scanner.peek_byte() is some(next) and not next.is_space()) {
    fail scanner.error("expected a name of letters, digits, -, _ and .")
  }

  if taken.has(name) {
    fail scanner.error_at(start, "there's already an icon named {name}")
  }

  taken.add(name)
  name
}

fn read_width(edit scanner: Scanner) -> Width {
  _ = scanner.skip_to_token()
  start = scanner.offset()
  Width.of(path_data.read_length(edit scanner))
    else fail scanner.error_at(start, "an icon's width must be above 0")
}

// `names` has the names that are taken, in this source or an earlier one.
pub fn read_icons(text: Str, edit names: Set<Text>) -> List<Icon> {
  // The scanner takes only LF as the end of a line, and so of a comment.
  plain = text.trim_prefix("\u{feff}").replace("\r\n", "\n").replace("\r", "\n")
  var scanner = scan.new(plain, scan.Comments { line: "#" })
  var icons = List<Icon>()
  while scanner.skip_to_token() is not none {
    if not scanner.eat_keyword("icon", name_bytes) {
      fail scanner.error(
        if icons.is_empty() { "expected `icon`" } else { "expected a path command or `icon`" }
      )
    }

    name = read_name(edit scanner, edit names)
    frame = Frame.square(read_width(edit scanner))
    icons.push(Icon { name, frame, outlines: path_data.read_outlines(edit scanner) })
  }

  icons
}
