// Reads one of the designers' files. An SVG file is one icon, and in a text source each icon is
// `icon NAME WIDTH` and then its path data.

import scan { Scanner }
import ./design { Frame, Icon, Width }
import ./path_data
import ./svg

const name_bytes = ascii_set_where(c => c is 'a'..='z' | 'A'..='Z' | '0'..='9' | '-' | '_' | '.')

const expected_name = "expected a name of letters, digits, -, _ and ."

// An SVG file's name won't do for its icon.
pub data BadFileName { message: Text }

fn already_taken(name: Str) -> Text { "there's already an icon named {name}" }

fn read_name(edit scanner: Scanner, edit taken: Set<Text>) -> Text {
  _ = scanner.skip_to_token()
  start = scanner.offset()
  name = scanner.eat_while(name_bytes)
  if name.is_empty() or (scanner.peek_byte() is some(next) and not next.is_space()) {
    fail scanner.error(expected_name)
  }

  if taken.has(name) { fail scanner.error_at(start, already_taken(name)) }

  taken.add(name)
  name
}

fn read_width(edit scanner: Scanner) -> Width {
  _ = scanner.skip_to_token()
  start = scanner.offset()
  Width.of(path_data.read_length(edit scanner))
    else fail scanner.error_at(start, "an icon's width must be above 0")
}

fn read_text(text: Str, edit names: Set<Text>) -> List<Icon> {
  var scanner = scan.new(text, scan.Comments { line: "#" })
  var icons = List<Icon>()
  while scanner.skip_to_token() is not none {
    if not scanner.eat_keyword("icon", name_bytes) {
      fail scanner.error(
        if icons.is_empty() { "expected `icon`" } else { "expected a path command or `icon`" }
      )
    }

    name = read_name(edit scanner, edit names)
    frame = Frame.square(read_width(edit scanner))
    icons.push(Icon { name, frame, outlines: path_data.read_outlines(edit scanner) })
  }

  icons
}

// `names` has the names that are taken, in this source or an earlier one.
pub fn read_icons(file: Str, text: Str, edit names: Set<Text>) -> List<Icon> {
  // The scanner takes only LF as the end of a line, and so of a comment.
  plain = text.trim_prefix("\u{feff}").replace("\r\n", "\n").replace("\r", "\n")
  stem = file.strip_suffix(".svg") else return read_text(plain, edit names)

  name = stem.cut_last('/').1 else stem
  if name.is_empty() or not name.bytes.all(byte => name_bytes.has(byte)) {
    fail BadFileName { message: expected_name }
  }

  if names.has(name) { fail BadFileName { message: already_taken(name) } }
  names.add(name)
  [svg.read_icon(name, plain)]
}
