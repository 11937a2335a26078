import ./design { unit }
import ./legacy { Damaged, Legacy }
import ./pack { Pack }
import ./samples { designs, problem_in }

test "a file has icons, comments and paths over several lines" {
  icons =
    designs("\u{feff}# A set\r\nicon blank 16\r\nicon two-dots 2.5 # small\nM1 1 # left\nh1z\nM2 2")

  expect icons.map(icon => (icon.name, icon.frame, icon.outlines.size))
    == [("blank", Frame.square(16 * unit), 0), ("two-dots", Frame.square(5 * unit / 2), 2)]
  expect designs(" # nothing\n").is_empty()
}

test "a mistake is named, with its line and column" {
  expect problem_in(designs, "M1 1") == "1:1: expected `icon`"
  expect problem_in(designs, "icon a 24\nM1 1 X") == "2:6: expected a path command or `icon`"
  expect problem_in(designs, "icon a 24\nM1 1 z 2 2") == "2:8: expected a path command or `icon`"
  expect problem_in(designs, "icon a/b 24") == "1:7: expected a name of letters, digits, -, _ and ."
  expect problem_in(designs, "icon a 24\nicon a 24") == "2:6: there's already an icon named a"
  expect problem_in(designs, "icon a\nM1 1") == "2:1: expected a number"
  expect problem_in(designs, each("icon a 0", "icon a -1"))
    == "1:8: an icon's width must be above 0"
}

// If the two disagreed, the designer would be told that the comparison had failed.
test "the source and the decoder allow the same bytes in a name" {
  allowed = "-.0123456789ABCDEFGHIJKLMNOPQRSTUVWXYZ_abcdefghijklmnopqrstuvwxyz"
  for byte in u8(33)..127 {
    name = "a{Char(byte)}b"
    is_allowed = allowed.bytes.has(byte)
    expect (problem_in(designs, "icon {name} 24") == "none") == is_allowed

    bytes = Legacy.encode(Pack { grid: 24, icons: [pack.Icon { name, outlines: [] }] })
    if is_allowed {
      expect Legacy.decode(bytes).pack.icons[0].name == name
    } else {
      expect Legacy.decode(bytes) fails Damaged { problem: "a name is invalid", .. }
    }
  }
}

fn names_in(file: Str, text: Str) -> List<Text> {
  var names: Set<Text> = Set.of(["taken"])
  read_icons(file, text, edit names).map(icon => icon.name)
}

test "an SVG file's icon has the file's name, without folder or ending" {
  square = "\u{feff}<svg viewBox='0 0 9 9'/>"
  expect names_in(each("A-1_.b.svg", "../my art.svg/A-1_.b.svg"), square) == ["A-1_.b"]
  expect names_in("a.svg.svg", square) == ["a.svg"]
  expect names_in(each(".svg", "art/.svg", "my icon.svg", "é.svg"), square) fails BadFileName {
    message: expected_name,
  }

  expect names_in("art/taken.svg", square) fails BadFileName {
    message: "there's already an icon named taken",
  }
}

test "a source whose name doesn't end in .svg is text" {
  expect names_in(each("svg", "a.SVG", "a.svg.txt", "a.svg/b"), "icon c 24") == ["c"]
}

test "capitals count in a name" {
  expect designs("icon up 24 icon Up 24 icon UP 24").map(icon => icon.name) == ["up", "Up", "UP"]
}

test "a damaged file is read or refused" (position: u8, new_byte: u8?) {
  var bytes = copy "icon a 24 M1,2l.5-1e1H3v4Q1 2 3 4t5 6C1 2 3 4 5 6s1 2 3 4a1 2 3 014 5z # c\nicon b 1".bytes
  index = Int(position) % bytes.size
  if new_byte is some(byte) { bytes[index] = byte } else { bytes.truncate(index) }
  _ = problem_in(designs, bytes.utf8_lossy())
}

table LineEnd | text: Str {
  lf          | "\n"
  cr_lf       | "\r\n"
  cr          | "\r"
}

// How a line ends: perhaps with a comment, and then with any system's line break.
data Ending { is_commented: Bool, line_end: LineEnd }

fn laid_out(lines: [Str; 6], endings: [Ending; 6]) -> Text {
  var text = ""
  for i, line in lines {
    comment = if endings[i].is_commented { "# icon c 1 M2 2" } else { "" }
    text.add("{line} {comment}{endings[i].line_end.text}")
  }

  text
}

test "comments and line breaks change no icon, and no mistake's place" (endings: [Ending; 6]) {
  expect designs(laid_out(["", "icon a", "24 M1", "2 h3", "icon b 9", "M4 5"], endings))
    == designs("icon a 24 M1 2 h3 icon b 9 M4 5")
  expect problem_in(designs, laid_out(["", "icon a", "24 M1", "2 h3", "icon a 9", "M4 5"], endings))
    == "5:6: there's already an icon named a"
}
