// Reads the values of `fill`, `display`, `visibility` and the opacities, other than those that any
// property may have, such as `inherit`. The values are in lower case.

import colors
import scan
import html/css_syntax

fn set_of(words: Str) -> Set<Text> { Set.of(words.words().map(word => Text(word))) }

// The colors that depend on the page or the system. colors.parse knows the others.
const relative_colors = set_of("""
  currentcolor accentcolor accentcolortext activetext buttonborder buttonface buttontext canvas
  canvastext field fieldtext graytext highlight highlighttext linktext mark marktext selecteditem
  selecteditemtext visitedtext activeborder activecaption appworkspace background buttonhighlight
  buttonshadow captiontext inactiveborder inactivecaption inactivecaptiontext infobackground
  infotext menu menutext scrollbar threeddarkshadow threedface threedhighlight threedlightshadow
  threedshadow window windowframe windowtext
  """)

// These values of `display` can't be combined with another word.
const lone_displays = set_of("""
  none contents compact marker inline-block inline-table inline-flex inline-grid inline-grid-lanes
  table-row-group table-header-group table-footer-group table-row table-cell table-column-group
  table-column table-caption ruby-base ruby-text ruby-base-container ruby-text-container
  -webkit-box -webkit-inline-box -webkit-flex -webkit-inline-flex
  """)

const outer_displays = set_of("block inline run-in")
const inner_displays = set_of("flow flow-root table flex grid grid-lanes ruby math")

const hex_digits = ascii_set("0123456789abcdef")

// Drops comments and reads escapes, as in `r\65 d`. One that no keyword could have becomes `_`.
pub fn plain(value: Str) -> Text {
  uncommented = css_syntax.strip_comments(value)
  var scanner = scan.new(uncommented), found = ""
  loop {
    found.add(scanner.eat_until('\\'))
    if not scanner.eat("\\") { return found.trim().lower_ascii() }
    digits = scanner.rest[..min(scanner.rest.skip(0, hex_digits), 6)]
    escaped = if digits.parse_digits(16) is some(code) {
      _ = scanner.eat(digits)
      _ = scanner.eat(" ")
      Char.of(u32(code))
    } else {
      scanner.next()
    }

    c = escaped else '_'
    found.push_char(if c is 'a'..='z' | 'A'..='Z' | '0'..='9' | '-' { c } else { '_' })
  }
}

// If the value starts with a function, this returns what follows it. As in CSS, a bracket that's
// still open at the end counts as closed.
fn after_function(value: Str) -> Str? {
  (name, some(rest)) = value.cut('(') else return none
  first = try name.trim_prefix("-").get(0)
  if first.is_digit() or css_syntax.name_size(name) < name.size { return none }
  (css_syntax.cut_outside(rest, ")").1 else "").trim()
}

// It's a function, or has a var(), which could come to anything.
fn is_computed(value: Str) -> Bool { value.contains("var(") or after_function(value) == "" }

// SVG 1.1 lets a color be followed by an icc-color(), which gives it in another profile.
fn is_color(value: Str) -> Bool {
  color = value.cut_text(" icc-color(").0.trim()
  is_computed(color) or relative_colors.has(color) or colors.parse(color) is not none
}

// A url() may have a fallback after it.
pub fn is_fill(value: Str) -> Bool {
  if value is "none" | "context-fill" | "context-stroke" or is_computed(value) { return true }
  if value.starts_with("url(") and after_function(value) is some(fallback) {
    return fallback is "" | "none" or is_color(fallback)
  }

  is_color(value)
}

// It may have an outer word, an inner one and `list-item`, in any order.
pub fn is_display(value: Str) -> Bool {
  if lone_displays.has(value) or is_computed(value) { return true }

  words = value.words().list()
  outer = words.count(word => outer_displays.has(word))
  inner = words.count(word => inner_displays.has(word))
  list_items = words.count(word => word == "list-item")
  is_flowing = inner == 0 or words.any(word => word is "flow" | "flow-root")
  max(outer, max(inner, list_items)) == 1
    and outer + inner + list_items == words.size
    and (list_items == 0 or is_flowing)
}

// Returns whether a `visibility` hides, or none if it's invalid. A computed one hides nothing.
pub fn is_hidden(value: Str) -> Bool? {
  match value {
    "hidden" | "collapse" => true
    "visible" => false
    else => if is_computed(value) { false } else { none }
  }
}

// An opacity is a number out of 1, or with a percent sign, out of 100.
data Opacity { number: Str, whole: F64 }

fn opacity_in(value: Str) -> Opacity {
  number = value.strip_suffix("%") else return Opacity { number: value, whole: 1.0 }
  Opacity { number, whole: 100.0 }
}

// Returns whether an opacity is below 1, or none if it can't be worked out.
pub fn is_below_one(value: Str) -> Bool? {
  opacity = opacity_in(value)
  (try opacity.number.to_float()) < opacity.whole
}

// Returns whether an opacity hides, or none if it's invalid. A computed one hides nothing. It goes
// by the digits, since as a float 1e-999 would be zero.
pub fn is_zero_or_less(value: Str) -> Bool? {
  if is_computed(value) { return false }
  number = opacity_in(value).number
  _ = number.parse_float() catch e {
    if e is :malformed { return none }
  }

  number.starts_with("-") or not number.cut('e').0.bytes.any(digit => digit is '1'..='9')
}
