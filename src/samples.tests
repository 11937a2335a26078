// Short ways for tests to write icons and bytes.
import codec
import scan
import ./design
import ./pack { Icon, Kind, Outline, Pack, Point }
import ./source

// The icons of a text source that's the only one.
pub fn designs(text: Str) -> List<design.Icon> {
  var names = Set<Text>()
  source.read_icons("icons.txt", text, edit names)
}

// The outlines that a text source has for this path data.
pub fn outlines_in(path: Str) -> List<design.Outline> { designs("icon a 24 {path}")[0].outlines }

// Where and why `reader` refuses the text, or "none" if it doesn't.
pub fn problem_in<T, E>(reader: fn(Str) -> T fails scan.ParseError | E, text: Str) -> Text {
  _ = reader(text) catch scan.ParseError(e) { return "{e.line}:{e.column}: {e.message}" }
  "none"
}

pub fn svg_file(view_box: Str, body: Str, attributes: Str = "") -> Text {
  "<svg xmlns='http://www.w3.org/2000/svg' viewBox='{view_box}' {attributes}>{body}</svg>\n"
}

pub fn outline(kinds: [Kind], points: [(Int, Int)]) -> Outline {
  Outline { kinds: copy kinds, points: points.map(((x, y)) => Point { x, y }) }
}

pub fn polygon(points: [(Int, Int)]) -> Outline {
  outline(List.filled(points.size - 1, Kind.line), points)
}

// A pack with one icon, named "a".
pub fn pack_of(outlines: [Outline]) -> Pack {
  Pack { grid: 24, icons: [Icon { name: "a", outlines: copy outlines }] }
}

pub fn from_hex(digits: Str) -> List<u8> {
  codec.from_hex(digits.replace(" ", "")) else panic("a test's hex is misspelled")
}

// The bytes of a `pack_of`, given the icon's instructions in hex.
pub fn bytes_of(instructions: Str) -> List<u8> {
  concat(["ICP1", from_hex("18 01 01 61 {instructions} 00")])
}

// An outline in a form that tests can generate, with points of any type P.
pub data Sketch<P> { start: P, segments: List<SketchSegment<P>> }
pub type SketchSegment<P> = line(P) | quadratic(P, P) | cubic(P, P, P)

pub fn Sketch.outline<P>(self, place: fn(P) -> Point) -> Outline {
  var kinds = List<Kind>(), points: List<Point> = [place(@start)]
  for segment in @segments {
    match segment {
      :line(end) => {
        kinds.push(:line)
        points.push(place(end))
      }
      :quadratic(a, end) => {
        kinds.push(:quadratic)
        points.extend([place(a), place(end)])
      }
      :cubic(a, b, end) => {
        kinds.push(:cubic)
        points.extend([place(a), place(b), place(end)])
      }
    }
  }

  Outline { kinds, points }
}
