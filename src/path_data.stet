// Reads SVG path data. Nothing is rounded but the new points that an arc takes.

import scan { Scanner }
import ./arcs { Arc }
import ./design { Length, Outline, Point }
import ./pack { Kind }

const digits = ascii_set("0123456789")
const number_start = ascii_set("0123456789+-.")
const commands = ascii_set("MLHVQTCSAZmlhvqtcsaz")

const too_large = "a number or a position is outside -100000 to 100000"
const too_precise = "a number has more than 9 decimal places"

fn is_at_number(edit scanner: Scanner) -> Bool {
  scanner.skip_to_token() is some(byte) and number_start.has(byte)
}

// Reads a sign if there is one, and returns 1 or -1.
fn read_sign(edit scanner: Scanner) -> Int {
  if scanner.eat("-") { return -1 }
  _ = scanner.eat("+")
  1
}

fn read_exponent(edit scanner: Scanner) -> Int {
  if not scanner.eat("e") and not scanner.eat("E") { return 0 }
  sign = read_sign(edit scanner)
  start = scanner.offset()
  if scanner.eat_while(digits).to_int() is some(n) and n <= u32.max_value() { return sign * n }
  fail scanner.error_at(start, "an exponent is missing or too large")
}

pub fn read_length(edit scanner: Scanner) -> Length {
  _ = scanner.skip_to_token()
  start = scanner.offset()
  sign = read_sign(edit scanner)
  whole = scanner.eat_while(digits)
  fraction = if scanner.eat(".") { scanner.eat_while(digits) } else { "" }
  if whole.is_empty() and fraction.is_empty() { fail scanner.error_at(start, "expected a number") }
  exponent = read_exponent(edit scanner)

  // The length is the digits up to the last that isn't 0, followed by `zeros` zeros.
  all_digits = whole + fraction
  last = all_digits.bytes.find_last_where(digit => digit != '0') else return 0
  zeros = design.places + exponent + whole.size - (last + 1)
  if zeros < 0 { fail scanner.error_at(start, too_precise) }
  scaled(sign, all_digits[..last + 1], zeros) else fail scanner.error_at(start, too_large)
}

fn scaled(sign: Int, significant: Str, zeros: Size) -> Length? {
  number = sign * (try significant.to_int())
  Length.of(try number.checked_mul(try 10.checked_pow(zeros)))
}

// `kinds` and `points` are the outline that's being drawn. They're empty at first, and after a Z.
type Pen {
  at: Point = Point { x: 0, y: 0 },
  kinds: List<Kind> = [],
  points: List<Point> = [],
  finished: List<Outline> = [],
  is_after_arc: Bool = false,
}

fn Pen.close(edit self) {
  if @points.is_empty() { return }
  @at = @points[0]

  // allow(slow-guard): it runs once for each outline, so it adds one pass over the points.
  @finished.push(Outline { kinds: replace(edit @kinds, []), points: replace(edit @points, []) })
}

fn Pen.move_to(edit self, point: Point) {
  @close()
  @points.push(point)
  @at = point
}

fn Pen.draw(edit self, kind: Kind, points: [Point]) {
  if @points.is_empty() { @points.push(@at) }
  @kinds.push(kind)
  @points.extend(points)
  @at = points[points.size - 1]
}

// Returns the first control point of an S or a T, or none if it's out of range.
fn Pen.reflected_control(self, kind: Kind) -> Point? {
  if @is_after_arc or @kinds.last() != kind { return @at }
  control = @points[@points.size - 2]
  Point { x: try Length.of(2 * @at.x - control.x), y: try Length.of(2 * @at.y - control.y) }
}

// Reads one of a command's numbers, and the comma that may follow it.
fn read_number(edit scanner: Scanner) -> Length {
  number = read_length(edit scanner)
  _ = scanner.eat_token(",")
  number
}

fn read_position(edit scanner: Scanner, origin: Length) -> Length {
  _ = scanner.skip_to_token()
  start = scanner.offset()
  Length.of(origin + read_number(edit scanner)) else fail scanner.error_at(start, too_large)
}

fn read_points(edit scanner: Scanner, origin: Point, count: Size) -> List<Point> {
  var points = List<Point>()
  for _ in 0..count {
    x = read_position(edit scanner, origin.x)
    points.push(Point { x, y: read_position(edit scanner, origin.y) })
  }

  points
}

fn read_flag(edit scanner: Scanner) -> Bool {
  is_set = scanner.eat_token("1")
  if not is_set and not scanner.eat("0") { fail scanner.error("expected a flag, 0 or 1") }
  _ = scanner.eat_token(",")
  is_set
}

fn read_arc(edit scanner: Scanner, from: Point, origin: Point) -> Arc {
  x_radius = read_number(edit scanner).abs()
  y_radius = read_number(edit scanner).abs()
  rotation = read_number(edit scanner)
  is_large = read_flag(edit scanner)
  is_clockwise = read_flag(edit scanner)
  to = read_points(edit scanner, origin, 1)[0]
  Arc { from, to, x_radius, y_radius, rotation, is_large, is_clockwise }
}

fn Pen.follow_arc(edit self, edit scanner: Scanner, origin: Point) {
  _ = scanner.skip_to_token()
  start = scanner.offset()
  arc = read_arc(edit scanner, @at, origin)
  if arc.to == arc.from { return }
  if arc.x_radius == 0 or arc.y_radius == 0 {
    @draw(:line, [arc.to])
    return
  }

  points = arc.curve_points() else fail scanner.error_at(start, too_large)
  for curve in points.chunks(3) { @draw(:cubic, curve) }
}

// Reads one set of a command's numbers, and carries it out.
fn Pen.follow(edit self, edit scanner: Scanner, command: u8, origin: Point) {
  match command {
    'm' => @move_to(read_points(edit scanner, origin, 1)[0])
    'h' => @draw(:line, [Point { x: read_position(edit scanner, origin.x), y: @at.y }])
    'v' => @draw(:line, [Point { x: @at.x, y: read_position(edit scanner, origin.y) }])
    'l' => @draw(:line, read_points(edit scanner, origin, 1))
    'q' => @draw(:quadratic, read_points(edit scanner, origin, 2))
    'c' => @draw(:cubic, read_points(edit scanner, origin, 3))
    't' | 's' => {
      kind: Kind = if command == 't' { :quadratic } else { :cubic }
      control = @reflected_control(kind) else fail scanner.error(too_large)
      @draw(kind, [control] + read_points(edit scanner, origin, kind.point_count - 1))
    }
    'a' => @follow_arc(edit scanner, origin)
    else => panic("read_outlines passes only the commands that take numbers")
  }

  @is_after_arc = command == 'a'
}

// Reads commands for as long as they follow.
pub fn read_outlines(edit scanner: Scanner) -> List<Outline> {
  if scanner.skip_to_token() is some(first) and commands.has(first) and first is not 'M' | 'm' {
    fail scanner.error("a path must start with M")
  }

  var pen = Pen {}
  while scanner.skip_to_token() is some(letter) and commands.has(letter) {
    var command = letter.lower_ascii()
    is_relative = letter == command
    _ = scanner.next()

    if command == 'z' {
      pen.close()
      continue
    }

    loop {
      origin = if is_relative { pen.at } else { Point { x: 0, y: 0 } }
      pen.follow(edit scanner, command, origin)
      if not is_at_number(edit scanner) { break }
      if command == 'm' { command = 'l' }  // The points after a move's first are lines.
    }
  }

  pen.close()
  pen.finished
}
