// Spells a drawing as path data, in any of SVG's ways, and works out its points by itself.

import ./pack { Kind }

// Lengths are in quarters of a unit. A list of these draws the rest of an icon, after a move to
// 0 0.
pub data Command { action: Action, is_relative: Bool, repeats_letter: Bool }
pub type Commands = List<Command> where it.size <= 8
pub type Quarters = Int where -12 <= it <= 12
pub type Pair = (Quarters, Quarters)

pub type Action =
  | move(Pair)
  | line(Pair)
  | across(Quarters)
  | down(Quarters)
  | quadratic(Pair, Pair)
  | smooth_quadratic(Pair)
  | cubic(Pair, Pair, Pair)
  | smooth_cubic(Pair, Pair)
  | flat_arc(Pair)  // Its radius is 0. arcs.tests has a model of the others.
  | close

fn letter_and_numbers(action: Action) -> (Text, List<Int>) {
  match action {
    :move(a) => ("M", [a.0, a.1])
    :line(a) => ("L", [a.0, a.1])
    :across(x) => ("H", [x])
    :down(y) => ("V", [y])
    :quadratic(a, b) => ("Q", [a.0, a.1, b.0, b.1])
    :smooth_quadratic(a) => ("T", [a.0, a.1])
    :cubic(a, b, c) => ("C", [a.0, a.1, b.0, b.1, c.0, c.1])
    :smooth_cubic(a, b) => ("S", [a.0, a.1, b.0, b.1])
    :flat_arc(a) => ("A", [a.0, a.1])
    :close => ("Z", [])
  }
}

pub fn path_data(commands: [Command]) -> Text {
  var path = "M0 0", implied = "L"
  for command in commands {
    (capital, numbers) = letter_and_numbers(command.action)
    letter = if command.is_relative { capital.lower_ascii() } else { capital }
    if command.repeats_letter or letter != implied or numbers.is_empty() { path.add(" {letter}") }
    if command.action is :flat_arc(_) { path.add(" 0 1 0 01") }
    path.add(" {numbers.map(n => "{25 * n}e-2").join(",")}")
    implied = letter.replace("M", "L").replace("m", "l")
  }

  path
}

pub data Drawn { kinds: List<Kind>, points: List<(Int, Int)> }

// `after` is the kind of segment that the command before drew, and `control` its last control
// point.
type Pen { at: (Int, Int), start: (Int, Int), control: (Int, Int), after: Kind?, is_closed: Bool }

fn Pen.reflection(self, kind: Kind) -> (Int, Int) {
  if @after == kind { (2 * @at.0 - @control.0, 2 * @at.1 - @control.1) } else { @at }
}

// Returns a kind of none for a move, a close or an arc that's left out.
fn Pen.segment(self, command: Command) -> (Kind?, List<(Int, Int)>) {
  (x, y) = if command.is_relative { @at } else { (0, 0) }
  match command.action {
    :move(a) => (none, [(x + a.0, y + a.1)])
    :line(a) => (:line, [(x + a.0, y + a.1)])
    :across(n) => (:line, [(x + n, @at.1)])
    :down(n) => (:line, [(@at.0, y + n)])
    :quadratic(a, b) => (:quadratic, [(x + a.0, y + a.1), (x + b.0, y + b.1)])
    :smooth_quadratic(a) => (:quadratic, [@reflection(:quadratic), (x + a.0, y + a.1)])
    :cubic(a, b, c) => (:cubic, [(x + a.0, y + a.1), (x + b.0, y + b.1), (x + c.0, y + c.1)])
    :smooth_cubic(a, b) => (:cubic, [@reflection(:cubic), (x + a.0, y + a.1), (x + b.0, y + b.1)])
    :flat_arc(a) if (x + a.0, y + a.1) == @at => (none, [@at])
    :flat_arc(a) => (:line, [(x + a.0, y + a.1)])
    :close => (none, [@start])
  }
}

pub fn outlines(commands: [Command]) -> List<Drawn> {
  var drawn: List<Drawn> = [Drawn { kinds: [], points: [(0, 0)] }]
  var pen = Pen { at: (0, 0), start: (0, 0), control: (0, 0), after: none, is_closed: false }
  for command in commands {
    (kind, points) = pen.segment(command)
    if command.action is :move(_) {
      pen.start = points[0]
      drawn.push(Drawn { kinds: [], points })
    } else if kind is some(segment) {
      if pen.is_closed { drawn.push(Drawn { kinds: [], points: [pen.start] }) }
      edit last = drawn[drawn.size - 1]
      last.kinds.push(segment)
      last.points.extend(points)
    }

    pen.at = points[points.size - 1]
    pen.control = points[max(points.size - 2, 0)]
    pen.after = kind
    if kind is not none or command.action is not :flat_arc(_) {
      pen.is_closed = command.action is :close
    }
  }

  drawn
}

// Tries the lines around a length, for the nearest, and the even one of two that tie.
pub fn nearest_line(quarters: Int, width: Int, grid: Int) -> Int {
  rough = quarters * grid / (4 * width)
  lines = [rough - 1, rough, rough + 1]
  lines.min_by(line => ((4 * width * line - quarters * grid).abs(), line % 2 != 0))
    else panic("there are three lines")
}

type Spot = (Int, Int)
type Line = (Spot, Spot)

fn are_in_line(a: Spot, b: Spot, c: Spot) -> Bool {
  (b.0 - a.0) * (c.1 - a.1) == (b.1 - a.1) * (c.0 - a.0)
}

// How far along the line a spot is: 0 at its start, and more toward its end.
fn progress(line: Line, spot: Spot) -> Int {
  (from, to) = line
  (spot.0 - from.0) * (to.0 - from.0) + (spot.1 - from.1) * (to.1 - from.1)
}

fn share_a_stretch(one: Line, other: Line) -> Bool {
  (a, b) = (progress(one, other.0), progress(one, other.1))
  are_in_line(one.0, one.1, other.0)
    and are_in_line(one.0, one.1, other.1)
    and max(min(a, b), 0) < min(max(a, b), progress(one, one.1))
}

// Each segment's points from its start to its end, and then the closing line's.
fn segments(drawn: Drawn) -> List<List<Spot>> {
  var found = List<List<Spot>>(), rest = drawn.points + [drawn.points[0]]
  for kind in drawn.kinds + [Kind.line] {
    found.push(copy rest[..kind.point_count + 1])
    rest.remove_range(0, kind.point_count)
  }

  found
}

fn corners_for(line: Line, lines: [Line], width: Int, grid: Int) -> List<Spot> {
  var group: List<Line> = [line]
  while lines.first_where(new => not group.has(new) and group.any(had => share_a_stretch(had, new)))
      is some(linked) {
    group.push(linked)
  }

  ends: List<Spot> = Set.of(group.map(each => each.0) + group.map(each => each.1)).keys()
  snapped = ends.map(((x, y)) => (nearest_line(x, width, grid), nearest_line(y, width, grid)))
  if snapped.all(a => snapped.all(b => snapped.all(c => are_in_line(a, b, c)))) { return [] }
  ends
    .filter(end => 0 < progress(line, end) < progress(line, line.1))
    .sorted_by(end => progress(line, end))
}

// Adds the corners that keep shared edges shut, by comparing every line with every other.
pub fn with_corners(icon: [Drawn], width: Int, grid: Int) -> List<Drawn> {
  lines: List<Line> = icon.flat_map(segments).filter(s => s.size == 2).map(s => (s[0], s[1]))
  icon.map(drawn => {
    var kinds = List<Kind>(), points: List<Spot> = [drawn.points[0]]
    for i, segment in segments(drawn) {
      if segment.size == 2 {
        for corner in corners_for((segment[0], segment[1]), lines, width, grid) {
          kinds.push(:line)
          points.push(corner)
        }
      }

      if i < drawn.kinds.size {
        kinds.push(drawn.kinds[i])
        points.extend(segment[1..])
      }
    }

    Drawn { kinds, points }
  })
}
