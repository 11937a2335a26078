// Icons as their designers drew them, before any rounding.

import ./pack { Kind }

// Lengths are whole billionths of the designer's unit, so that sums and comparisons are exact.
pub const places = 9
pub const unit = 1_000_000_000
pub const max_length = 100_000 * unit

pub type Length = Int where -max_length <= it <= max_length
pub type Width = Int where 0 < it <= max_length

pub data Point { x: Length, y: Length }

// By x and then y, so the points of a straight line sort in the order that it passes them.
Point is Ordered

pub data Line { from: Point, to: Point }

pub fn Line.low(self) -> Point {
  if @from < @to { @from } else { @to }
}

pub fn Line.high(self) -> Point {
  if @from < @to { @to } else { @from }
}

// `points` has the start, and then each segment's control points and end. `added` has the indexes
// of those that aren't the designer's own, but corners that keep a shared edge shut.
pub data Outline { kinds: List<Kind>, points: List<Point>, added: List<Size> = [] }
  where points.size == 1 + kinds.sum(kind => kind.point_count)

// The icon is the smallest square around its frame, with the same center.
pub data Frame { left: Length = 0, top: Length = 0, width: Width, height: Width }

pub fn Frame.square(width: Width) -> Frame { Frame { width, height: width } }
pub fn Frame.side(self) -> Width { max(@width, @height) }

// A distance from the icon's left side or top. It's in halves of a billionth, as the margin beside
// a frame that isn't square may need them.
pub type Halves = Int where -4 * max_length <= it <= 5 * max_length

pub fn Frame.across(self, x: Length) -> Halves { 2 * (x - @left) + @side() - @width }
pub fn Frame.down(self, y: Length) -> Halves { 2 * (y - @top) + @side() - @height }

// How a pack may differ from an SVG file even before snapping, and what the report then says.
pub table Loss | message: Str {
  opacity      | "opacity is lost"
  even_odd     | "even-odd fill is lost"
  overlap      | "overlapping paths leave a hole"
}

// The frame and the points are in the source's own coordinates.
pub data Icon { name: Text, frame: Frame, outlines: List<Outline>, lost: List<Loss> = [] }
