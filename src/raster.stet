// Finds the samples that a triangle covers, a row at a time.
//
// Along a row, an edge test changes by the same amount from each sample to the next, so one
// division finds where it changes sign. A long, thin triangle costs no more than its rows.
import ./geometry { Coordinate, Edge, Point, Triangle, cross, edge_tests_are_weights, pixel }

// The most pixels on a side of a display. A fault map takes a byte for each pixel.
pub const max_side = 16_384

pub type Side = Int where 1 <= it <= max_side
pub type Position = Int where 0 <= it <= max_side
pub data Display { width: Side, height: Side }

// Consecutive columns, or rows. It leaves out `to`, and is empty unless `from` is less.
pub data Span { from: Position, to: Position }

pub fn Span.has(self, position: Int) -> Bool { @from <= position < @to }

pub fn center(position: Position) -> Coordinate { position * pixel + pixel / 2 }

// Each pixel has one sample, at its center.
pub fn sample(column: Position, row: Position) -> Point {
  claim 2 * result.x == (2 * column + 1) * pixel and 2 * result.y == (2 * row + 1) * pixel

  Point { x: center(column), y: center(row) }
}

// The columns, or rows, of a display's side whose centers are between two coordinates, inclusive.
pub fn centers_between(low: Int, high: Int, side: Side) -> Span {
  claim result.to <= side
  claim every position in 0..side { result.has(position) == (low <= center(position) <= high) }

  Span {
    from: (low - pixel / 2).ceil_div(pixel).clamp(0, side),
    to: ((high - pixel / 2).floor_div(pixel) + 1).clamp(0, side),
  }
}

// Keeps the columns of a row where an edge's test gives at least `threshold`.
pub fn Span.clip(self, edge: Edge, row: Position, threshold: i128) -> Span {
  claim @from <= result.from and result.to <= @to
  claim every column in @from..@to {
    result.has(column) == (cross(edge.from, edge.to, sample(column, row)) >= threshold)
  }

  // At any column, the test exceeds the threshold by `surplus + slope * column`.
  surplus = edge.side(sample(0, row)) - threshold
  slope = i128(edge.from.y - edge.to.y) * pixel
  if slope > 0 {
    first = -surplus.floor_div(slope)
    Span { from: Int(first.clamp(@from, max_side)), to: @to }
  } else if slope < 0 {
    last = surplus.floor_div(-slope)
    Span { from: @from, to: Int((last + 1).clamp(0, @to)) }
  } else if surplus >= 0 {
    self
  } else {
    Span { from: @from, to: 0 }
  }
}

// The rows in which a triangle may cover something.
pub fn rows_of(triangle: Triangle, display: Display) -> Span {
  claim result.to <= display.height
  claim every row in 0..display.height {
    every column in 0..display.width {
      if triangle.covers(sample(column, row)) { result.has(row) }
    }
  }

  prove every row in 0..display.height {
    every column in 0..display.width {
      if triangle.covers(sample(column, row)) { top(triangle) <= center(row) <= bottom(triangle) }
    }
  } by {
    covers_only_its_own_rows(triangle, sample(column, row))
  }

  centers_between(top(triangle), bottom(triangle), display.height)
}

fn top(triangle: Triangle) -> Int { min(triangle.a.y, min(triangle.b.y, triangle.c.y)) }
fn bottom(triangle: Triangle) -> Int { max(triangle.a.y, max(triangle.b.y, triangle.c.y)) }

proof fn covers_only_its_own_rows(triangle: Triangle, point: Point) {
  claim if triangle.covers(point) { top(triangle) <= point.y <= bottom(triangle) }

  Triangle { a, b, c } = triangle

  // A covered point is a weighted average of the corners.
  edge_tests_are_weights(a, b, c, point)
}

// The columns of a row whose samples a triangle covers.
pub fn columns_of(triangle: Triangle, row: Position, width: Side) -> Span {
  claim result.to <= width
  claim every column in 0..width { result.has(column) == triangle.covers(sample(column, row)) }

  if triangle.turn() == :flat { return Span { from: 0, to: 0 } }
  [first, second, third] = triangle.edges()
  Span { from: 0, to: width }
    .clip(first, row, first.threshold())
    .clip(second, row, second.threshold())
    .clip(third, row, third.threshold())
}
