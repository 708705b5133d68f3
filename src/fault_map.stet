// Draws a mesh, and records what became of each sample.
import ./geometry { Triangle }
import ./outline { Outline, is_visible }
import ./raster { Display, Position, Span, columns_of, rows_of, sample }

// A visible sample is cracked if no triangle covers it, and doubled if two or more do.
pub type State = hidden | clean | doubled | cracked

pub data FaultMap { display: Display, rows: List<List<State>> }

pub spec fn cover_count(triangles: [Triangle], column: Position, row: Position) -> Int {
  triangles.count(triangle => triangle.covers(sample(column, row)))
}

pub spec fn state_at(
  outline: Outline,
  triangles: [Triangle],
  column: Position,
  row: Position,
) -> State {
  if not is_visible(outline, column, row) { return :hidden }
  count = cover_count(triangles, column, row)
  if count == 0 { :cracked } else if count == 1 { :clean } else { :doubled }
}

pub spec fn fits(rows: [List<State>], display: Display) -> Bool {
  rows.size == display.height and every row in 0..display.height { rows[row].size == display.width }
}

// Whether the rows hold the true state of every sample.
pub spec fn shows(rows: [List<State>], outline: Outline, triangles: [Triangle]) -> Bool {
  fits(rows, outline.display) and every row in 0..outline.display.height {
    every column in 0..outline.display.width {
      rows[row][column] == state_at(outline, triangles, column, row)
    }
  }
}

pub fn draw(outline: Outline, triangles: [Triangle]) -> FaultMap {
  claim result.display == outline.display
  claim shows(result.rows, outline, triangles)

  display = outline.display
  var rows = List<List<State>>()
  for row in 0..display.height {
    rows.push(outline.visible_in(row)
      .map(is_shown => if is_shown { State.cracked } else { State.hidden }))
  }

  for at, triangle in triangles {
    invariant shows(rows, outline, triangles[..at])

    paint_triangle(edit rows, triangle, display)
  }

  FaultMap { display, rows }
}

table painted(state: State) -> State {
  :hidden            => :hidden
  :cracked           => :clean
  :clean or :doubled => :doubled
}

fn paint_triangle(edit rows: List<List<State>>, triangle: Triangle, display: Display) {
  proved require fits(rows, display)
  claim fits(rows, display)
  claim every row in 0..display.height {
    every column in 0..display.width {
      before = (old rows)[row][column]
      rows[row][column]
        == if triangle.covers(sample(column, row)) { painted(before) } else { before }
    }
  }

  reach = rows_of(triangle, display)
  for row in reach.from..reach.to {
    paint_span(edit rows[row], columns_of(triangle, row, display.width))
  }
}

fn paint_span(edit states: List<State>, columns: Span) {
  require columns.to <= states.size
  claim states.size == (old states).size
  claim every column in 0..states.size {
    before = (old states)[column]
    states[column] == if columns.has(column) { painted(before) } else { before }
  }

  for column in columns.from..columns.to { states[column] = painted(states[column]) }
}

// How many samples are in a state.
pub fn FaultMap.count(self, state: State) -> Int {
  claim (result == 0) == every states in @rows { not states.has(state) }

  @rows.sum(states => states.count(each => each == state))
}
