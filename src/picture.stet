// Draws a fault map as a picture, with one pixel for each sample.
//
// One pixel is hard to spot in a large picture, so the tile around each fault is tinted too.
import ./fault_map { State, fits }
import ./geometry { Coordinate, Point, Triangle, pixel }
import ./png { Color }
import ./raster { Display, Side, Span, columns_of, rows_of }
import ./trial { Rendering, is_flipped }

const tiles_on_the_longer_side = 96

// What a tile holds. If it holds several, the last of these decides its tint.
type Tint = plain | doubled | cracked | flipped

table Ink     | color: Color {
  hidden      | [12, 12, 16]
  clean       | [64, 68, 76]
  mesh_line   | [104, 110, 122]
  doubled     | [80, 240, 255]
  cracked     | [255, 225, 60]
  near_double | [24, 90, 170]
  near_crack  | [180, 60, 24]
  near_flip   | [190, 40, 190]
}

// Its place in the palette.
fn Ink.index(self) -> u8 { u8(Int(self)) }

// A tint never paints over a fault.
table ink(state: State, tint: Tint) -> Ink {
  :cracked          | _        => :cracked
  :doubled          | _        => :doubled
  :hidden           | :plain   => :hidden
  :clean            | :plain   => :clean
  :hidden or :clean | :doubled => :near_double
  :hidden or :clean | :cracked => :near_crack
  :hidden or :clean | :flipped => :near_flip
}

type Tiles { size: Int, across: Int, tints: List<Tint> }

fn Tiles.index(self, column: Int, row: Int) -> Int { row / @size * @across + column / @size }

fn Tiles.mark(edit self, column: Int, row: Int, tint: Tint) {
  at = @index(column, row)
  if Int(tint) > Int(@tints[at]) { @tints[at] = tint }
}

// The column or row that a coordinate is in, or the first or last one if it's off the display.
fn nearest(coordinate: Coordinate, side: Side) -> Int {
  coordinate.floor_div(pixel).clamp(0, side - 1)
}

// Whether the tile at each corner of these triangles is tinted, for those that are flipped.
spec fn Tiles.shows_flips(self, triangles: [Triangle], rendering: Rendering) -> Bool {
  every row in 0..rendering.map.display.height {
    every column in 0..rendering.map.display.width {
      if is_at_a_flip(triangles, rendering, column, row) {
        @tints.get(@index(column, row)) == Tint.flipped
      }
    }
  }
}

fn tint_tiles(rendering: Rendering) -> Tiles {
  claim result.shows_flips(rendering.triangles, rendering)

  display = rendering.map.display
  size = max(display.width, display.height).ceil_div(tiles_on_the_longer_side)
  across = display.width.ceil_div(size)
  var tiles = Tiles {
    size,
    across,
    tints: List.filled(across * display.height.ceil_div(size), Tint.plain),
  }

  for row, states in rendering.map.rows {
    for column, state in states {
      if state == :cracked { tiles.mark(column, row, :cracked) }
      if state == :doubled { tiles.mark(column, row, :doubled) }
    }
  }

  // A flipped triangle is often too thin to cover a sample, so it's marked at its corners.
  for at, triangle in rendering.triangles {
    invariant tiles.shows_flips(rendering.triangles[..at], rendering)

    if not is_flipped(triangle, rendering.winding) { continue }
    for corner in [triangle.a, triangle.b, triangle.c] {
      tiles.mark(nearest(corner.x, display.width), nearest(corner.y, display.height), :flipped)
    }
  }

  tiles
}

// Whether the pixels in the two inks for faults are just the samples that have those faults.
spec fn marks_faults(inks: [List<u8>], rows: [List<State>]) -> Bool {
  inks.size == rows.size and every row in 0..rows.size {
    inks[row].size == rows[row].size and every column in 0..rows[row].size {
      (inks[row][column] == Ink.cracked.index()) == (rows[row][column] == :cracked)
        and (inks[row][column] == Ink.doubled.index()) == (rows[row][column] == :doubled)
    }
  }
}

// Whether a coordinate is in this column or row, or else is beyond it and off the display.
spec fn is_nearest(position: Int, coordinate: Int, side: Int) -> Bool {
  (position == 0 or position * pixel <= coordinate)
    and (position == side - 1 or coordinate < (position + 1) * pixel)
}

spec fn is_at_a_corner(corners: [Point], display: Display, column: Int, row: Int) -> Bool {
  any corner in corners {
    is_nearest(column, corner.x, display.width) and is_nearest(row, corner.y, display.height)
  }
}

// Whether a pixel is the nearest to a corner of one of these triangles that's flipped.
spec fn is_at_a_flip(triangles: [Triangle], rendering: Rendering, column: Int, row: Int) -> Bool {
  any triangle in triangles {
    is_flipped(triangle, rendering.winding)
      and is_at_a_corner([triangle.a, triangle.b, triangle.c], rendering.map.display, column, row)
  }
}

fn ink_rows(rendering: Rendering) -> List<List<u8>> {
  claim marks_faults(result, rendering.map.rows)

  // A mesh with a flip never looks clean, wherever the flip is.
  claim if fits(rendering.map.rows, rendering.map.display) {
    every row in 0..rendering.map.display.height {
      every column in 0..rendering.map.display.width {
        if is_at_a_flip(rendering.triangles, rendering, column, row) {
          [Ink.near_flip.index(), Ink.cracked.index(), Ink.doubled.index()].has(result[row][column])
        }
      }
    }
  }

  tiles = tint_tiles(rendering)
  rows = rendering.map.rows
  var inks = List.filled_by(rows.size, row => List.filled_by(rows[row].size, column => {
    ink(rows[row][column], tiles.tints[tiles.index(column, row)]).index()
  }))

  for triangle in rendering.triangles { trace_edges(edit inks, triangle, rendering.map.display) }
  inks
}

// Draws a triangle's top and left edges. Its neighbors draw the others.
fn trace_edges(edit inks: List<List<u8>>, triangle: Triangle, display: Display) {
  // It draws only over clean samples.
  claim inks.size == (old inks).size and every row in 0..inks.size {
    inks[row].size == (old inks)[row].size and every column in 0..inks[row].size {
      before = (old inks)[row][column]
      inks[row][column] == before
        or (before == Ink.clean.index() and inks[row][column] == Ink.mesh_line.index())
    }
  }

  rows = rows_of(triangle, display)
  var above = Span { from: 0, to: 0 }
  for row in rows.from..rows.to {
    columns = columns_of(triangle, row, display.width)
    for column in columns.from..columns.to {
      // Where the row above stops just short, the neighbor on the right has drawn its left edge.
      is_on_edge = column == columns.from or not (above.has(column) or above.has(column - 1))
      if is_on_edge and inks[row][column] == Ink.clean.index() {
        inks[row][column] = Ink.mesh_line.index()
      }
    }

    above = columns
  }
}

// Returns the bytes of a PNG file.
pub fn draw(rendering: Rendering) -> List<u8> {
  png.encode(Ink.all.map(each => each.color), ink_rows(rendering))
}
