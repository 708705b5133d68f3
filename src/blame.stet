// Finds the triangles that are responsible for a rendering's faults.
import ./fault_map { FaultMap, State }
import ./geometry { Triangle }
import ./raster { Position, Span, columns_of, rows_of }
import ./trial { Rendering, is_flipped }

// Some faulty samples: how many there are, and the first of them in reading order.
pub data Samples { count: Int, column: Int, row: Int }

pub type Offense =
  | flips
  | overlaps(Samples)  // It covers these doubled samples.

pub data Finding { triangle: Int, offense: Offense }

fn find_samples(
  map: FaultMap,
  state: State,
  rows: Span,
  columns_in: fn(Position) -> Span,
) -> Samples? {
  var found: Samples? = none
  for row in rows.from..rows.to {
    columns = columns_in(row)
    for column in columns.from..columns.to {
      if map.rows[row][column] != state { continue }
      if edit found is some(samples) {
        samples.count += 1
      } else {
        found = Samples { count: 1, column, row }
      }
    }
  }

  found
}

fn samples_under(triangle: Triangle, map: FaultMap, state: State) -> Samples? {
  rows = rows_of(triangle, map.display)
  find_samples(map, state, rows, row => columns_of(triangle, row, map.display.width))
}

// The findings are in the order of their triangles. Every triangle over a doubled sample is named,
// since picking one of them would depend on that order.
pub fn find(rendering: Rendering) -> List<Finding> {
  var findings = List<Finding>()
  for number, triangle in rendering.triangles {
    if is_flipped(triangle, rendering.winding) {
      findings.push(Finding { triangle: number, offense: :flips })
    }

    if samples_under(triangle, rendering.map, :doubled) is some(samples) {
      findings.push(Finding { triangle: number, offense: :overlaps(samples) })
    }
  }

  findings
}
