// Finds the triangles that are responsible for a rendering's faults.
import ./fault_map { FaultMap, State }
import ./geometry { Coordinate, Edge, Triangle, pixel }
import ./raster { Position, Side, Span, centers_between, columns_of, rows_of }
import ./trial { Rendering, is_flipped }

// Some faulty samples: how many there are, and the first of them in reading order.
pub data Samples { count: Int, column: Int, row: Int }

pub type Offense =
  | flips
  | overlaps(Samples)                // It covers these doubled samples.
  | open_edge(corner: Int, Samples)  // Its edge from this corner to the next borders these cracks.
  | collapses(Samples)               // It has no area left, and these cracks are where it was.

pub data Finding { triangle: Int, offense: Offense }

fn find_samples(
  map: FaultMap,
  state: State,
  rows: Span,
  columns_in: fn(Position) -> Span,
) -> Samples? {
  var found: Samples? = none
  for row in rows.from..rows.to {
    columns = columns_in(row)
    for column in columns.from..columns.to {
      if map.rows[row][column] != state { continue }
      if edit found is some(samples) {
        samples.count += 1
      } else {
        found = Samples { count: 1, column, row }
      }
    }
  }

  found
}

fn samples_under(triangle: Triangle, map: FaultMap, state: State) -> Samples? {
  rows = rows_of(triangle, map.display)
  find_samples(map, state, rows, row => columns_of(triangle, row, map.display.width))
}

// The cracked samples on an edge's outer side that are within a pixel of it, in both x and y.
// That's the distance between neighboring samples, and more than rounding can move an edge.
fn cracks_beside(edge: Edge, map: FaultMap) -> Samples? {
  Edge { from, to } = edge
  rows = within_a_pixel(from.y, to.y, map.display.height)
  columns = within_a_pixel(from.x, to.x, map.display.width)
  reach = i128((to.x - from.x).abs() + (to.y - from.y).abs()) * pixel
  outward = edge.reversed()
  find_samples(map, :cracked, rows, row => {
    columns.clip(outward, row, outward.threshold()).clip(edge, row, -reach)
  })
}

fn within_a_pixel(one_end: Coordinate, other_end: Coordinate, side: Side) -> Span {
  centers_between(min(one_end, other_end) - pixel, max(one_end, other_end) + pixel, side)
}

// Two triangles that adjoin properly have the same edge, in opposite directions. No crack can open
// between them, so only an open edge is to blame for one. A flat triangle covers nothing, so it
// closes no edge.
pub spec fn is_open(edge: Edge, triangles: [Triangle]) -> Bool {
  not any other in triangles {
    other.turn() != :flat and other.edges().has(Edge { from: edge.to, to: edge.from })
  }
}

fn all_edges(triangles: [Triangle]) -> Set<Edge> {
  claim every edge: Edge { result.has(edge.reversed()) == not is_open(edge, triangles) }

  var edges = Set<Edge>()
  for triangle in triangles {
    if triangle.turn() != :flat { edges.extend(triangle.edges()) }
  }

  edges
}

// What a triangle did to cause cracks. `given` is its shape before it was rounded.
fn crack_offenses(
  triangle: Triangle,
  given: Triangle,
  edges: Set<Edge>,
  map: FaultMap,
) -> List<Offense> {
  var offenses = List<Offense>()
  if triangle.turn() == :flat {
    if samples_under(given, map, :cracked) is some(samples) { offenses.push(:collapses(samples)) }
    return offenses
  }

  for corner, edge in triangle.edges() {
    if not edges.has(edge.reversed()) and cracks_beside(edge, map) is some(samples) {
      offenses.push(:open_edge(corner, samples))
    }
  }

  offenses
}

// `mesh` is what the rendering was rounded from. The findings are in the order of their triangles.
// Every triangle over a doubled sample is named, since picking one would depend on that order.
pub fn find(mesh: [Triangle], rendering: Rendering) -> List<Finding> {
  map = rendering.map
  edges: Set<Edge>? = if map.count(:cracked) > 0 { all_edges(rendering.triangles) } else { none }

  var findings = List<Finding>()
  for number, triangle in rendering.triangles {
    var offenses = List<Offense>()
    if is_flipped(triangle, rendering.winding) { offenses.push(:flips) }
    if samples_under(triangle, map, :doubled) is some(samples) { offenses.push(:overlaps(samples)) }
    if edges is some(all) {
      offenses.append(crack_offenses(triangle, mesh[number], all, map))
    }

    for offense in offenses { findings.push(Finding { triangle: number, offense }) }
  }

  findings
}
