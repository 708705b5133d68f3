// Finds the triangles that are responsible for a rendering's faults.
import ./fault_map { FaultMap, State }
import ./geometry { Coordinate, Edge, Triangle, pixel }
import ./guilt { Charge, borders_a_crack, covers_any, is_guilty, is_in_state, is_open }
import ./raster { Position, Side, Span, centers_between, columns_of, rows_of }
import ./trial { Rendering, is_flipped }

// Some faulty samples: how many there are, and the first of them in reading order.
pub data Samples { count: Int, column: Int, row: Int }

pub type Offense =
  | flips
  | overlaps(Samples)                // It covers these doubled samples.
  | open_edge(corner: Int, Samples)  // Its edge from this corner to the next borders these cracks.
  | collapses(Samples)               // It has no area left, and these cracks are where it was.

pub data Finding { triangle: Int, offense: Offense }

pub spec fn charge_of(offense: Offense) -> Charge {
  match offense {
    :flips => :flips
    :overlaps(_) => :overlaps
    :open_edge(corner, _) => :open_edge(corner)
    :collapses(_) => :collapses
  }
}

spec fn is_charged(offenses: [Offense], charge: Charge) -> Bool {
  any offense in offenses { charge_of(offense) == charge }
}

pub spec fn is_named(findings: [Finding], number: Int, charge: Charge) -> Bool {
  any finding in findings {
    finding.triangle == number and charge_of(finding.offense) == charge
  }
}

fn find_samples(
  map: FaultMap,
  state: State,
  rows: Span,
  columns_in: fn(Position) -> Span,
) -> Samples? {
  claim match result {
    some(first) => rows.has(first.row)
      and columns_in(first.row).has(first.column)
      and is_in_state(map, first.column, first.row, state)
    none => every row in rows.from..rows.to {
      every column in columns_in(row).from..columns_in(row).to {
        not is_in_state(map, column, row, state)
      }
    }
  }

  var found: Samples? = none
  for row in rows.from..rows.to {
    columns = columns_in(row)
    for column in columns.from..columns.to {
      if map.rows[row][column] != state { continue }
      if edit found is some(samples) {
        samples.count += 1
      } else {
        found = Samples { count: 1, column, row }
      }
    }
  }

  found
}

fn samples_under(triangle: Triangle, map: FaultMap, state: State) -> Samples? {
  claim (result is not none) == covers_any(triangle, map, state)

  rows = rows_of(triangle, map.display)
  find_samples(map, state, rows, row => columns_of(triangle, row, map.display.width))
}

// The cracked samples on an edge's outer side that are within a pixel of it, in both x and y.
// That's the distance between neighboring samples, and more than rounding can move an edge.
fn cracks_beside(edge: Edge, map: FaultMap) -> Samples? {
  claim (result is not none) == borders_a_crack(edge, map)

  Edge { from, to } = edge
  rows = within_a_pixel(from.y, to.y, map.display.height)
  columns = within_a_pixel(from.x, to.x, map.display.width)
  reach = i128((to.x - from.x).abs() + (to.y - from.y).abs()) * pixel
  outward = edge.reversed()
  find_samples(map, :cracked, rows, row => {
    columns.clip(outward, row, outward.threshold()).clip(edge, row, -reach)
  })
}

fn within_a_pixel(one_end: Coordinate, other_end: Coordinate, side: Side) -> Span {
  centers_between(min(one_end, other_end) - pixel, max(one_end, other_end) + pixel, side)
}

// An edge is open unless its reverse is in this set.
fn all_edges(triangles: [Triangle]) -> Set<Edge> {
  claim every edge: Edge { result.has(edge.reversed()) == not is_open(edge, triangles) }

  var edges = Set<Edge>()
  for triangle in triangles {
    if triangle.turn() != :flat { edges.extend(triangle.edges()) }
  }

  edges
}

// What a triangle did to cause cracks. `given` is its shape before it was rounded.
fn crack_offenses(
  triangle: Triangle,
  given: Triangle,
  edges: Set<Edge>,
  map: FaultMap,
) -> List<Offense> {
  claim every charge: Charge {
    is_charged(result, charge) == match charge {
      :flips | :overlaps => false
      :collapses => triangle.turn() == :flat and covers_any(given, map, :cracked)
      :open_edge(corner) => triangle.turn() != :flat
        and triangle.edges().get(corner) is some(edge)
        and not edges.has(edge.reversed())
        and borders_a_crack(edge, map)
    }
  }

  var offenses = List<Offense>()
  if triangle.turn() == :flat {
    if samples_under(given, map, :cracked) is some(samples) { offenses.push(:collapses(samples)) }
    return offenses
  }

  for corner, edge in triangle.edges() {
    if not edges.has(edge.reversed()) and cracks_beside(edge, map) is some(samples) {
      offenses.push(:open_edge(corner, samples))
    }
  }

  offenses
}

fn add_findings(edit findings: List<Finding>, triangle: Int, offenses: [Offense]) {
  claim every number: Int {
    every charge: Charge {
      is_named(findings, number, charge)
        == (is_named(old findings, number, charge)
          or (number == triangle and is_charged(offenses, charge)))
    }
  }

  for offense in offenses { findings.push(Finding { triangle, offense }) }
}

// `mesh` is what the rendering was rounded from. The findings are in the order of their triangles.
// Every triangle over a doubled sample is named, since picking one would depend on that order.
pub fn find(mesh: [Triangle], rendering: Rendering) -> List<Finding> {
  claim every number: Int {
    every charge: Charge {
      is_named(result, number, charge) == is_guilty(mesh, rendering, number, charge)
    }
  }

  map = rendering.map
  edges: Set<Edge>? = if map.count(:cracked) > 0 { all_edges(rendering.triangles) } else { none }

  var findings = List<Finding>()
  for number, triangle in rendering.triangles {
    invariant every other: Int {
      every charge: Charge {
        is_named(findings, other, charge)
          == (other < number and is_guilty(mesh, rendering, other, charge))
      }
    }

    var offenses = List<Offense>()
    if is_flipped(triangle, rendering.winding) { offenses.push(:flips) }
    if samples_under(triangle, map, :doubled) is some(samples) { offenses.push(:overlaps(samples)) }
    if edges is some(all) {
      offenses.append(crack_offenses(triangle, mesh[number], all, map))
    }

    prove every charge: Charge {
      is_charged(offenses, charge) == is_guilty(mesh, rendering, number, charge)
    }

    add_findings(edit findings, number, offenses)
  }

  findings
}
