// The rule for which triangles are responsible for a fault. blame.stet is proved to follow it.
import ./fault_map { FaultMap, State }
import ./geometry { Edge, Point, Triangle, cross, nudged_side, pixel }
import ./raster { sample }
import ./trial { Rendering, is_flipped }

pub type Charge = flips | overlaps | open_edge(corner: Int) | collapses

// `mesh` is what the rendering was rounded from, and `number` is a triangle's place in it.
pub spec fn is_guilty(mesh: [Triangle], rendering: Rendering, number: Int, charge: Charge) -> Bool {
  Rendering { triangles, map, winding, .. } = rendering
  triangle = triangles.get(number) else return false
  match charge {
    :flips => is_flipped(triangle, winding)
    :overlaps => covers_any(triangle, map, :doubled)
    :collapses => triangle.turn() == :flat
      and mesh.get(number) is some(given)
      and covers_any(given, map, :cracked)
    :open_edge(corner) => triangle.turn() != :flat
      and triangle.edges().get(corner) is some(edge)
      and is_open(edge, triangles)
      and borders_a_crack(edge, map)
  }
}

// Whether a triangle covers some sample that's in a state.
pub spec fn covers_any(triangle: Triangle, map: FaultMap, state: State) -> Bool {
  any row in 0..map.display.height {
    any column in 0..map.display.width {
      is_in_state(map, column, row, state) and triangle.covers(sample(column, row))
    }
  }
}

// Whether a point is on an edge's outer side, and within a pixel of it in both x and y.
pub spec fn is_beside(edge: Edge, point: Point) -> Bool {
  Edge { from, to } = edge
  nudged_side(from, to, point) < 0
    and min(from.x, to.x) - pixel <= point.x <= max(from.x, to.x) + pixel
    and min(from.y, to.y) - pixel <= point.y <= max(from.y, to.y) + pixel
    and cross(from, to, point) >= -((to.x - from.x).abs() + (to.y - from.y).abs()) * pixel
}

pub spec fn borders_a_crack(edge: Edge, map: FaultMap) -> Bool {
  any row in 0..map.display.height {
    any column in 0..map.display.width {
      is_in_state(map, column, row, :cracked) and is_beside(edge, sample(column, row))
    }
  }
}

// Two triangles that adjoin properly have the same edge, in opposite directions. No crack can open
// between them, so only an open edge is to blame for one. A flat triangle covers nothing, so it
// closes no edge.
pub spec fn is_open(edge: Edge, triangles: [Triangle]) -> Bool {
  not any other in triangles {
    other.turn() != :flat and other.edges().has(Edge { from: edge.to, to: edge.from })
  }
}

pub spec fn is_in_state(map: FaultMap, column: Int, row: Int, state: State) -> Bool {
  0 <= row < map.rows.size and 0 <= column < map.rows[row].size and map.rows[row][column] == state
}
