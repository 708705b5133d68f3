// The rule for ties at a shared vertex. There's no code here, only proofs.
//
// A closed fan joins a hub to each edge of a loop, its rim. The triangles around any inner vertex
// of a mesh make one.
import ./geometry { Edge, Point, Triangle, cross, edge_tests_are_weights }
import ./outline { Outline, crossing }

pub spec fn blade(hub: Point, edge: Edge) -> Triangle {
  Triangle { a: hub, b: edge.from, c: edge.to }
}

// Whether every triangle turns the same way. Rounding may have collapsed some of them.
pub spec fn has_no_flip(hub: Point, rim: Outline) -> Bool {
  (every edge in rim.edges { cross(hub, edge.from, edge.to) >= 0 })
    or (every edge in rim.edges { cross(hub, edge.from, edge.to) <= 0 })
}

pub spec fn owners(hub: Point, rim: Outline, point: Point) -> Int {
  rim.edges.count(edge => blade(hub, edge).covers(point))
}

// How many times the rim goes around a point, in either direction.
pub spec fn laps(rim: Outline, point: Point) -> Int {
  rim.edges.sum(edge => crossing(edge, point)).abs()
}

pub proof fn a_hub_has_one_owner(hub: Point, rim: Outline) {
  require has_no_flip(hub, rim), laps(rim, hub) == 1

  claim owners(hub, rim, hub) == 1

  a_fan_fills_its_rim(hub, rim, hub)
}

// The same goes for every other point, on a spoke, on the rim or anywhere else.
pub proof fn a_fan_fills_its_rim(hub: Point, rim: Outline, point: Point) {
  require has_no_flip(hub, rim)

  claim owners(hub, rim, point) == laps(rim, point)

  if rim.edges.is_empty() { return }
  direction = if every edge in rim.edges { cross(hub, edge.from, edge.to) >= 0 } { 1 } else { -1 }
  spokes_cancel(hub, rim.edges, direction, point)
}

spec fn spoke(hub: Point, corner: Point, point: Point) -> Int {
  crossing(Edge { from: hub, to: corner }, point)
}

// Neighbors walk the spoke between them in opposite directions, so only the outer two count.
proof fn spokes_cancel(hub: Point, path: [Edge], direction: Int, point: Point) {
  require path.size > 0, every at in 1..path.size { path[at - 1].to == path[at].from }
  require direction == 1 or direction == -1
  require every edge in path { direction * cross(hub, edge.from, edge.to) >= 0 }

  claim direction * path.count(edge => blade(hub, edge).covers(point))
    == spoke(hub, path[0].from, point)
      + path.sum(edge => crossing(edge, point))
      - spoke(hub, path[path.size - 1].to, point)

  last = path[path.size - 1]
  a_triangle_fills_its_border(hub, last.from, last.to, point)
  if path.size > 1 { spokes_cancel(hub, path[..path.size - 1], direction, point) }
}

// So triangles and outlines break ties alike.
pub proof fn a_triangle_fills_its_border(a: Point, b: Point, c: Point, point: Point) {
  claim crossing(Edge { from: a, to: b }, point)
      + crossing(Edge { from: b, to: c }, point)
      + crossing(Edge { from: c, to: a }, point)
    == if Triangle { a, b, c }.covers(point) { cross(a, b, c).sign() } else { 0 }

  edge_tests_are_weights(a, b, c, point)
  sign_of_product(cross(b, c, point), a.y - point.y)
  sign_of_product(cross(c, a, point), b.y - point.y)
  sign_of_product(cross(a, b, point), c.y - point.y)
  level_with_an_end(a, b, point)
  level_with_an_end(b, c, point)
  level_with_an_end(c, a, point)
}

proof fn sign_of_product(m: Int, n: Int) { claim (m * n).sign() == m.sign() * n.sign() }

// If a point is level with an end of an edge, the edge test just asks which side of that end it's
// on.
proof fn level_with_an_end(p: Point, q: Point, point: Point) {
  spec fall = (q.y - p.y).sign()
  claim if p.y == point.y { cross(p, q, point).sign() == (p.x - point.x).sign() * fall }
  claim if q.y == point.y { cross(p, q, point).sign() == (q.x - point.x).sign() * fall }
}
