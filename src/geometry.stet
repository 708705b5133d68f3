// Points, edge tests and the rule for ties. Everything here is exact.
//
// x grows to the right and y grows downward. Every coordinate is held in units of 2^-32 of a pixel,
// whatever precision it came from, so that a mesh, an outline and the samples share one grid.

pub const max_bits = 32
pub const pixel = 1 << max_bits

// How far a point may be from the origin, in pixels. This keeps an edge test inside an i128.
pub const max_reach = 1 << 20

pub type Coordinate = Int where -max_reach * pixel <= it <= max_reach * pixel
pub data Point { x: Coordinate, y: Coordinate }
pub data Edge { from: Point, to: Point }
pub data Triangle { a: Point, b: Point, c: Point }

// Which way a triangle's corners turn, as seen on the display. A flat one has no area.
pub type Turn = clockwise | counterclockwise | flat

// Twice the signed area of the triangle a, b, c. It's positive if they turn clockwise.
pub spec fn cross(a: Point, b: Point, c: Point) -> Int {
  (b.x - a.x) * (c.y - a.y) - (b.y - a.y) * (c.x - a.x)
}

// The edge test: positive on the right hand of someone who walks the edge, and zero on its line.
pub fn Edge.side(self, point: Point) -> i128 {
  claim result == cross(@from, @to, point)

  i128(@to.x - @from.x) * (point.y - @from.y) - i128(@to.y - @from.y) * (point.x - @from.x)
}

// The rule for ties. In a clockwise triangle, a left edge runs up and a top edge runs right.
pub fn Edge.is_top_or_left(self) -> Bool {
  @to.y < @from.y or (@to.y == @from.y and @to.x > @from.x)
}

// The lowest result of the edge test with which a point is still inside.
pub fn Edge.threshold(self) -> Int {
  if @is_top_or_left() { 0 } else { 1 }
}

// Whether a point is on the inner side of this edge of a clockwise triangle.
pub fn Edge.admits(self, point: Point) -> Bool { @side(point) >= @threshold() }

pub fn Edge.reversed(self) -> Edge { Edge { from: @to, to: @from } }

pub fn Triangle.turn(self) -> Turn {
  claim (result == :clockwise) == (cross(@a, @b, @c) > 0)
  claim (result == :counterclockwise) == (cross(@a, @b, @c) < 0)

  area = Edge { from: @a, to: @b }.side(@c)
  if area > 0 { :clockwise } else if area < 0 { :counterclockwise } else { :flat }
}

// The edges from a to b, from b to c and from c to a. Each is reversed if the triangle turns
// counterclockwise, so the inside is always on the right hand.
pub fn Triangle.edges(self) -> [Edge; 3] {
  // The report names an edge by its place here.
  spec corners = [@a, @b, @c, @a]
  claim every at, edge in result {
    forward = Edge { from: corners[at], to: corners[at + 1] }
    backward = Edge { from: corners[at + 1], to: corners[at] }
    edge == if cross(@a, @b, @c) < 0 { backward } else { forward }
  }

  ab = Edge { from: @a, to: @b }
  bc = Edge { from: @b, to: @c }
  ca = Edge { from: @c, to: @a }
  if @turn() == :counterclockwise {
    [ab.reversed(), bc.reversed(), ca.reversed()]
  } else {
    [ab, bc, ca]
  }
}

// The definition of coverage. Nothing is culled, so a flipped triangle still covers its samples.
pub fn Triangle.covers(self, point: Point) -> Bool {
  // Ties aside, a triangle covers what's inside it and nothing else.
  claim if is_inside(self, point, margin: 1) { result }
  claim if result { is_inside(self, point, margin: 0) }

  // A tie goes to the triangle that the point would be in, if it moved a little to the right and
  // far less down. That's the top-left rule.
  claim result
    == (nudged_side(@a, @b, point) != 0
      and nudged_side(@a, @b, point) == nudged_side(@b, @c, point)
      and nudged_side(@b, @c, point) == nudged_side(@c, @a, point))

  edges = @edges()
  @turn() != :flat and edges[0].admits(point) and edges[1].admits(point) and edges[2].admits(point)
}

// Which side of the line from p to q a point is on, after that move: 1 for the right hand, and -1
// for the left. It's 0 only if p and q are the same.
pub spec fn nudged_side(p: Point, q: Point, point: Point) -> Int {
  if cross(p, q, point) != 0 { return cross(p, q, point).sign() }
  if p.y != q.y { (p.y - q.y).sign() } else { (q.x - p.x).sign() }
}

// A margin of 0 includes the triangle's border, and a margin of 1 leaves it out.
pub spec fn is_inside(triangle: Triangle, point: Point, margin: Int) -> Bool {
  Triangle { a, b, c } = triangle
  ab = cross(a, b, point)
  bc = cross(b, c, point)
  ca = cross(c, a, point)
  (ab >= margin and bc >= margin and ca >= margin)
    or (ab <= -margin and bc <= -margin and ca <= -margin)
}

// Whether a point is on the edge from p to q, and isn't one of its ends.
pub spec fn is_on_edge(p: Point, q: Point, point: Point) -> Bool {
  cross(p, q, point) == 0
    and (p.x < point.x < q.x or q.x < point.x < p.x or p.y < point.y < q.y or q.y < point.y < p.y)
}

// Two triangles adjoin properly when they share the edge from p to q, and lie on opposite sides.
pub proof fn a_shared_edge_has_one_owner(
  p: Point,
  q: Point,
  right: Point,
  left: Point,
  point: Point,
) {
  require cross(p, q, right) > 0, cross(p, q, left) < 0

  spec first = Triangle { a: p, b: q, c: right }
  spec second = Triangle { a: q, b: p, c: left }
  claim not (first.covers(point) and second.covers(point))
  claim if is_on_edge(p, q, point) { first.covers(point) or second.covers(point) }

  inside_the_other_edges(p, q, right, point)
  inside_the_other_edges(q, p, left, point)
}

proof fn inside_the_other_edges(p: Point, q: Point, corner: Point, point: Point) {
  require cross(p, q, corner) > 0

  claim if is_on_edge(p, q, point) { cross(q, corner, point) > 0 and cross(corner, p, point) > 0 }

  edge_tests_are_weights(p, q, corner, point)
}

// A point's three edge tests are its barycentric coordinates, scaled by the triangle's area.
pub proof fn edge_tests_are_weights(a: Point, b: Point, c: Point, point: Point) {
  spec for_a = cross(b, c, point)
  spec for_b = cross(c, a, point)
  spec for_c = cross(a, b, point)
  claim for_a + for_b + for_c == cross(a, b, c)
  claim for_a * (a.x - point.x) + for_b * (b.x - point.x) + for_c * (c.x - point.x) == 0
  claim for_a * (a.y - point.y) + for_b * (b.y - point.y) + for_c * (c.y - point.y) == 0
}

// So the rule above holds however the two triangles list their corners.
pub proof fn corner_order_is_ignored(a: Point, b: Point, c: Point, point: Point) {
  claim Triangle { a, b, c }.covers(point) == Triangle { a: b, b: c, c: a }.covers(point)
  claim Triangle { a, b, c }.covers(point) == Triangle { a: b, b: a, c }.covers(point)
}
