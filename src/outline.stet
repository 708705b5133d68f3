// The visible area: the samples of a display that a polygon winds around.
import ./geometry { Edge, Point, cross }
import ./raster { Display, Position, Span, sample }

pub type Outline { pub readonly display: Display, pub readonly edges: List<Edge> }
  // The edges make one closed loop.
  claim every at in 1..@edges.size { @edges[at - 1].to == @edges[at].from }
  claim @edges.is_empty() or @edges[@edges.size - 1].to == @edges[0].from

// Joins each corner to the next, and the last to the first.
pub fn Outline.new(display: Display, corners: [Point]) -> Outline {
  claim result.display == display
  claim result.edges.size == corners.size
  claim every at, edge in result.edges { edge.from == corners[at] }

  edges = List.filled_by(corners.size, i => {
    Edge { from: corners[i], to: corners[(i + 1) % corners.size] }
  })

  Outline { display, edges }
}

// An edge counts if it passes through a point or to its left: 1 going up, and -1 going down.
// It includes its upper end and not its lower one. That breaks ties just as triangles do, so a mesh
// whose border is the outline covers exactly the visible samples.
pub spec fn crossing(edge: Edge, point: Point) -> Int {
  Edge { from, to } = edge
  if to.y <= point.y < from.y and cross(from, to, point) >= 0 { return 1 }
  if from.y <= point.y < to.y and cross(to, from, point) >= 0 { return -1 }
  0
}

pub spec fn is_visible(outline: Outline, column: Position, row: Position) -> Bool {
  outline.edges.sum(edge => crossing(edge, sample(column, row))) != 0
}

// The columns of a row for which an edge counts, and what it counts for.
data Crossing { columns: Span, direction: Int } where -1 <= direction <= 1

fn cross_row(edge: Edge, row: Position, width: raster.Side) -> Crossing {
  claim result.columns.from <= result.columns.to <= width
  claim every column in 0..width {
    crossing(edge, sample(column, row))
      == if result.columns.has(column) { result.direction } else { 0 }
  }

  (rising, direction) = if edge.to.y < edge.from.y { (edge, 1) } else { (edge.reversed(), -1) }
  if rising.to.y <= raster.center(row) < rising.from.y {
    columns = Span { from: 0, to: width }.clip(rising, row, 0)
    if columns.from < columns.to { return Crossing { columns, direction } }
  }

  Crossing { columns: Span { from: 0, to: 0 }, direction: 0 }
}

// Says for each column of a row whether its sample is visible.
pub fn Outline.visible_in(self, row: Position) -> List<Bool> {
  claim result.size == @display.width
  claim every column in 0..@display.width { result[column] == is_visible(self, column, row) }

  // How much the winding number changes at each column.
  width = @display.width
  var changes = List.filled(width + 1, 0)
  for at, edge in @edges {
    invariant every column in 0..width {
      changes[..column + 1].sum() == @edges[..at].sum(done => crossing(done, sample(column, row)))
    }

    Crossing { columns, direction } = cross_row(edge, row, width)
    changes[columns.from] += direction
    changes[columns.to] -= direction
  }

  var visible = List<Bool>(), winding = 0
  for column in 0..width {
    invariant visible.size == column and winding == changes[..column].sum()

    winding += changes[column]
    visible.push(winding != 0)
  }

  visible
}

pub fn Outline.shows_anything(self) -> Bool {
  claim result == any row in 0..@display.height {
    any column in 0..@display.width { is_visible(self, column, row) }
  }

  @display.height.any_below(row => @visible_in(row).has(true))
}
