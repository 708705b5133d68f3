// Compares the program with a slow model that shares none of its code.
//
// The model has no rule for ties. It moves each sample a little to the right, and far less down,
// so that no sample is ever on an edge. That's what the top-left rule amounts to.
import random
import ./blame
import ./fault_map { State }
import ./input
import ./scenes { Precision, Scene, Shape, Spot, mesh_file, whole_pixel }
import ./sweep
import ./trial { Trial }

// A column and a row.
type Place = (Int, Int)

fn area(a: Spot, b: Spot, c: Spot) -> i128 {
  i128(a.0) * (b.1 - c.1) + i128(b.0) * (c.1 - a.1) + i128(c.0) * (a.1 - b.1)
}

fn sign(value: i128) -> Int {
  if value > 0 { 1 } else if value < 0 { -1 } else { 0 }
}

fn turn(shape: Shape) -> Int { sign(area(shape[0], shape[1], shape[2])) }

fn center(place: Place) -> Spot {
  (place.0 * whole_pixel + whole_pixel / 2, place.1 * whole_pixel + whole_pixel / 2)
}

// The side of a line that a sample is on, or else that it's moved to.
fn side(a: Spot, b: Spot, place: Place) -> Int {
  (x, y) = center(place)
  for spot in [(x, y), (x + 1, y), (x, y + 1)] {
    found = sign(area(a, b, spot))
    if found != 0 { return found }
  }

  0
}

fn contains(shape: Shape, place: Place) -> Bool {
  [a, b, c] = shape
  (side(a, b, place) + side(b, c, place) + side(c, a, place)).abs() == 3
}

// Cuts the outline into triangles, and counts those that turn back as negative.
fn is_inside(corners: [Spot], place: Place) -> Bool {
  pieces = List.filled_by(corners.size - 2, i => [corners[0], corners[i + 1], corners[i + 2]])
  pieces.sum(piece => if contains(piece, place) { turn(piece) } else { 0 }) != 0
}

fn nearest(value: Int, bits: Int) -> Int {
  step = whole_pixel >> bits
  multiples = [-1, 0, 1].map(offset => value / step + offset)
  best = multiples.min_by(n => ((n * step - value).abs(), n.abs() % 2)) else panic("not empty")
  best * step
}

fn at_precision(shape: Shape, bits: Int) -> Shape {
  corners = shape.map(corner => (nearest(corner.0, bits), nearest(corner.1, bits)))
  [corners[0], corners[1], corners[2]]
}

// In reading order.
fn visible_places(scene: Scene) -> List<Place> {
  corners = scene.corners()
  all = List.filled_by(scene.width * scene.height, i => (i % scene.width, i / scene.width))
  all.filter(place => is_inside(corners, place))
}

// What the model makes of a scene at one precision.
data Drawing {
  bits: Int,
  given: List<Shape>,
  mesh: List<Shape>,
  rows: List<List<State>>,
  cracked: List<Place>,
  doubled: List<Place>,
}

fn draw(scene: Scene, visible: [Place], bits: Int) -> Drawing {
  given = scene.mesh()
  mesh = given.map(shape => at_precision(shape, bits))
  var rows = List.filled(scene.height, List.filled(scene.width, State.hidden))
  for place in visible {
    rows[place.1][place.0] = match mesh.count(shape => contains(shape, place)) {
      0 => State.cracked
      1 => State.clean
      else => State.doubled
    }
  }

  cracked = visible.filter(((x, y)) => rows[y][x] == :cracked)
  doubled = visible.filter(((x, y)) => rows[y][x] == :doubled)
  Drawing { bits, given, mesh, rows, cracked, doubled }
}

fn Drawing.is_backward(self, shape: Shape) -> Bool {
  turn(shape) == if @given.sum(turn) >= 0 { -1 } else { 1 }
}

fn Drawing.trial(self) -> Trial {
  Trial {
    bits: @bits,
    cracked: @cracked.size,
    doubled: @doubled.size,
    flipped: @mesh.count(shape => @is_backward(shape)),
    collapsed: @mesh.count(shape => turn(shape) == 0),
  }
}

fn has_faults(counts: Trial) -> Bool { counts.cracked + counts.doubled + counts.flipped > 0 }

fn lowest_clean(trials: [Trial]) -> Int? {
  var lowest: Int? = none
  for each in trials {
    if has_faults(each) { break }
    lowest = each.bits
  }

  lowest
}

test "every count and the verdict match the model, in any order" (scene: Scene, seed: u8) {
  visible = visible_places(scene)
  if visible.is_empty() {
    expect input.parse_outline(scene.outline_file()) fails input.Mistake { line: none, .. }
    return
  }

  trials = List.filled_by(scene.bits + 1, i => draw(scene, visible, scene.bits - i).trial())
  var shuffled = scene.mesh(), rng = random.new(seed)
  rng.shuffle(edit shuffled)
  outline = input.parse_outline(scene.outline_file())
  for mesh in [scene.mesh(), shuffled] {
    triangles = input.parse_mesh(mesh_file(mesh, scene.bits)).triangles
    found = sweep.run(outline, triangles, scene.bits, 0)
    expect found.trials == trials
    expect found.lowest_clean == lowest_clean(trials)
  }
}

test "the map and the triangles that are named match the model" (scene: Scene, pick: Precision) {
  // The test above expects such an outline to be refused.
  visible = visible_places(scene)
  if visible.is_empty() { return }

  drawing = draw(scene, visible, pick % (scene.bits + 1))
  Drawing { bits, given, mesh, .. } = drawing
  triangles = input.parse_mesh(mesh_file(given, scene.bits)).triangles
  rendering = trial.render(input.parse_outline(scene.outline_file()), triangles, bits)
  expect rendering.map.rows == drawing.rows

  findings = blame.find(triangles, rendering)
  for number, shape in mesh {
    offenses = findings.filter(each => each.triangle == number).map(each => each.offense)
    expect offenses.has(:flips) == drawing.is_backward(shape)

    doubled = drawing.doubled.filter(place => contains(shape, place))
    expect offenses.first_where(offense => offense is :overlaps(_))
      == doubled.first().map(((column, row)) => {
        blame.Offense.overlaps(blame.Samples { count: doubled.size, column, row })
      })
  }

  // Someone is blamed for a crack that's next to a covered sample, or that rounding opened.
  // A map with no other crack shows that it's for this one.
  for (x, y) in drawing.cracked {
    neighbors = List.filled_by(9, i => (x + i % 3 - 1, y + i / 3 - 1))
    has_culprit = given.any(shape => contains(shape, (x, y)))
      or neighbors.any(other => mesh.any(shape => contains(shape, other)))
    var alone = copy rendering
    alone.map.rows = List.filled(scene.height, List.filled(scene.width, State.clean))
    alone.map.rows[y][x] = :cracked
    if has_culprit {
      expect blame.find(triangles, alone).any(each => each.offense != :flips)
    }
  }
}
