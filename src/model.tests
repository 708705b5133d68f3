// Compares the program with a slow model that shares none of its code.
//
// The model has no rule for ties. It moves each sample a little to the right, and far less down,
// so that no sample is ever on an edge. That's what the top-left rule amounts to.
import random
import ./blame
import ./fault_map { State }
import ./input
import ./scenes { Precision, Scene, Shape, Spot, mesh_file, whole_pixel }
import ./sweep
import ./trial { Trial }

// A column and a row.
type Place = (Int, Int)

fn area(a: Spot, b: Spot, c: Spot) -> i128 {
  i128(a.0) * (b.1 - c.1) + i128(b.0) * (c.1 - a.1) + i128(c.0) * (a.1 - b.1)
}

fn sign(value: i128) -> Int {
  if value > 0 { 1 } else if value < 0 { -1 } else { 0 }
}

fn turn(shape: Shape) -> Int { sign(area(shape[0], shape[1], shape[2])) }

fn center(place: Place) -> Spot {
  (place.0 * whole_pixel + whole_pixel / 2, place.1 * whole_pixel + whole_pixel / 2)
}

// The side of a line that a sample is on, or else that it's moved to.
fn side(a: Spot, b: Spot, place: Place) -> Int {
  (x, y) = center(place)
  for spot in [(x, y), (x + 1, y), (x, y + 1)] {
    found = sign(area(a, b, spot))
    if found != 0 { return found }
  }

  0
}

fn contains(shape: Shape, place: Place) -> Bool {
  [a, b, c] = shape
  (side(a, b, place) + side(b, c, place) + side(c, a, place)).abs() == 3
}

// Cuts the outline into triangles, and counts those that turn back as negative.
fn is_inside(corners: [Spot], place: Place) -> Bool {
  pieces = List.filled_by(corners.size - 2, i => [corners[0], corners[i + 1], corners[i + 2]])
  pieces.sum(piece => if contains(piece, place) { turn(piece) } else { 0 }) != 0
}

fn nearest(value: Int, bits: Int) -> Int {
  step = whole_pixel >> bits
  multiples = [-1, 0, 1].map(offset => value / step + offset)
  best = multiples.min_by(n => ((n * step - value).abs(), n.abs() % 2)) else panic("not empty")
  best * step
}

fn at_precision(shape: Shape, bits: Int) -> Shape {
  corners = shape.map(corner => (nearest(corner.0, bits), nearest(corner.1, bits)))
  [corners[0], corners[1], corners[2]]
}

// In reading order.
fn visible_places(scene: Scene) -> List<Place> {
  corners = scene.corners()
  all = List.filled_by(scene.width * scene.height, i => (i % scene.width, i / scene.width))
  all.filter(place => is_inside(corners, place))
}

// What the model makes of a scene at one precision.
data Drawing {
  bits: Int,
  given: List<Shape>,
  mesh: List<Shape>,
  rows: List<List<State>>,
  cracked: List<Place>,
  doubled: List<Place>,
}

fn draw(scene: Scene, visible: [Place], bits: Int) -> Drawing {
  given = scene.mesh()
  mesh = given.map(shape => at_precision(shape, bits))
  var rows = List.filled(scene.height, List.filled(scene.width, State.hidden))
  for place in visible {
    rows[place.1][place.0] = match mesh.count(shape => contains(shape, place)) {
      0 => State.cracked
      1 => State.clean
      else => State.doubled
    }
  }

  cracked = visible.filter(((x, y)) => rows[y][x] == :cracked)
  doubled = visible.filter(((x, y)) => rows[y][x] == :doubled)
  Drawing { bits, given, mesh, rows, cracked, doubled }
}

fn Drawing.is_backward(self, shape: Shape) -> Bool {
  turn(shape) == if @given.sum(turn) >= 0 { -1 } else { 1 }
}

fn Drawing.trial(self) -> Trial {
  Trial {
    bits: @bits,
    cracked: @cracked.size,
    doubled: @doubled.size,
    flipped: @mesh.count(shape => @is_backward(shape)),
    collapsed: @mesh.count(shape => turn(shape) == 0),
  }
}

fn has_faults(counts: Trial) -> Bool { counts.cracked + counts.doubled + counts.flipped > 0 }

fn lowest_clean(trials: [Trial]) -> Int? {
  var lowest: Int? = none
  for each in trials {
    if has_faults(each) { break }
    lowest = each.bits
  }

  lowest
}

// Whether a triangle on the other side shares the edge from a to b. `third` is on this side.
fn is_shared(a: Spot, b: Spot, third: Spot, mesh: [Shape]) -> Bool {
  mesh.any(other => {
    other.has(a) and other.has(b) and other.any(far => turn([a, b, far]) == -turn([a, b, third]))
  })
}

// Whether the edge from a to b touches the square that reaches a pixel each way from a sample.
fn is_near(a: Spot, b: Spot, place: Place) -> Bool {
  (left, top) = center((place.0 - 1, place.1 - 1))
  (right, bottom) = center((place.0 + 1, place.1 + 1))
  square = [(left, top), (right, top), (right, bottom), (left, bottom)]
  square.sum(corner => turn([a, b, corner])).abs() < 4
    and min(a.0, b.0) <= right
    and left <= max(a.0, b.0)
    and min(a.1, b.1) <= bottom
    and top <= max(a.1, b.1)
}

// Adds a line about some samples, if there are any.
fn mention(edit lines: List<Text>, deed: Str, kind: Str, places: [Place]) {
  (x, y) = places.first() else return
  if places.size == 1 {
    lines.push("{deed} 1 {kind} sample, at ({x}, {y})")
  } else {
    lines.push("{deed} {places.size} {kind} samples, the first at ({x}, {y})")
  }
}

// What the report should say of triangle n.
fn Drawing.deeds(self, n: Int) -> List<Text> {
  shape = @mesh[n]
  var lines = List<Text>()
  if @is_backward(shape) { lines.push("is flipped") }
  mention(edit lines, "covers", "doubled", @doubled.filter(place => contains(shape, place)))
  if turn(shape) == 0 {
    lost = @cracked.filter(place => contains(@given[n], place))
    mention(edit lines, "collapses and leaves", "cracked", lost)
    return lines
  }

  for i in 0..3 {
    (a, b, third) = (shape[i], shape[(i + 1) % 3], shape[(i + 2) % 3])
    if is_shared(a, b, third, @mesh) { continue }
    beside = @cracked.filter(place => side(a, b, place) == -turn(shape) and is_near(a, b, place))
    edge = "{3 * n + i}-{3 * n + (i + 1) % 3}"
    mention(edit lines, "has an open edge {edge} beside", "cracked", beside)
  }

  lines
}

fn counted(count: Int, noun: Str) -> Text {
  if count == 1 { "1 {noun}" } else { "{count} {noun}s" }
}

table letter(state: State) -> Str {
  :hidden  => " "
  :clean   => "."
  :cracked => "C"
  :doubled => "D"
}

// The middle of the report: the map, and the triangles responsible.
fn Drawing.explanation(self) -> Text {
  bits = counted(@bits, "bit")
  visible = @rows.join([]).count(state => state != :hidden)
  border = "+{"-".repeat(@rows[0].size)}+\n"
  var text = "Fault map at {bits} ({counted(visible, "visible sample")})\n{border}"
  for row in @rows { text.add("|{row.map(letter).join("")}|\n") }
  text.add("{border}One character for each pixel: . clean, C cracked, D doubled\n\n")

  var culprits = ""
  for n in 0..@mesh.size {
    for deed in @deeds(n) {
      culprits.add("  triangle {n} ({3 * n} {3 * n + 1} {3 * n + 2}) {deed}\n")
    }
  }

  if culprits.is_empty() { culprits = "  none\n" }
  "{text}Triangles responsible at {bits}\n{culprits}"
}

// The exit code and all that's printed, for main.tests.
pub fn expected_run(scene: Scene, down_to: Int, explain: Int?) -> (u8, Text) {
  visible = visible_places(scene)
  if visible.is_empty() { return (2, "") }

  trials =
    List.filled_by(scene.bits - down_to + 1, i => draw(scene, visible, scene.bits - i).trial())
  var text = "bits      cracked      doubled      flipped    collapsed  result\n"
  for each in trials {
    text.add("{each.bits}".pad_start(4))
    for count in [each.cracked, each.doubled, each.flipped, each.collapsed] {
      text.add("{count}".pad_start(13))
    }

    text.add(if has_faults(each) { "  FAIL\n" } else { "  pass\n" })
  }

  explained = explain else trials.first_where(has_faults)?.bits else down_to
  text.add("\n{draw(scene, visible, explained).explanation()}\n")
  verdict = lowest_clean(trials).map(bits => counted(bits, "bit"))
    else "none, since the mesh fails as given"
  text.add("Lowest tested precision that stays clean: {verdict}\n")
  (if trials.any(has_faults) { 1 } else { 0 }, text)
}

test "every count and the verdict match the model, in any order" (scene: Scene, seed: u8) {
  visible = visible_places(scene)
  if visible.is_empty() {
    expect input.parse_outline(scene.outline_file()) fails input.Mistake { line: none, .. }
    return
  }

  trials = List.filled_by(scene.bits + 1, i => draw(scene, visible, scene.bits - i).trial())
  var shuffled = scene.mesh(), rng = random.new(seed)
  rng.shuffle(edit shuffled)
  outline = input.parse_outline(scene.outline_file())
  for mesh in [scene.mesh(), shuffled] {
    triangles = input.parse_mesh(mesh_file(mesh, scene.bits)).triangles
    found = sweep.run(outline, triangles, scene.bits, 0)
    expect found.trials == trials
    expect found.lowest_clean == lowest_clean(trials)
  }
}

test "the map and the triangles that are named match the model" (scene: Scene, pick: Precision) {
  // The test above expects such an outline to be refused.
  visible = visible_places(scene)
  if visible.is_empty() { return }

  drawing = draw(scene, visible, pick % (scene.bits + 1))
  Drawing { bits, given, mesh, .. } = drawing
  triangles = input.parse_mesh(mesh_file(given, scene.bits)).triangles
  rendering = trial.render(input.parse_outline(scene.outline_file()), triangles, bits)
  expect rendering.map.rows == drawing.rows

  findings = blame.find(triangles, rendering)
  for number, shape in mesh {
    offenses = findings.filter(each => each.triangle == number).map(each => each.offense)
    expect offenses.has(:flips) == drawing.is_backward(shape)

    doubled = drawing.doubled.filter(place => contains(shape, place))
    expect offenses.first_where(offense => offense is :overlaps(_))
      == doubled.first().map(((column, row)) => {
        blame.Offense.overlaps(blame.Samples { count: doubled.size, column, row })
      })
  }

  // Someone is blamed for a crack that's next to a covered sample, or that rounding opened.
  // A map with no other crack shows that it's for this one.
  for (x, y) in drawing.cracked {
    neighbors = List.filled_by(9, i => (x + i % 3 - 1, y + i / 3 - 1))
    has_culprit = given.any(shape => contains(shape, (x, y)))
      or neighbors.any(other => mesh.any(shape => contains(shape, other)))
    var alone = copy rendering
    alone.map.rows = List.filled(scene.height, List.filled(scene.width, State.clean))
    alone.map.rows[y][x] = :cracked
    if has_culprit {
      expect blame.find(triangles, alone).any(each => each.offense != :flips)
    }
  }
}
