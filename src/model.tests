// Compares the program with a slow model that shares none of its code.
//
// The model has no rule for ties. It moves each sample a little to the right, and far less down,
// so that no sample is ever on an edge. That's what the top-left rule amounts to.
import random
import ./blame
import ./fault_map { State }
import ./input
import ./sweep
import ./trial { Trial }

// The model counts in eighths of a pixel.
type Spot = (Int, Int)
type Shape = [Spot; 3]

const side = 6
const zoom = 1 << 20

fn area(a: Spot, b: Spot, c: Spot) -> Int {
  a.0 * (b.1 - c.1) + b.0 * (c.1 - a.1) + c.0 * (a.1 - b.1)
}

fn turn(shape: Shape) -> Int { area(shape[0], shape[1], shape[2]).sign() }

fn contains(shape: Shape, column: Int, row: Int) -> Bool {
  spot = ((8 * column + 4) * zoom + 1024, (8 * row + 4) * zoom + 1)
  corners = shape.map(corner => (corner.0 * zoom, corner.1 * zoom))
  signs = [0, 1, 2].sum(i => area(corners[i], corners[(i + 1) % 3], spot).sign())
  signs.abs() == 3
}

fn nearest(value: Int, bits: Int) -> Int {
  step = 8 >> bits
  multiples = List.filled_by(200, i => i - 100)
  best = multiples.min_by(n => ((n * step - value).abs(), n.abs() % 2)) else panic("not empty")
  best * step
}

fn at_precision(shape: Shape, bits: Int) -> Shape {
  corners = shape.map(corner => (nearest(corner.0, bits), nearest(corner.1, bits)))
  [corners[0], corners[1], corners[2]]
}

// A grid of 3 by 3 bent cells, with a few defects, behind a triangular window.
type Nudge = Int where -7 <= it <= 7
type Number = Int where 0 <= it < 18

type Defect =
  | drop(Number)
  | repeat(Number)
  | turn_over(Number)
  | detach(Number, Nudge, Nudge)  // moves one corner away from the neighbors'
  | split(Number)                 // makes a T-junction

data Scene { nudges: [(Nudge, Nudge); 16], defects: [Defect?; 2], window: [(Nudge, Nudge); 3] }

fn Scene.mesh(self) -> List<Shape> {
  spots = List.filled_by(16, i => (i % 4 * 20 - 6 + @nudges[i].0, i / 4 * 20 - 6 + @nudges[i].1))
  var mesh = List<Shape>()
  for i in [0, 1, 2, 4, 5, 6, 8, 9, 10] {
    mesh.push([spots[i], spots[i + 1], spots[i + 5]])
    mesh.push([spots[i], spots[i + 5], spots[i + 4]])
  }

  for defect in @defects {
    match defect {
      none => {}
      some(:drop(n)) => _ = mesh.remove(n % mesh.size)
      some(:repeat(n)) => mesh.push(mesh[n % mesh.size])
      some(:turn_over(n)) => mesh[n % mesh.size].swap(0, 1)
      some(:detach(n, dx, dy)) => {
        edit corner = mesh[n % mesh.size][0]
        corner = (corner.0 + dx, corner.1 + dy)
      }
      some(:split(n)) => {
        [a, b, c] = mesh.remove(n % mesh.size)
        middle = ((a.0 + b.0) / 2, (a.1 + b.1) / 2)
        mesh.extend([[a, middle, c], [middle, b, c]])
      }
    }
  }

  mesh
}

fn Scene.visible_area(self) -> Shape {
  [a, b, c] = @window
  [a, (70 + b.0, b.1), (c.0, 70 + c.1)]
}

fn read_mesh(shapes: [Shape]) -> input.Mesh {
  var text = "bits 3\n"
  for i, shape in shapes {
    for (x, y) in shape { text.add("vertex {x} {y}\n") }
    text.add("triangle {3 * i} {3 * i + 1} {3 * i + 2}\n")
  }

  input.parse_mesh(text)
}

fn outline_text(window: Shape) -> Text {
  "display {side} {side}\nbits 3\n" + window.map(((x, y)) => "corner {x} {y}\n").join("")
}

fn states(mesh: [Shape], window: Shape) -> List<List<State>> {
  List.filled_by(side, row => List.filled_by(side, column => {
    if not contains(window, column, row) { return State.hidden }
    match mesh.count(shape => contains(shape, column, row)) {
      0 => State.cracked
      1 => State.clean
      else => State.doubled
    }
  }))
}

fn backward(mesh: [Shape]) -> Int {
  if mesh.sum(turn) >= 0 { -1 } else { 1 }
}

fn expected_trial(given: [Shape], window: Shape, bits: Int) -> Trial {
  mesh = given.map(shape => at_precision(shape, bits))
  all = states(mesh, window).join([])
  Trial {
    bits,
    cracked: all.count(state => state == :cracked),
    doubled: all.count(state => state == :doubled),
    flipped: mesh.count(shape => turn(shape) == backward(given)),
    collapsed: mesh.count(shape => turn(shape) == 0),
  }
}

test "every count and the verdict match the model, in any order" (scene: Scene, seed: u8) {
  given = scene.mesh()
  trials = [3, 2, 1, 0].map(bits => expected_trial(given, scene.visible_area(), bits))
  var lowest: Int? = none
  for each in trials {
    if each.cracked + each.doubled + each.flipped > 0 { break }
    lowest = each.bits
  }

  var shuffled = copy given, rng = random.new(seed)
  rng.shuffle(edit shuffled)
  outline = input.parse_outline(outline_text(scene.visible_area()))
  for mesh in [given, shuffled] {
    found = sweep.run(outline, read_mesh(mesh).triangles, 3, 0)
    expect found.trials == trials
    expect found.lowest_clean == lowest
  }
}

type Coarse = Int where 0 <= it <= 3

test "the map and the triangles that are named match the model" (scene: Scene, bits: Coarse) {
  given = scene.mesh()
  mesh = given.map(shape => at_precision(shape, bits))
  map = states(mesh, scene.visible_area())

  triangles = read_mesh(given).triangles
  rendering = trial.render(input.parse_outline(outline_text(scene.visible_area())), triangles, bits)
  expect rendering.map.rows == map

  findings = blame.find(triangles, rendering)
  places = List.filled_by(side * side, i => (i % side, i / side))
  for number, shape in mesh {
    offenses = findings.filter(each => each.triangle == number).map(each => each.offense)
    expect offenses.has(:flips) == (turn(shape) == backward(given))

    doubled = places.filter(((x, y)) => map[y][x] == :doubled and contains(shape, x, y))
    expect offenses.first_where(offense => offense is :overlaps(_))
      == doubled.first().map(((column, row)) => {
        blame.Offense.overlaps(blame.Samples { count: doubled.size, column, row })
      })
  }

  // Someone is blamed for a crack that's next to a covered sample, or that rounding opened.
  // A map with no other crack shows that it's for this one.
  for (x, y) in places.filter(((x, y)) => map[y][x] == :cracked) {
    neighbors = places.filter(other => (other.0 - x).abs() <= 1 and (other.1 - y).abs() <= 1)
    has_culprit = given.any(shape => contains(shape, x, y))
      or neighbors.any(other => mesh.any(shape => contains(shape, other.0, other.1)))
    var alone = copy rendering
    alone.map.rows = List.filled(side, List.filled(side, State.clean))
    alone.map.rows[y][x] = :cracked
    if has_culprit {
      expect blame.find(triangles, alone).any(each => each.offense != :flips)
    }
  }
}
