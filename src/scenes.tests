// Generated meshes and outlines, for comparing the program with the model in model.tests.
import random

// A point, in units of 2^-32 of a pixel.
pub type Spot = (Int, Int)
pub type Shape = [Spot; 3]

pub const whole_pixel = 1 << 32
const eighth = whole_pixel / 8

pub type Precision = Int where 0 <= it <= 32
pub type Pixels = Int where 1 <= it <= 12

// In eighths of a pixel, so that edges and vertices often fall on samples.
pub type Nudge = Int where -7 <= it <= 7
pub type Number = Int where 0 <= it < 18

pub type Defect =
  | drop(Number)
  | repeat(Number)
  | turn_over(Number)
  | detach(Number, Nudge, Nudge)  // moves one corner away from the neighbors'
  | split(Number)                 // makes a T-junction
  | flatten(Number)               // leaves it flat, along one of its edges

pub type Window =
  | wedge([(Nudge, Nudge); 3])
  | lens([(Nudge, Nudge); 13])  // On a small display, its sides may cross.

// A lens with a notch for the nose, in sixteenths of the display's width and height.
const lens_corners: [(Int, Int); 13] = [
  (4, 0),
  (12, 0),
  (15, 3),
  (16, 8),
  (15, 13),
  (12, 16),
  (10, 15),
  (8, 8),
  (6, 15),
  (4, 16),
  (1, 13),
  (0, 8),
  (1, 3),
]

// Moves each point by up to an eighth of a pixel, halved `depth` times. Points that only just miss
// a tie are what tell one fine precision from the next.
pub data Noise { seed: u8, depth: Depth }
pub type Depth = Int where 0 <= it <= 29

// A grid of 3 by 3 bent cells, with a few defects, behind a window.
pub data Scene {
  width: Pixels,
  height: Pixels,
  bits: Precision,
  nudges: [(Nudge, Nudge); 16],
  defects: [Defect?; 2],
  is_mesh_backward: Bool,
  window: Window,
  window_bits: Precision,
  is_window_backward: Bool,
  noise: Noise?,
}

// Takes points that are given in eighths of a pixel.
fn Scene.place(self, points: [(Int, Int)]) -> List<Spot> {
  spots = points.map(((x, y)) => (x * eighth, y * eighth))
  noise = @noise else return spots
  reach = eighth >> noise.depth
  var rng = random.new(noise.seed)
  spots.map(((x, y)) => (x + rng.between(-reach, reach), y + rng.between(-reach, reach)))
}

// Drops the bits that a file of some precision can't hold.
fn truncated(spot: Spot, bits: Int) -> Spot {
  step = whole_pixel >> bits
  (spot.0 / step * step, spot.1 / step * step)
}

pub fn Scene.mesh(self) -> List<Shape> {
  (across, down) = ((8 * @width + 12) / 3, (8 * @height + 12) / 3)
  spots = @place(List.filled_by(16, i => {
    (i % 4 * across - 6 + @nudges[i].0, i / 4 * down - 6 + @nudges[i].1)
  }))

  var mesh = List<Shape>()
  for i in [0, 1, 2, 4, 5, 6, 8, 9, 10] {
    mesh.push([spots[i], spots[i + 1], spots[i + 5]])
    mesh.push([spots[i], spots[i + 5], spots[i + 4]])
  }

  for defect in @defects {
    if defect is some(each) { spoil(edit mesh, each) }
  }

  for edit shape in mesh {
    for edit corner in shape { corner = truncated(corner, @bits) }
    if @is_mesh_backward { shape.reverse() }
  }

  mesh
}

fn spoil(edit mesh: List<Shape>, defect: Defect) {
  match defect {
    :drop(n) => _ = mesh.remove(n % mesh.size)
    :repeat(n) => mesh.push(mesh[n % mesh.size])
    :turn_over(n) => mesh[n % mesh.size].swap(0, 1)
    :detach(n, dx, dy) => {
      edit corner = mesh[n % mesh.size][0]
      corner = (corner.0 + dx * eighth, corner.1 + dy * eighth)
    }
    :split(n) => {
      [a, b, c] = mesh.remove(n % mesh.size)
      middle = ((a.0 + b.0) / 2, (a.1 + b.1) / 2)
      mesh.extend([[a, middle, c], [middle, b, c]])
    }
    :flatten(n) => {
      edit shape = mesh[n % mesh.size]
      shape[2] = shape[0]
    }
  }
}

pub fn Scene.corners(self) -> List<Spot> {
  points: List<(Int, Int)> = match @window {
    :wedge([a, b, c]) => [a, (8 * @width + 22 + b.0, b.1), (c.0, 8 * @height + 22 + c.1)]
    :lens(nudges) => List.filled_by(13, i => {
      (lens_corners[i].0 * @width / 2 + nudges[i].0, lens_corners[i].1 * @height / 2 + nudges[i].1)
    })
  }

  corners = @place(points).map(corner => truncated(corner, @window_bits))
  if @is_window_backward { corners.reversed() } else { corners }
}

fn point_lines(keyword: Str, spots: [Spot], bits: Int) -> Text {
  step = whole_pixel >> bits
  spots.map(((x, y)) => "{keyword} {x / step} {y / step}\n").join("")
}

// Triangle n has the vertices 3n, 3n + 1 and 3n + 2.
pub fn mesh_file(mesh: [Shape], bits: Int) -> Text {
  var text = "bits {bits}\n"
  for n, shape in mesh {
    text.add(point_lines("vertex", shape, bits))
    text.add("triangle {3 * n} {3 * n + 1} {3 * n + 2}\n")
  }

  text
}

pub fn Scene.outline_file(self) -> Text {
  "display {@width} {@height}\nbits {@window_bits}\n"
    + point_lines("corner", @corners(), @window_bits)
}
