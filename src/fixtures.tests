// Shapes for the tests, given in quarters of a pixel.
import ./geometry { Point, Triangle, pixel }
import ./outline { Outline }
import ./raster { Display }

pub type Corner = (Int, Int)

pub fn at(corner: Corner) -> Point { Point { x: corner.0 * pixel / 4, y: corner.1 * pixel / 4 } }

pub fn triangle(a: Corner, b: Corner, c: Corner) -> Triangle {
  Triangle { a: at(a), b: at(b), c: at(c) }
}

// Two clockwise triangles.
pub fn rectangle(left: Int, top: Int, right: Int, bottom: Int) -> List<Triangle> {
  [
    triangle((left, top), (right, top), (right, bottom)),
    triangle((left, top), (right, bottom), (left, bottom)),
  ]
}

// A display, in pixels, all of which is visible.
pub fn all_visible(width: Int, height: Int) -> Outline {
  corners = [(0, 0), (4 * width, 0), (4 * width, 4 * height), (0, 4 * height)]
  Outline(Display { width, height }, corners.map(at))
}
