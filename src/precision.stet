// Fixed-point precisions, and rounding to them.
import ./geometry { Coordinate, Point, Triangle, max_bits, max_reach, pixel }

// A precision: the number of bits after the binary point. With 4, a step is 1/16 of a pixel.
pub type Bits = Int where 0 <= it <= max_bits

// The distance between neighboring coordinates at a precision.
pub fn step(bits: Bits) -> Int {
  claim result * (1 << bits) == pixel

  1 << (max_bits - bits)
}

// Converts a number of steps, as a file gives it. Returns none if that's too far from the origin.
pub fn coordinate(steps: Int, bits: Bits) -> Coordinate? {
  Coordinate.of(try steps.checked_mul(step(bits)))
}

// Rounds to the nearest step, and a tie to the even one.
pub fn snap(value: Coordinate, bits: Bits) -> Coordinate {
  claim result % step(bits) == 0
  claim -step(bits) <= 2 * (result - value) <= step(bits)
  claim if 2 * (result - value).abs() == step(bits) { (result / step(bits)) % 2 == 0 }

  size = step(bits)
  below = value.floor_div(size)
  twice_the_rest = 2 * (value - below * size)
  rounds_up = twice_the_rest > size or (twice_the_rest == size and below % 2 != 0)
  if rounds_up { (below + 1) * size } else { below * size }
}

fn snap_point(point: Point, bits: Bits) -> Point {
  Point { x: snap(point.x, bits), y: snap(point.y, bits) }
}

pub fn snap_triangle(triangle: Triangle, bits: Bits) -> Triangle {
  Triangle {
    a: snap_point(triangle.a, bits),
    b: snap_point(triangle.b, bits),
    c: snap_point(triangle.c, bits),
  }
}
