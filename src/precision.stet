// Fixed-point precisions, and rounding to them.
import ./geometry { Coordinate, Point, Triangle, max_bits, max_reach, pixel }

// A precision: the number of bits after the binary point. With 4, a step is 1/16 of a pixel.
pub type Bits = Int where 0 <= it <= max_bits

// The distance between neighboring coordinates at a precision.
pub fn step(bits: Bits) -> Int {
  claim result * (1 << bits) == pixel

  1 << (max_bits - bits)
}

// Converts a number of steps, as a file gives it. Returns none if that's too far from the origin.
pub fn coordinate(steps: Int, bits: Bits) -> Coordinate? {
  claim (result is none) == (steps.abs() > max_reach * (1 << bits))
  claim if result is some(value) { value * (1 << bits) == steps * pixel }

  Coordinate.of(try steps.checked_mul(step(bits)))
}

// Whether `rounded` is the step that's nearest to a value, or the even one of two that tie.
pub spec fn rounds_to(value: Int, rounded: Int, bits: Bits) -> Bool {
  rounded % step(bits) == 0
    and -step(bits) <= 2 * (rounded - value) <= step(bits)
    and (if 2 * (rounded - value).abs() == step(bits) { (rounded / step(bits)) % 2 == 0 })
}

pub spec fn point_rounds_to(point: Point, rounded: Point, bits: Bits) -> Bool {
  rounds_to(point.x, rounded.x, bits) and rounds_to(point.y, rounded.y, bits)
}

pub fn snap(value: Coordinate, bits: Bits) -> Coordinate {
  claim rounds_to(value, result, bits)

  // So a mesh's own precision tests it just as it was given.
  claim if value % step(bits) == 0 { result == value }

  size = step(bits)
  below = value.floor_div(size)
  twice_the_rest = 2 * (value - below * size)
  rounds_up = twice_the_rest > size or (twice_the_rest == size and below % 2 != 0)
  if rounds_up { (below + 1) * size } else { below * size }
}

fn snap_point(point: Point, bits: Bits) -> Point {
  Point { x: snap(point.x, bits), y: snap(point.y, bits) }
}

pub fn snap_triangle(triangle: Triangle, bits: Bits) -> Triangle {
  // Each corner is rounded, and keeps its place in the order, so a flip can't be made or hidden.
  claim point_rounds_to(triangle.a, result.a, bits)
  claim point_rounds_to(triangle.b, result.b, bits)
  claim point_rounds_to(triangle.c, result.c, bits)

  Triangle {
    a: snap_point(triangle.a, bits),
    b: snap_point(triangle.b, bits),
    c: snap_point(triangle.c, bits),
  }
}
