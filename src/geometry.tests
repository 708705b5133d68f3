// So few values make ties common.
type Near = Int where -3 <= it <= 3

fn at(x: Int, y: Int) -> Point { Point { x, y } }

test "a triangle owns its top and left edges, and not its others" {
  upper = Triangle { a: at(0, 0), b: at(4, 0), c: at(0, 4) }
  expect upper.covers(at(2, 0)) and upper.covers(at(0, 2)) and upper.covers(at(0, 0))
  expect not upper.covers(at(2, 2)) and not upper.covers(at(4, 0)) and not upper.covers(at(0, 4))

  lower = Triangle { a: at(4, 0), b: at(4, 4), c: at(0, 4) }
  expect lower.covers(at(2, 2))
  expect not lower.covers(at(2, 4)) and not lower.covers(at(4, 2))
}

test "clockwise is as seen on the display, where y grows downward" {
  expect Triangle { a: at(0, 0), b: at(4, 0), c: at(0, 4) }.turn() == :clockwise
  expect Triangle { a: at(0, 0), b: at(0, 4), c: at(4, 0) }.turn() == :counterclockwise
}

test "a flat triangle covers nothing" (x: Near, y: Near) {
  expect not Triangle { a: at(-2, -2), b: at(0, 0), c: at(2, 2) }.covers(at(x, y))
  expect not Triangle { a: at(1, 1), b: at(1, 1), c: at(1, 1) }.covers(at(x, y))
}

test "a fan covers each point once, even its hub" (hub_x: Near, hub_y: Near, x: Near, y: Near) {
  rim = [at(-4, -4), at(0, -4), at(4, -4), at(4, 0), at(4, 4), at(0, 4), at(-4, 4), at(-4, 0)]
  fan = List.filled_by(8, i => Triangle { a: at(hub_x, hub_y), b: rim[i], c: rim[(i + 1) % 8] })
  expect fan.count(triangle => triangle.covers(at(x, y))) == 1
  expect fan.count(triangle => triangle.covers(at(hub_x, hub_y))) == 1
}

test "the largest triangle still tells one unit from the next" {
  far = max_reach * pixel
  half = Triangle { a: at(-far, -far), b: at(far, -far), c: at(-far, far) }
  expect half.covers(at(-1, 0)) and not half.covers(at(0, 0))
}
