fn quarters(count: Int) -> Coordinate { count * pixel / 4 }

test "a value goes to the nearest step" {
  expect snap(quarters(5), 0) == quarters(4)
  expect snap(quarters(7), 0) == quarters(8)
  expect snap(quarters(-5), 0) == quarters(-4)
  expect snap(quarters(-7), 0) == quarters(-8)
}

test "a tie goes to the even step" {
  expect [2, 6, 10, -2, -6].map(n => snap(quarters(n), 0)) == [0, 8, 8, 0, -8].map(quarters)
  expect [1, 3, 5].map(n => snap(quarters(n), 1)) == [0, 4, 4].map(quarters)
}

test "a value doesn't move at the precision that it was given in" (steps: i16, bits: Bits) {
  value = coordinate(steps, bits) else panic("an i16 is within reach")
  expect snap(value, bits) == value
}

test "the ends of the range stay inside it" {
  bits = each(0..max_bits - 1)
  far = max_reach * pixel
  expect snap(far - 1, bits) == far
  expect snap(1 - far, bits) == -far
}

test "a coordinate that's out of reach is refused" {
  expect coordinate(max_reach * 16, 4) == max_reach * pixel
  expect coordinate(max_reach * 16 + 1, 4) is none
  expect coordinate(-max_reach * 16 - 1, 4) is none
  expect coordinate(Int.max_value(), 0) is none
}
