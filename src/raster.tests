import ./geometry { max_reach }

// Half pixels, on and around a small display, so that edges often run through samples.
type Halves = Int where -3 <= it <= 15
type Corner = (Halves, Halves)

const small = Display { width: 6, height: 5 }

fn at(corner: Corner) -> Point { Point { x: corner.0 * pixel / 2, y: corner.1 * pixel / 2 } }

fn expect_spans_match_edge_tests(triangle: Triangle) {
  for row in 0..small.height {
    for column in 0..small.width {
      is_found =
        rows_of(triangle, small).has(row) and columns_of(triangle, row, small.width).has(column)
      expect is_found == triangle.covers(sample(column, row))
    }
  }
}

test "the halves of a square share out the samples on its diagonal" {
  // Direct3D's example of the top-left rule: one half gets 15 samples, and the other 10.
  upper = Triangle { a: at((1, 1)), b: at((11, 1)), c: at((11, 11)) }
  lower = Triangle { a: at((1, 11)), b: at((1, 1)), c: at((11, 11)) }
  for row in 0..5 {
    expect columns_of(upper, row, 8) == Span { from: row, to: 5 }
    expect columns_of(lower, row, 8) == Span { from: 0, to: row }
  }
}

test "spans agree with a test of each sample" (a: Corner, b: Corner, c: Corner) {
  expect_spans_match_edge_tests(Triangle { a: at(a), b: at(b), c: at(c) })
}

test "so they do for triangles of any size" (triangle: Triangle) {
  expect_spans_match_edge_tests(triangle)
}

test "the largest triangle fills the last row of the largest display" {
  far = max_reach * pixel
  triangle = Triangle {
    a: Point { x: -far, y: -far },
    b: Point { x: far, y: 0 },
    c: Point { x: 0, y: far },
  }

  expect columns_of(triangle, max_side - 1, max_side) == Span { from: 0, to: max_side }
}
