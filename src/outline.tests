import ./geometry { Triangle, pixel }

// Half pixels, so that edges often run through samples.
type Halves = Int where -3 <= it <= 15
type Corner = (Halves, Halves)

const small = Display { width: 6, height: 4 }

fn at(corner: Corner) -> Point { Point { x: corner.0 * pixel / 2, y: corner.1 * pixel / 2 } }

fn picture(corners: [Corner]) -> List<Text> {
  outline = Outline(small, corners.map(at))
  List.filled_by(small.height, row => {
    outline.visible_in(row).map(is_shown => if is_shown { "#" } else { "." }).join("")
  })
}

test "samples on the top and left of an outline are visible, and those on its other sides aren't" {
  expect picture([(1, 1), (7, 1), (7, 5), (1, 5)]) == ["###...", "###...", "......", "......"]
}

test "an outline may be concave, and run off the display" {
  expect picture([(-3, -3), (4, -3), (4, 4), (8, 4), (8, 0), (15, 0), (15, 6), (-3, 6)])
    == ["##..##", "##..##", "######", "......"]
}

test "an outline that goes around twice hides nothing" {
  once: List<Corner> = [(0, 0), (12, 0), (0, 8)]
  expect picture(once + once) == picture(once)
}

test "an outline's direction doesn't matter" (corners: List<Corner>) {
  expect picture(corners.reversed()) == picture(corners)
}

test "a triangle as an outline shows just what it covers" (a: Corner, b: Corner, c: Corner) {
  outline = Outline(small, [at(a), at(b), at(c)])
  triangle = Triangle { a: at(a), b: at(b), c: at(c) }
  for row in 0..small.height {
    expect outline.visible_in(row)
      == List.filled_by(small.width, column => triangle.covers(sample(column, row)))
  }
}

test "an outline that slips between the samples shows nothing" {
  expect not Outline(small, [at((0, 0)), at((12, 0)), at((0, 1))]).shows_anything()
  expect Outline(small, [at((10, 6)), at((15, 6)), at((10, 15))]).shows_anything()
}
