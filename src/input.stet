// Reads the mesh file and the outline file. README.md describes them.
import ./geometry { Point, Triangle, max_bits, max_reach }
import ./outline { Outline, is_visible }
import ./precision { Bits, coordinate }
import ./raster { Display, Side, max_side }

pub data Mesh {
  bits: Bits,
  triangles: List<Triangle>,
  vertex_numbers: List<[Int; 3]>,  // those of each triangle's corners, for the report
}

// What's wrong with a file. It has no line if it's about the file as a whole.
pub data Mistake { line: Int? = none, message: Text }

// Calls `handle` with the first word of each line, and the numbers that follow it.
fn for_each_statement(contents: [u8], handle: fn([u8], [Int]) fails Mistake) {
  var line_number = 0
  for line in (contents.strip_prefix("\u{feff}") else contents).split('\n') {
    line_number += 1

    // An editor shows a new line there, which a comment would swallow.
    if line.trim().has('\r') {
      fail Mistake {
        line: line_number,
        message: "a line has to end with LF or CR LF, and not with CR alone",
      }
    }

    words = line.cut('#').0.words().list()
    keyword = words.first() else continue
    handle(keyword, parse_numbers(words[1..])) catch mistake {
      fail Mistake { ..mistake, line: line_number }
    }
  }
}

fn refuse(message: Str) -> never { fail Mistake { message } }

fn parse_numbers(words: [[u8]]) -> List<Int> {
  words.map(word => word.to_int() else refuse("expected only 64-bit integers after the first word"))
}

fn parse_bits(numbers: [Int], earlier: Bits?) -> Bits {
  if earlier is not none { refuse("there's already a bits line") }
  [number] = numbers else refuse("expected bits N")
  Bits.of(number) else refuse("bits has to be from 0 to {max_bits}")
}

fn parse_point(keyword: Str, numbers: [Int], declared: Bits?) -> Point {
  bits = declared else refuse("a bits line has to come before the first {keyword}")
  [x, y] = numbers else refuse("expected {keyword} X Y")
  (some(across), some(down)) = (coordinate(x, bits), coordinate(y, bits)) else {
    refuse("a coordinate is more than {max_reach.with_commas()} pixels from the origin")
  }

  Point { x: across, y: down }
}

fn parse_display(numbers: [Int], earlier: Display?) -> Display {
  if earlier is not none { refuse("there's already a display line") }
  [across, down] = numbers else refuse("expected display WIDTH HEIGHT")
  (some(width), some(height)) = (Side.of(across), Side.of(down)) else {
    refuse("each side of the display has to be from 1 to {max_side.with_commas()} pixels")
  }

  Display { width, height }
}

fn vertex_at(vertices: [Point], number: Int) -> Point {
  vertices.get(number) else refuse("there's no vertex {number} above this line (the first is 0)")
}

pub fn parse_mesh(contents: [u8]) -> Mesh {
  var bits: Bits? = none, vertices = List<Point>()
  var triangles = List<Triangle>(), vertex_numbers = List<[Int; 3]>()
  for_each_statement(contents, (keyword, numbers) => match keyword {
    "bits" => bits = parse_bits(numbers, bits)
    "vertex" => vertices.push(parse_point("vertex", numbers, bits))
    "triangle" => {
      [a, b, c] = numbers else refuse("expected triangle A B C")
      triangles.push(Triangle {
        a: vertex_at(vertices, a),
        b: vertex_at(vertices, b),
        c: vertex_at(vertices, c),
      })

      vertex_numbers.push([a, b, c])
    }
    else => refuse("a line of a mesh starts with bits, vertex or triangle")
  })

  Mesh { bits: bits else refuse("there's no bits line"), triangles, vertex_numbers }
}

pub fn parse_outline(contents: [u8]) -> Outline {
  // No mesh can pass just because there's nothing to look at.
  claim if succeeds {
    any row in 0..result.display.height {
      any column in 0..result.display.width { is_visible(result, column, row) }
    }
  }

  var bits: Bits? = none, display: Display? = none, corners = List<Point>()
  for_each_statement(contents, (keyword, numbers) => match keyword {
    "display" => display = parse_display(numbers, display)
    "bits" => bits = parse_bits(numbers, bits)
    "corner" => corners.push(parse_point("corner", numbers, bits))
    else => refuse("a line of an outline starts with display, bits or corner")
  })

  area = Outline(display else refuse("there's no display line"), corners)
  if corners.size < 3 { refuse("an outline needs at least 3 corners") }

  if not area.shows_anything() { refuse("no sample of the display is inside the outline") }
  area
}
