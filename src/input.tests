import ./fixtures { all_visible, triangle }
import ./scenes { Scene, mesh_file }

const three_vertices = "bits 2\nvertex 0 0\nvertex 8 -1\nvertex 3 8\n"

test "a mesh is read" {
  expect parse_mesh("{three_vertices}triangle 2 0 1\n")
    == Mesh { bits: 2, triangles: [triangle((3, 8), (0, 0), (8, -1))], vertex_numbers: [[2, 0, 1]] }
}

test "an outline is read at its own precision" {
  expect parse_outline("display 3 2\nbits 1\ncorner 0 0\ncorner 6 0\ncorner 6 4\ncorner 0 4")
    == all_visible(3, 2)
}

test "comments, blank lines, tabs, CR LF and a byte-order mark are allowed" {
  untidy =
    "\u{feff}# left eye\r\n\r\nbits 2 # Q.2\r\n vertex\t0  0\r\nvertex 8 -1\r\nvertex +3 8#\r\n"
  expect parse_mesh("{untidy}triangle 0 1 2") == parse_mesh("{three_vertices}triangle 0 1 2")
}

const lone_cr = "a line has to end with LF or CR LF, and not with CR alone"

test "a comment that ends with CR alone doesn't swallow the lines after it" {
  mesh = "bits 0 # whole pixels\rvertex 0 0\rvertex 4 0\rvertex 0 4\rtriangle 0 1 2\r"
  expect parse_mesh(mesh) fails Mistake { line: 1, message: lone_cr }

  square = "display 4 4\nbits 0\ncorner 0 0\ncorner 4 0\ncorner 4 4 # right\rcorner 0 4\n"
  expect parse_outline(square) fails Mistake { line: 5, message: lone_cr }
}

test "a wrong line of a mesh is refused" {
  (line, reason) = each(
    ("triangle 0 1 3", "there's no vertex 3 above this line (the first is 0)"),
    ("triangle -1 1 2", "there's no vertex -1 above this line (the first is 0)"),
    ("triangle 0 1 2 0", "expected triangle A B C"),
    ("vertex 1", "expected vertex X Y"),
    ("vertex 1.5 2", "expected only 64-bit integers after the first word"),
    ("vertex 1 99999999999999999999", "expected only 64-bit integers after the first word"),
    ("vertex 0 4194305", "a coordinate is more than 1,048,576 pixels from the origin"),
    ("bits 2", "there's already a bits line"),
    ("corner 1 2", "a line of a mesh starts with bits, vertex or triangle"),
  )
  expect parse_mesh("{three_vertices}{line}\n") fails Mistake { line: 5, message: reason }
}

test "a mesh has to give its precision first" {
  expect parse_mesh("") fails Mistake { line: none, message: "there's no bits line" }
  expect parse_mesh("vertex 0 0\nbits 2") fails Mistake {
    line: 1,
    message: "a bits line has to come before the first vertex",
  }

  expect parse_mesh(each("bits", "bits 2 2")) fails Mistake { line: 1, message: "expected bits N" }
  expect parse_mesh(each("bits 33", "bits -1")) fails Mistake {
    line: 1,
    message: "bits has to be from 0 to 32",
  }
}

test "a wrong outline is refused" {
  corners = "bits 0\ncorner 10 10\ncorner 20 10\n"
  bad_side = "each side of the display has to be from 1 to 16,384 pixels"
  (text, line, reason): (Text, Int?, Text) = each(
    ("display 0 4", 1, bad_side),
    ("display 4 16385", 1, bad_side),
    ("display 4", 1, "expected display WIDTH HEIGHT"),
    ("display 4 4\ndisplay 4 4", 2, "there's already a display line"),
    ("vertex 1 2", 1, "a line of an outline starts with display, bits or corner"),
    ("{corners}corner 10 20", none, "there's no display line"),
    ("display 30 30\n{corners}", none, "an outline needs at least 3 corners"),
    ("display 4 4\n{corners}corner 10 20", none, "no sample of the display is inside the outline"),
  )
  expect parse_outline(text) fails Mistake { line, message: reason }
}

// Each of these spoils any line of either file.
type Slip = misspell | drop_keyword | drop_number | add_number | add_word | fraction | out_of_range

fn spoiled(line: Str, slip: Slip, pick: u8) -> Text {
  var words = line.words().map(word => "{word}")
  at = 1 + pick % (words.size - 1)
  match slip {
    :misspell => words[0].add("s")
    :drop_keyword => _ = words.remove(0)
    :drop_number => _ = words.remove(at)
    :add_number => words.insert(at, "1")
    :add_word => words.push("end")
    :fraction => words[at].add(".5")
    :out_of_range => words[at] = "{(1 << 52) + 1}"
  }

  words.join(" ")
}

// Returns the number of the line that it spoiled, and the new file.
fn with_slip(file: Str, place: u16, slip: Slip, pick: u8) -> (Int, Text) {
  var lines = file.lines().map(line => "{line}")
  at = place % lines.size
  lines[at] = spoiled(lines[at], slip, pick)
  (at + 1, lines.join("\n"))
}

test "a slip on any line is refused there" (scene: Scene, place: u16, slip: Slip, pick: u8) {
  (mesh_line, mesh) = with_slip(mesh_file(scene.mesh(), scene.bits), place, slip, pick)
  expect parse_mesh(mesh) fails Mistake { line: mesh_line, .. }

  (outline_line, area) = with_slip(scene.outline_file(), place, slip, pick)
  expect parse_outline(area) fails Mistake { line: outline_line, .. }
}

table Remark | suffix: Str {
  absent     | ""
  empty      | "#"
  words      | " # left eye # top"
  statement  | "\t#bits 3"
}

table Ending | suffix: Str {
  lf         | "\n"
  cr_lf      | "\r\n"
  cr_cr_lf   | "\r\r\n"  // CR LF that has been converted once too often
  cr         | "\r"
}

// Ends the first lines of a file in these styles. Also returns the first line, if there is one,
// that has only a CR between it and the next.
fn restyled(file: Str, styles: [(Remark, Ending)]) -> (Text, Int?) {
  var text = "", run_on: Int? = none
  lines = file.lines()
  for at, line in lines {
    (remark, ending) = styles.get(at) else (Remark.absent, Ending.lf)
    text.add("{line}{remark.suffix}{ending.suffix}")
    if ending == :cr and at + 1 < lines.size and run_on is none { run_on = at + 1 }
  }

  (text, run_on)
}

test "whatever its comments and line endings, a file is read in full or refused" (
  styles: List<(Remark, Ending)>,
) {
  plain_mesh = "{three_vertices}triangle 0 1 2\ntriangle 2 1 0\n"
  match restyled(plain_mesh, styles) {
    (text, none) => expect parse_mesh(text) == parse_mesh(plain_mesh)
    (text, line) => expect parse_mesh(text) fails Mistake { line, message: lone_cr }
  }

  plain_outline = "display 3 2\nbits 0\ncorner 0 0\ncorner 3 0\ncorner 3 2\ncorner 0 2\n"
  match restyled(plain_outline, styles) {
    (text, none) => expect parse_outline(text) == all_visible(3, 2)
    (text, line) => expect parse_outline(text) fails Mistake { line, message: lone_cr }
  }
}

test "an outline's precision comes once, before its corners" {
  expect parse_outline("display 4 4\ncorner 0 0\nbits 0") fails Mistake {
    line: 2,
    message: "a bits line has to come before the first corner",
  }

  expect parse_outline("bits 0\ncorner 0 0\nbits 1") fails Mistake {
    line: 3,
    message: "there's already a bits line",
  }
}

test "each of a triangle's corners has to be a vertex above it" {
  corners = each("3 1 2", "0 3 2", "0 1 3")
  expect parse_mesh("{three_vertices}triangle {corners}\nvertex 1 1") fails Mistake { line: 5, .. }
}
