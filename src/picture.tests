import ./fixtures { all_visible, rectangle, triangle }
import ./geometry { Triangle }
import ./trial

// The top row of a display that's wide enough for its tiles to be 2 pixels across.
// Every sample in it is on a triangle's top edge.
fn top_row(mesh: [Triangle]) -> List<Ink> {
  ink_rows(trial.render(all_visible(100, 1), mesh, 0))[0].map(index => Ink.all[index])
}

test "a faulty sample has its own color, and the rest of its tile is tinted" {
  mesh = rectangle(0, 0, 4, 4) + rectangle(8, 0, 400, 4) + rectangle(16, 0, 20, 4)
  expect top_row(mesh)[..7]
    == [:near_crack, :cracked, :mesh_line, :mesh_line, :doubled, :near_double, :mesh_line]
}

test "a flip is marked at each corner, or as near to it as the display goes" {
  backward = triangle((8, 0), (16, -4), (-8, -4))
  expect top_row(rectangle(0, 0, 400, 4) + [backward])[..7]
    == [:near_flip, :near_flip, :near_flip, :near_flip, :near_flip, :near_flip, :mesh_line]
}

test "a flip shows even if its corners are on the display's far borders, or beyond them" {
  (near, far) = each((0, 16), (-8, 24))
  mesh = [
    triangle((near, near), (far, near), (near, far)),
    triangle((far, near), (near, far), (far, far)),
  ]
  marks = ink_rows(trial.render(all_visible(4, 4), mesh, 0))
    .map(row => row.map(index => if index == Ink.near_flip.index() { "F" } else { "." }).join(""))
  expect marks == ["...F", "....", "....", "F..F"]
}

test "the mesh is drawn over clean samples" {
  rows = ink_rows(trial.render(all_visible(4, 4), rectangle(0, 0, 16, 16), 0))
  lines = rows.map(
    row => row.map(index => if index == Ink.mesh_line.index() { "#" } else { "." }).join("")
  )
  expect lines == ["####", "##..", "#.#.", "#..#"]
}

test "no two inks have the same color" {
  expect Set.of(Ink.all.map(each => each.color)).size == Ink.all.size
}

// The last tiles of a display that's 97 by 5 are cut short, across and down.
type Column = Int where 93 <= it <= 96
type Row = Int where 0 <= it <= 4
type Fault = crack | double

test "a tile is tinted for the gravest thing in it" (
  faults: List<(Column, Row, Fault)>,
  has_flip: Bool,
) {
  var rendering = trial.render(all_visible(97, 5), [], 0)
  rendering.map.rows = List.filled(5, List.filled(97, State.hidden))
  edit rows = rendering.map.rows
  for (x, y, fault) in faults {
    rows[y][x] = if fault == :crack { :cracked } else { :doubled }
  }

  corners: List<(Int, Int)> = if has_flip { [(93, 0), (94, 4), (96, 2)] } else { [] }
  if has_flip {
    rendering.triangles.push(triangle((372, 0), (376, 16), (384, 8)))
  }

  inks = ink_rows(rendering)
  for row, states in rendering.map.rows {
    for column, state in states {
      if state != :hidden { continue }
      tile = rendering.map.rows[row / 2 * 2..].first_items(2)
        .flat_map(each => copy each[column / 2 * 2..].first_items(2))
      expected: Ink = if corners.any(((x, y)) => x / 2 == column / 2 and y / 2 == row / 2) {
        :near_flip
      } else if tile.has(:cracked) {
        :near_crack
      } else if tile.has(:doubled) {
        :near_double
      } else {
        :hidden
      }

      expect Ink.all[inks[row][column]] == expected
    }
  }
}
