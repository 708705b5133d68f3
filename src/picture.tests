import ./fixtures { all_visible, rectangle, triangle }
import ./geometry { Triangle }
import ./trial

// The top row of a display that's wide enough for its tiles to be 2 pixels across.
// Every sample in it is on a triangle's top edge.
fn top_row(mesh: [Triangle]) -> List<Ink> {
  ink_rows(trial.render(all_visible(100, 1), mesh, 0))[0].map(index => Ink.all[index])
}

test "a faulty sample has its own color, and the rest of its tile is tinted" {
  mesh = rectangle(0, 0, 4, 4) + rectangle(8, 0, 400, 4) + rectangle(16, 0, 20, 4)
  expect top_row(mesh)[..7]
    == [:near_crack, :cracked, :mesh_line, :mesh_line, :doubled, :near_double, :mesh_line]
}

test "a flip is marked at those of its corners that are on the display" {
  backward = triangle((8, 0), (16, -4), (-8, -4))
  expect top_row(rectangle(0, 0, 400, 4) + [backward])[..5]
    == [:mesh_line, :mesh_line, :near_flip, :near_flip, :mesh_line]
}

test "the mesh is drawn over clean samples" {
  rows = ink_rows(trial.render(all_visible(4, 4), rectangle(0, 0, 16, 16), 0))
  lines = rows.map(
    row => row.map(index => if index == Ink.mesh_line.index() { "#" } else { "." }).join("")
  )
  expect lines == ["####", "##..", "#.#.", "#..#"]
}

test "no two inks have the same color" {
  expect Set.of(Ink.all.map(each => each.color)).size == Ink.all.size
}
