import ./fixtures { all_visible, rectangle, triangle }

fn mirrored(mesh: [Triangle]) -> List<Triangle> {
  mesh.map(each => Triangle { a: each.b, b: each.a, c: each.c })
}

const faultless = Trial { bits: 0, cracked: 0, doubled: 0, flipped: 0, collapsed: 0 }

test "a mesh may wind either way" {
  mesh = rectangle(0, 0, 16, 16)
  expect run(all_visible(4, 4), mesh, 0) == faultless
  expect run(all_visible(4, 4), mirrored(mesh), 0) == faultless
}

test "a T-junction cracks or doubles when its vertex is rounded off the long edge" {
  // The vertex is on the diagonal of an 8 by 4 display, until it moves half a pixel down or up.
  (vertex, expected) = each(
    ((12, 6), Trial { ..faultless, cracked: 2 }),
    ((20, 10), Trial { ..faultless, doubled: 2 }),
  )
  mesh = [
    triangle((0, 0), (32, 0), (32, 16)),
    triangle((0, 0), vertex, (0, 16)),
    triangle(vertex, (32, 16), (0, 16)),
  ]
  expect run(all_visible(8, 4), mesh, 1).passes()
  expect run(all_visible(8, 4), mesh, 0) == expected
}

test "a flip fails a precision even where nobody can see it" {
  mesh = rectangle(0, 0, 16, 16) + [triangle((40, 0), (45, 3), (56, 10))]
  expect run(all_visible(4, 4), mesh, 2).passes()
  expect run(all_visible(4, 4), mesh, 0) == Trial { ..faultless, flipped: 1 }
  expect not run(all_visible(4, 4), mesh, 0).passes()
}

test "a triangle that's backward from the start is flipped" {
  mesh = rectangle(0, 0, 8, 16) + mirrored(rectangle(8, 0, 16, 16))
  expect run(all_visible(4, 4), mesh, 0) == Trial { ..faultless, flipped: 2 }
}

test "a triangle may collapse if it leaves no crack" {
  mesh = rectangle(0, 0, 8, 16) + rectangle(8, 0, 9, 16) + rectangle(9, 0, 16, 16)
  trial = run(all_visible(4, 4), mesh, 0)
  expect trial == Trial { ..faultless, collapsed: 2 } and trial.passes()
}

test "an empty mesh is all cracks" {
  expect run(all_visible(4, 4), [], 0) == Trial { ..faultless, cracked: 16 }
}
