import ./fixtures { all_visible, rectangle, triangle }
import ./trial

// The findings at a precision of whole pixels.
fn findings_for(width: Int, height: Int, mesh: [Triangle]) -> List<(Int, Offense)> {
  rendering = trial.render(all_visible(width, height), mesh, 0)
  find(mesh, rendering).map(finding => (finding.triangle, finding.offense))
}

test "nobody is blamed in a clean mesh" {
  expect findings_for(4, 4, rectangle(0, 0, 16, 16)).is_empty()
}

test "both triangles over a doubled sample are named" {
  mesh = [
    triangle((0, 0), (32, 0), (32, 16)),
    triangle((0, 0), (20, 10), (0, 16)),
    triangle((20, 10), (32, 16), (0, 16)),
  ]
  expect findings_for(8, 4, mesh) == [
    (0, :overlaps(Samples { count: 2, column: 3, row: 1 })),
    (1, :overlaps(Samples { count: 1, column: 3, row: 1 })),
    (2, :overlaps(Samples { count: 1, column: 5, row: 2 })),
  ]
}

test "an overlap that nobody can see isn't blamed, but a flip is" {
  sliver = triangle((40, 0), (45, 3), (56, 10))
  mesh = rectangle(0, 0, 32, 16) + rectangle(16, 0, 32, 16) + [sliver]
  expect findings_for(4, 4, mesh) == [(4, :flips)]
}

fn one_at(column: Int, row: Int) -> Samples { Samples { count: 1, column, row } }

test "a gap is blamed on the edges that face it, and not on the shared ones nearby" {
  mesh = rectangle(0, 0, 4, 4) + rectangle(8, 0, 12, 4)
  expect findings_for(3, 1, mesh)
    == [(0, :open_edge(1, one_at(1, 0))), (3, :open_edge(2, one_at(1, 0)))]
}

test "a border that falls short is blamed only for the cracks next to it" {
  expect findings_for(9, 1, rectangle(0, 0, 4, 4)) == [(0, :open_edge(1, one_at(1, 0)))]
}

test "a triangle that collapses is blamed for the sample that it had" {
  // Its base rounds down to y = 2, and its tip rounds up to there.
  expect findings_for(4, 4, [triangle((0, 6), (12, 6), (6, 9))])
    == [(0, :collapses(Samples { count: 3, column: 0, row: 1 }))]
}

test "a flat triangle along an edge doesn't close it" {
  mesh = [triangle((0, 0), (16, 0), (16, 16)), triangle((0, 0), (16, 16), (8, 8))]
  expect findings_for(4, 4, mesh) == [(0, :open_edge(2, Samples { count: 5, column: 0, row: 1 }))]
}
