import ./fixtures { all_visible, rectangle, triangle }
import ./trial

// The findings at a precision of whole pixels.
fn findings_for(width: Int, height: Int, mesh: [Triangle]) -> List<(Int, Offense)> {
  rendering = trial.render(all_visible(width, height), mesh, 0)
  find(rendering).map(finding => (finding.triangle, finding.offense))
}

test "nobody is blamed in a clean mesh" {
  expect findings_for(4, 4, rectangle(0, 0, 16, 16)).is_empty()
}

test "both triangles over a doubled sample are named" {
  mesh = [
    triangle((0, 0), (32, 0), (32, 16)),
    triangle((0, 0), (20, 10), (0, 16)),
    triangle((20, 10), (32, 16), (0, 16)),
  ]
  expect findings_for(8, 4, mesh) == [
    (0, :overlaps(Samples { count: 2, column: 3, row: 1 })),
    (1, :overlaps(Samples { count: 1, column: 3, row: 1 })),
    (2, :overlaps(Samples { count: 1, column: 5, row: 2 })),
  ]
}

test "an overlap that nobody can see isn't blamed, but a flip is" {
  sliver = triangle((40, 0), (45, 3), (56, 10))
  mesh = rectangle(0, 0, 32, 16) + rectangle(16, 0, 32, 16) + [sliver]
  expect findings_for(4, 4, mesh) == [(4, :flips)]
}
