import ./fixtures { all_visible, rectangle }

// Two strips that should meet, where the left one ends at `left_end` quarters of a pixel and the
// right one starts at `right_start`.
fn sweep_seam(left_end: Int, right_start: Int, coarsest: Bits = 0) -> Sweep {
  mesh = rectangle(0, 0, left_end, 4) + rectangle(right_start, 0, 16, 4)
  run(all_visible(4, 1), mesh, 2, coarsest)
}

fn Sweep.passes(self) -> List<Bool> { @trials.map(each => each.passes()) }

test "a mesh that never fails stays clean to the coarsest precision that's tested" {
  coarsest = each(0..=2)
  sweep = sweep_seam(7, 7, coarsest)
  expect sweep.trials.size == 3 - coarsest
  expect sweep.lowest_clean == coarsest and sweep.first_failure is none
}

test "a seam opens when its two sides round apart" {
  sweep = sweep_seam(5, 6)
  expect sweep.passes() == [true, true, false]
  expect sweep.lowest_clean == 1 and sweep.first_failure == 0
}

test "a lucky pass below a failure doesn't count" {
  sweep = sweep_seam(6, 7)
  expect sweep.passes() == [false, false, true]
  expect sweep.lowest_clean is none and sweep.first_failure == 2
}
