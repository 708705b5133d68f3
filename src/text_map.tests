import ./raster { Display }

fn filled(width: Int, height: Int, state: State) -> FaultMap {
  FaultMap {
    display: Display { width, height },
    rows: List.filled(height, List.filled(width, state)),
  }
}

test "a small map shows each sample" {
  map = FaultMap {
    display: Display { width: 2, height: 2 },
    rows: [[:hidden, :clean], [:cracked, :doubled]],
  }

  expect draw(map).starts_with("+--+\n| .|\n|CD|\n+--+\nOne character for each pixel")
}

test "one fault shows in its own block of a large map, wherever it is" {
  (column, row) = (each(0, 2, 3, 199), each(0, 5, 6, 99))
  (state, letter) = each((State.cracked, "C"), (State.doubled, "D"))
  var map = filled(200, 100, :clean)
  map.rows[row][column] = state

  lines = draw(map).lines()
  expect lines.size == 17 + 3 and lines[19].starts_with("One character for 3 by 6 pixels")
  expect lines[1 + row / 6] == "|{".".repeat(column / 3)}{letter}{".".repeat(66 - column / 3)}|"
  expect lines[1..18].count(line => line.contains(letter)) == 1
}

test "a block with both kinds of fault says so" {
  var map = filled(100, 1, :hidden)
  map.rows[0][0] = :cracked
  map.rows[0][1] = :doubled
  expect draw(map).lines()[1] == "|X{" ".repeat(49)}|"
}
