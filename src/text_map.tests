import ./raster { Display }

fn filled(width: Int, height: Int, state: State) -> FaultMap {
  FaultMap {
    display: Display { width, height },
    rows: List.filled(height, List.filled(width, state)),
  }
}

test "a small map shows each sample" {
  map = FaultMap {
    display: Display { width: 2, height: 2 },
    rows: [[:hidden, :clean], [:cracked, :doubled]],
  }

  expect draw(map).starts_with("+--+\n| .|\n|CD|\n+--+\nOne character for each pixel")
}

test "one fault shows in its own block of a large map, wherever it is" {
  (column, row) = (each(0, 2, 3, 199), each(0, 5, 6, 99))
  (state, letter) = each((State.cracked, "C"), (State.doubled, "D"))
  var map = filled(200, 100, :clean)
  map.rows[row][column] = state

  lines = draw(map).lines()
  expect lines.size == 17 + 3 and lines[19].starts_with("One character for 3 by 6 pixels")
  expect lines[1 + row / 6] == "|{".".repeat(column / 3)}{letter}{".".repeat(66 - column / 3)}|"
  expect lines[1..18].count(line => line.contains(letter)) == 1
}

test "a block with both kinds of fault says so" {
  var map = filled(100, 1, :hidden)
  map.rows[0][0] = :cracked
  map.rows[0][1] = :doubled
  expect draw(map).lines()[1] == "|X{" ".repeat(49)}|"
}

// These are on either side of the sizes at which the blocks grow, and the last is often cut short.
const sides = [1, 2, 71, 72, 73, 143, 144, 145, 217]

// Counts from the far end too, since the last row and column are the likeliest to be lost.
fn position(pick: i16, side: Int) -> Int { Int(pick).floor_mod(side) }

test "each character says what its block holds" (
  across: u8,
  down: u8,
  marks: List<(i16, i16, State)>,
) {
  (width, height) = (sides[across % sides.size], sides[down % sides.size])
  var map = filled(width, height, :hidden)
  for (x, y, state) in marks { map.rows[position(y, height)][position(x, width)] = state }

  wide = (max(width, height) + 71) / 72
  tall = if wide == 1 { 1 } else { 2 * wide }
  var expected = List<Text>()
  for top in 0..height by tall {
    var line = "|"
    for left in 0..width by wide {
      block = map.rows[top..].first_items(tall).flat_map(row => copy row[left..].first_items(wide))
      line.add(match (block.has(:cracked), block.has(:doubled)) {
        (true, true) => "X"
        (true, false) => "C"
        (false, true) => "D"
        (false, false) => if block.has(:clean) { "." } else { " " }
      })
    }

    expected.push(line + "|")
  }

  expect draw(map).lines().filter(line => line.starts_with("|")).join("\n") == expected.join("\n")
}
