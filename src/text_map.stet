// Draws a fault map in characters, small enough for a terminal.
import ./fault_map { FaultMap, State }

const max_columns = 72

// What's in the block of samples that one character stands for.
data Block { has_clean: Bool = false, has_cracked: Bool = false, has_doubled: Bool = false }

fn Block.add(edit self, state: State) {
  match state {
    :hidden => {}
    :clean => @has_clean = true
    :cracked => @has_cracked = true
    :doubled => @has_doubled = true
  }
}

// A single faulty sample marks its whole block, so shrinking the map hides nothing.
table symbol(has_cracked: Bool, has_doubled: Bool, has_clean: Bool) -> Str {
  true  | true  | _     => "X"
  true  | false | _     => "C"
  false | true  | _     => "D"
  false | false | true  => "."
  false | false | false => " "
}

pub fn draw(map: FaultMap) -> Text {
  block_width = max(map.display.width, map.display.height).ceil_div(max_columns)

  // A character is about twice as tall as it's wide, but a small map shows every sample.
  block_height = if block_width == 1 { 1 } else { 2 * block_width }
  columns = map.display.width.ceil_div(block_width)
  border = "+{"-".repeat(columns)}+\n"

  var text = copy border
  for band in map.rows.chunks(block_height) {
    var blocks = List.filled(columns, Block {})
    for states in band {
      for column, state in states { blocks[column / block_width].add(state) }
    }

    symbols = blocks.map(block => symbol(block.has_cracked, block.has_doubled, block.has_clean))
    text.add("|{symbols.join("")}|\n")
  }

  text.add(border)
  if block_width == 1 {
    text.add("One character for each pixel: . clean, C cracked, D doubled\n")
  } else {
    text.add("One character for {block_width} by {block_height} pixels: ")
    text.add(". clean, C cracked, D doubled, X both\n")
  }

  text
}
