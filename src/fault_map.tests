import ./fixtures { all_visible, at, rectangle, triangle }

type Nudge = Int where -2 <= it <= 2

table letter(state: State) -> Str {
  :hidden  => " "
  :clean   => "."
  :doubled => "D"
  :cracked => "C"
}

fn FaultMap.picture(self) -> List<Text> { @rows.map(states => states.map(letter).join("")) }

test "a gap is cracked, and an overlap is doubled" {
  map = draw(
    all_visible(6, 2),
    rectangle(0, 0, 4, 8) + rectangle(8, 0, 20, 8) + rectangle(16, 0, 24, 4),
  )
  expect map.picture() == [".C..D.", ".C...C"]
  expect State.all.map(state => map.count(state)) == [0, 8, 1, 3]
}

test "what happens outside the outline isn't a fault" {
  window = Outline(Display { width: 4, height: 1 }, [(4, 0), (12, 0), (12, 4), (4, 4)].map(at))
  expect draw(window, rectangle(0, 0, 12, 4) + rectangle(0, 0, 4, 4)).picture() == [" .. "]
}

test "a sample stays doubled however often it's covered" {
  pile = List.filled(each(2, 3, 256, 257), triangle((0, 0), (8, 0), (0, 8)))
  expect draw(all_visible(1, 1), pile).picture() == ["D"]
}

test "a bent grid covers every sample once" (nudges: [(Nudge, Nudge); 16]) {
  // The cells are 12 wide, and the grid overhangs the display, so no nudge can fold or expose it.
  corners = List.filled_by(16, i => (i % 4 * 12 - 2 + nudges[i].0, i / 4 * 12 - 2 + nudges[i].1))
  mesh = [0, 1, 2, 4, 5, 6, 8, 9, 10].flat_map(i => [
    triangle(corners[i], corners[i + 1], corners[i + 5]),
    triangle(corners[i], corners[i + 5], corners[i + 4]),
  ])
  expect draw(all_visible(8, 8), mesh).count(:clean) == 64
}
