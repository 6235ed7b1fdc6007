// These icons are 5 pixels apart in a block, and a block of three is 70 pixels wide.
const threes = Pattern { icon_width: 20, icon_height: 32, block: 3 }

test "a line holds whole blocks only" {
  expect Grid.within(69, threes) is none
  expect Grid.within(70, threes)?.icons_per_line() == 3
  expect Grid.within(159, threes)?.icons_per_line() == 3
  expect Grid.within(160, threes)?.icons_per_line() == 6
}

test "blocks stand apart, and wrap onto the next line" {
  grid = Grid.within(200, threes) else panic("two blocks fit")
  places = List.filled_by(8, index => grid.place(index))
  expect places.map(place => place.x) == [0, 25, 50, 90, 115, 140, 0, 25]
  expect places.map(place => place.y) == [0, 0, 0, 0, 0, 0, 42, 42]
  expect grid.height(2) == 74
}
