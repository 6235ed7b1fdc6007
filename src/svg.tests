test "no icon can have the color of its missing part, or one that's close to it" {
  var near = "#"
  for digits in ghost_color[1..].bytes.chunks(2) {
    level = digits.parse_digits(16) else panic("a color is in hex")
    near.add((Int(level) + each(-12, 0, 12)).hex(2))
  }

  expect Color.of(near) is none
}
