import ./chart_file

// Square icons of 32 pixels, of which a block is 180 wide and two blocks are 380.
fn squares(rows: Str) -> Series {
  chart_file.parse("series: Squares\nsize: 32\noutline: 0,0 1,0 1,1 0,1\n{rows}").series[0]
}

test "a row has its whole icons, and then a partial one" {
  panel = arrange(squares("a = 2000\nb = 230\nc = 0"), 380)
  expect amounts.format(panel.unit) == "100"
  expect panel.rows.map(row => row.size) == [20, 3, 0]
  expect panel.rows[1].map(figure => amounts.format(figure.amount)) == ["100", "100", "30"]
  expect panel.rows[0][19].place == Place { x: 348, y: 42 }
}

test "a partial icon needs a place too" {
  expect amounts.format(arrange(squares("a = 2000.001"), 380).unit) == "200"
}

test "a narrower page or fewer lines make the unit larger" {
  expect amounts.format(arrange(squares("a = 2000"), 379).unit) == "200"
  expect amounts.format(arrange(squares("lines: 1\na = 2000"), 379).unit) == "500"
}

expect arrange(squares("a = 1"), 179) fails Mistake { line: 1, .. }
