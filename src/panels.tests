import ./chart_file
import ./charts { Mistake }

// Square icons of 32 pixels, of which a block is 180 wide and two blocks are 380.
fn squares(rows: Str) -> Series {
  chart_file.parse("series: Squares\nsize: 32\noutline: 0,0 1,0 1,1 0,1\n{rows}").series[0]
}

test "a row has its whole icons, and then a partial one" {
  panel = arrange(squares("a = 2000\nb = 230\nc = 0"), 380)
  expect amounts.format(panel.unit) == "100"
  expect panel.rows.map(row => row.size) == [20, 3, 0]
  expect panel.rows[1].map(figure => amounts.format(figure.amount)) == ["100", "100", "30"]
  expect panel.rows[0][19].place == Place { x: 348, y: 42 }
}

test "a partial icon needs a place too" {
  expect amounts.format(arrange(squares("a = 2000.001"), 380).unit) == "200"
}

test "a narrower page or fewer lines make the unit larger" {
  expect amounts.format(arrange(squares("a = 2000"), 379).unit) == "200"
  expect amounts.format(arrange(squares("lines: 1\na = 2000"), 379).unit) == "500"
}

expect arrange(squares("a = 1"), 179) fails Mistake { line: 1, .. }

// Two lines of ten icons, at a unit that line 7 asks for.
fn at_unit(unit: Str, rows: Str) -> Panel {
  arrange(squares(rows), 380, Taken { unit: amounts.parse(unit), line: 7 })
}

test "a taken unit may be larger than the series' own, or finer than its numbers" {
  expect at_unit("100", "a = 230").rows[0].map(figure => amounts.format(figure.amount))
    == ["100", "100", "30"]
  expect at_unit("0.1", "a = 2\nb = 0").rows.map(row => row.size) == [20, 0]
}

test "a taken unit is refused if any row would need a line too many" {
  expect at_unit("100", "a = 1\nb = 2000").rows[1].size == 20
  expect at_unit("100", "a = 1\nb = 2000.001\nc = 1") fails Mistake {
    line: 7,
    message: "at 100 to an icon, 2,000.001 doesn't fit on 2 lines: "
      + "raise `lines`, or let the other series take this one's unit",
  }

  expect at_unit("100", "lines: 3\nb = 2000.001").rows[0].size == 21
}

test "the smallest and largest numbers can meet" {
  (smallest, largest) = ("0.000000000000000001", "999,999,999,999,999,999")
  expect at_unit(smallest, "a = {largest}") fails Mistake { line: 7, .. }
  expect at_unit(largest, "a = {smallest}").rows[0].map(figure => figure.amount) == [1]
}

// Each of the first row's icons, as "part:amount" for each of its pieces.
fn pieces_in(rows: Str) -> List<Text> {
  arrange(squares("part: a\npart: b\npart: c\nlines: 1\n{rows}"), 180).rows[0].map(figure => {
    figure.pieces.map(piece => "{piece.part}:{amounts.format(piece.amount)}").join(" ")
  })
}

test "each part starts where the last ended" {
  expect pieces_in("a = 130 + 25 + 185") == ["0:100", "0:30 1:25 2:45", "2:100", "2:40"]
  expect pieces_in("a = 200 + 100 + 30") == ["0:100", "0:100", "1:100", "2:30"]
}

test "parts can meet in the partial icon" {
  expect pieces_in("a = 310 + 0.5 + 19.5")[3] == "0:10 1:0.5 2:19.5"
}

test "a part of 0 has no piece" {
  expect pieces_in("a = 0.5 + 0 + 0.5") == ["0:0.5 2:0.5"]
  expect pieces_in("a = 0 + 2 + 0") == ["1:1", "1:1"]
  expect pieces_in("a = 0 + 0 + 0") == []
}

test "a row's parts, laid end to end, fill the icons that its total would get" (
  first: u8,
  second: u8,
  others: List<u8>,
) {
  numbers = [first, second] + others
  part_lines = List.filled_by(numbers.size, at => "part: #{at.hex(6)} {at}\n").join("")
  split = arrange(squares("{part_lines}a = {numbers.map(number => "{number}").join("+")}"), 380)
  total = arrange(squares("a = {numbers.sum(number => Int(number))}"), 380)
  expect split.unit == total.unit
  expect split.rows[0].map(figure => Figure { ..figure, pieces: [] }) == total.rows[0]

  // Each thing that's counted is listed by its part, and an icon takes a unit's worth of them.
  var things = List<Int>()
  for part, number in numbers { things.grow_by(number, part) }

  for at, expected in things.chunks(Int(split.unit / amounts.one)).list() {
    expect split.rows[0][at].pieces == expected
      .chunks_by(part => part)
      .map(run => Piece { part: run[0], amount: run.size * amounts.one })
  }
}
