import unicode
import ./page { page_width }
import ./pictures { attributes, key_text, picture, small_text }
import ./samples { homes, split_homes, split_wedges, split_wine, wedges }

test "a row's total is under its label, and its caption leaves out parts of 0" {
  expect small_text(picture(split_homes))
    == ["2,340", "Social: 630 · Shared: 25 · Market: 1,685", "430", "Shared: 400 · Market: 30"]
  expect small_text(picture(split_wine)) == ["2", "White wine: 0.75 · Red wine: 1.25", "0"]
}

test "a name that ends in a digit doesn't run into its number" {
  ages = "{homes}part: Under 5\npart: 5 to 17\nLeeds = 168 + 630"
  expect small_text(picture(ages)) == ["798", "Under 5: 168 · 5 to 17: 630"]
  expect key_text(picture(ages))[2..] == ["Under 5", "5 to 17"]
}

test "a caption is right under the last line of icons, however tall the label is" {
  label = each("a", "word ".repeat(40))
  drawn = picture("{split_wedges.replace("lines: 1", "lines: 2")}{label} = 18 + 0 + 0")
  tops = attributes(drawn, "#100", "y")
  expect tops[0] != tops[17]
  expect attributes(drawn, ">a: 18<", "x") == attributes(drawn, "#100", "x")[..1]

  // An icon is 40 pixels high, and a small line's baseline is 12 below its top.
  expect attributes(drawn, ">a: 18<", "y")[0].to_int()
    == tops[17].to_int().map(top => top + 40 + 4 + 12)
}

// Wrapping

// A chart whose icons have just this much room, beside a total of 2,000,000.
fn with_room(room: Int, numbers: Str) -> Text {
  width = page_width("2,000,000", room)
  "width: {width}\n{split_wedges.replace("size: 40", "size: 1\nblock: 1")}= {numbers}"
}

test "a caption wraps in the icons' room, and a number that would break is refused" {
  room = each(1..130)
  chart = with_room(room, "1,234,567.5 + 0 + 765,432.5")
  if room < Font.small.width("1,234,567.5") {
    expect picture(chart) fails Mistake { line: 2, .. }
    return
  }

  lines = small_text(picture(chart))[1..]
  expect lines.join(" ") == "a: 1,234,567.5 · c: 765,432.5"
  expect lines.all(line => Font.small.width(line) <= room)
}

test "a 0 isn't written, so it needs no room" {
  expect small_text(
    picture(
      "{with_room(1, "0 + 0 + 0")}\n{wedges}block: 1\n= 2,000,000".replace("size: 40", "size: 1")
    )
  ) == ["0", "2,000,000"]
}

test "a word is broken before the colon that ends it, unless colons are kept" {
  expect Font.label.paragraph("01234: 5", 40).lines == ["01234", ":", "5"]
  expect Font.label.paragraph("01234: 5", 40, letters_keeping_colon).lines == ["0123", "4:", "5"]
}

// Some of these names are wider than a narrow room, so they're broken at every place in turn.
const odd_names: List<Text> = [
  "7",
  "Under 5",
  "1,000",
  "0.",
  "Total:",
  "10:30",
  "W",
  "Woodmillwoodmill",
  "Cafe\u{301}",
  "家🏠",
]

test "a colon parts any name from its number, and stays with the name however it wraps" {
  (name, room) = (each(odd_names), each(7..130))
  lines = small_text(picture("""
    width: {page_width("9", room)}
    series:
    size: 1
    block: 1
    outline: 0,0 1,0 1,1
    part: {name}
    part: x {name}
    = 4 + 5
    """))[1..]
  expect lines.join("").replace(" ", "") == "{name}:4·x{name}:5".replace(" ", "")

  // No line ends where a name does, and only a name's last letter may overflow with its colon.
  name_ends: List<Text> = [name.replace(" ", ""), "{name}:4·x{name}".replace(" ", "")]
  ending = "{unicode.graphemes(name).last() else ""}:"
  for at, line in lines {
    expect not name_ends.has(lines[..at + 1].join("").replace(" ", ""))
    expect Font.small.width(line) <= room or unicode.grapheme_count(line) == 1 or line == ending
  }
}
