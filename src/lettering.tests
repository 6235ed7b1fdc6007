test "text gets at least the room that it takes in Helvetica" {
  // In thousandths of the size, a W is 944 wide and a bold b is 611. A Chinese letter is square.
  expect Font.label.width("W".repeat(1000)) >= 944 * 14
  expect Font.title.width("b".repeat(1000)) >= 611 * 28
  expect Font.label.width("家".repeat(1000)) >= 1000 * 14
}

test "an emoji gets its full width, even if it's built on a digit" {
  keycap = "{each("1", "#", "*")}\u{fe0f}\u{20e3}"
  expect Font.label.width(keycap) == Font.label.width("🏠")
}

test "text wraps at spaces where it can" {
  expect Font.label.paragraph("", 100).lines.is_empty()
  expect Font.label.paragraph("Old Town", 100).lines == ["Old Town"]
  expect Font.label.paragraph("Newcastle upon Tyne", 110).lines == ["Newcastle upon", "Tyne"]
  expect Font.label.paragraph("0123456789", 40).lines == ["01234", "56789"]
}

test "wrapped text fits, and loses no letter" (words: List<Text>, spare: u8) {
  text = words.join(" ")
  room = 40 + Int(spare)
  font = each(Font.all)
  Paragraph { lines, width, .. } = font.paragraph(text, room)
  expect width <= room and lines.all(line => font.width(line) <= width)
  expect unicode.words(lines.join("")).join("") == unicode.words(text).join("")
}
