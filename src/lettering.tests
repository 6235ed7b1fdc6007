test "text wraps at spaces where it can" {
  expect Font.label.wrap("", 100).is_empty()
  expect Font.label.wrap("Old Town", 100) == ["Old Town"]
  expect Font.label.wrap("Newcastle upon Tyne", 110) == ["Newcastle upon", "Tyne"]
  expect Font.label.wrap("0123456789", 40) == ["01234", "56789"]
}

test "wrapped text fits, and loses no letter" (words: List<Text>, spare: u8) {
  text = words.join(" ")
  room = 40 + Int(spare)
  lines = Font.title.wrap(text, room)
  expect lines.all(line => Font.title.width(line) <= room)
  expect unicode.words(lines.join("")).join("") == unicode.words(text).join("")
}
