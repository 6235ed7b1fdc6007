import ./pictures { attributes, house_cut, key_text, paint_in, picture, sections_of, small_text }
import ./samples { homes, house, split_homes, split_wedges, split_wine, two_wines, wedges, years }

// The narrowest page that leaves its icons this much room, beside a row with this value and no
// label.
pub fn page_width(value: Str, room: Int) -> Int {
  2 * margin + Font.small.width(value) + label_gap + room
}

test "a quarter of a wedge is cut at half its width" {
  drawn = picture("{wedges}Leeds = 925")
  expect drawn.contains(`<path d="M0,0 L40,0 L40,40 Z"/>`)
  expect drawn.count(`fill="#123"/>`) == 9 + 1  // The last is in the key.
  expect drawn.contains(`<rect x="0" y="0" width="20" height="40"/>`)
}

test "a wedge that fills upward is cut across" {
  expect picture("{wedges}fill: up\nLeeds = 925")
    .contains(`<rect x="0" y="20" width="40" height="20"/>`)
}

test "each series is drawn with its own icon" {
  drawn = picture("{wedges}Leeds = 3\nseries:\ncolor: #456\noutline: 0,0 1,0 0,1\nYork = 2")
  [first, second] = attributes(drawn, "<defs>", "id") else panic("there are two icons")
  expect first != second
  expect drawn.contains("id=\"{first}\" fill-rule=\"evenodd\">\n<path d=\"M0,0 L40,0 L40,40 Z\"/>")
  expect drawn.contains("id=\"{second}\" fill-rule=\"evenodd\">\n<path d=\"M0,0 L32,0 L0,32 Z\"/>")
  expect attributes(drawn, "#123", "xlink:href") == List.filled(3 + 1, "#{first}")
  expect attributes(drawn, "#456", "xlink:href") == List.filled(2 + 1, "#{second}")
}

test "partial icons in one column each have their own cut" {
  drawn = picture("{wedges}Leeds = 925\nYork = 975")
  ids = attributes(drawn, "<clipPath", "id")
  expect ids.size == 2 + 1 and Set.of(ids).size == ids.size
  expect attributes(drawn, "clip-path", "clip-path") == ids.map(id => "url(#{id})")
}

test "a value that comes out even has no partial icon" {
  expect not picture("{wedges}Leeds = 900\nYork = 0").contains("clipPath")
}

test "the title, names, values and note are written, and escaped" {
  drawn = picture("title: <Big> & small\nnote: From the census\n{wedges}Leeds = 1925.50")
  text = each("&lt;Big&gt; &amp; small", "Wedges", "Leeds", "1,925.5", "From the census")
  expect drawn.contains(">{text}</text>")
}

test "a character that XML forbids doesn't spoil the file" {
  forbidden = each("\u{0}", "\u{1b}", "\u{ffff}")
  expect picture("{wedges}a{forbidden}b = 1").contains(">a\u{fffd}b</text>")
}

test "a long label wraps, and leaves the icons their room" {
  drawn = picture("{wedges}{"word ".repeat(40)}= 925")
  expect drawn.count(">word word word") == 10
  expect drawn.count(`fill="#123"/>`) == 9 + 1  // The last is in the key.
}

test "text is set in the font that it was measured in" {
  drawn = picture("{homes}Kingston upon Hull and the East Riding of Yorkshire = 2340")
  expect attributes(drawn, "<svg ", "font-family") == ["Helvetica, Arial, sans-serif"]
  expect drawn.count("font-family") == 1
}

test "text runs to the right of its place, whichever way a web page around it runs" {
  expect attributes(picture("{homes}Leeds = 112,340"), "<svg ", "direction") == ["ltr"]
}

test "a row's icons start to the right of the widest label" {
  drawn = picture("{wedges}Leeds = 1\nNewcastle = 1")
  left = "{32 + Font.label.width("Newcastle") + 20}"
  expect attributes(drawn, "#123", "x") == [left, left, "32"]  // The last is in the key.
}

test "the parts color the icons in order, and divide those where they meet" {
  (social, shared, market) = ("#1f6f8b", "#c8452d", "#3b7a45")
  icons = paint_in(picture(split_homes), "width")
  expect icons[..6].all(icon => icon == social)
  expect icons[6] == "{social} to {house_cut(0.3)}, {shared} to {house_cut(0.55)}, {market}"
  expect icons[7..23].all(icon => icon == market)
  expect icons[23] == "{market} to {house_cut(0.4)}, #e3e1dc"
  expect icons[24..28].all(icon => icon == shared)
  expect icons[28] == "{market} to {house_cut(0.3)}, #e3e1dc"
}

test "an icon that fills upward is divided across" {
  expect paint_in(picture(split_wine), "height")[..2] == ["#1f6f8b to 16, #C8452D", "#C8452D"]
}

test "parts can meet in the partial icon, whose missing piece stays gray" {
  expect paint_in(picture("{split_wedges}Leeds = 901 + 3 + 21"), "width")[9]
    == "#100 to 4, #200 to 8, #300 to 20, #e3e1dc"
  expect paint_in(picture("{split_wedges}Leeds = 901 + 0 + 24"), "width")[9]
    == "#100 to 4, #300 to 20, #e3e1dc"
}

test "each cut in an icon has its own id" {
  drawn = picture("{split_wedges}Leeds = 901 + 3 + 21\nYork = 1 + 3 + 96")
  ids = attributes(drawn, "<clipPath", "id")
  expect ids.size == 3 + 2 + 1 and Set.of(ids).size == ids.size  // The last is in the key.
  expect attributes(drawn, "clip-path", "clip-path") == ids.map(id => "url(#{id})")
}

const town: Str = embed "../examples/town.chart"
const made_of_parts: Str = embed "../examples/parts.chart"
const two_years: Str = embed "../examples/years.chart"

test "a damaged chart is drawn or refused, and never crashes" (position: u16, new_byte: u8?) {
  chart = each(town, made_of_parts, two_years)
  var damaged = copy chart.bytes
  index = Int(position) % damaged.size
  if new_byte is some(byte) { damaged[index] = byte } else { damaged.truncate(index) }

  drawn = picture(damaged.utf8_lossy()) catch mistake {
    expect 1 <= mistake.line <= chart.count("\n") + 1
    return
  }

  expect drawn.ends_with("</svg>\n")
}
