import ./pictures { attributes, house_cut, paint_in, picture }
import ./samples { homes, split_homes, split_wedges, split_wine, wedges }

// Whole and partial icons

test "each series is drawn with its own icon" {
  drawn = picture("{wedges}Leeds = 3\nseries:\ncolor: #456\noutline: 0,0 1,0 0,1\nYork = 2")
  [first, second] = attributes(drawn, "<defs>", "id") else panic("there are two icons")
  expect first != second
  expect drawn.contains("id=\"{first}\" fill-rule=\"evenodd\">\n<path d=\"M0,0 L40,0 L40,40 Z\"/>")
  expect drawn.contains("id=\"{second}\" fill-rule=\"evenodd\">\n<path d=\"M0,0 L32,0 L0,32 Z\"/>")
  expect attributes(drawn, "#123", "xlink:href") == List.filled(3 + 1, "#{first}")
  expect attributes(drawn, "#456", "xlink:href") == List.filled(2 + 1, "#{second}")
}

test "a value that comes out even has no partial icon" {
  expect not picture("{wedges}Leeds = 900\nYork = 0").contains("clipPath")
}

test "a quarter of a wedge is cut at half its width" {
  drawn = picture("{wedges}Leeds = 925")
  expect drawn.contains(`<path d="M0,0 L40,0 L40,40 Z"/>`)
  expect drawn.count(`fill="#123"/>`) == 9 + 1  // The last is in the key.
  expect drawn.contains(`<rect x="0" y="0" width="20" height="40"/>`)
}

test "a wedge that fills upward is cut across" {
  expect picture("{wedges}fill: up\nLeeds = 925")
    .contains(`<rect x="0" y="20" width="40" height="20"/>`)
}

test "partial icons in one column each have their own cut" {
  drawn = picture("{wedges}Leeds = 925\nYork = 975")
  ids = attributes(drawn, "<clipPath", "id")
  expect ids.size == 2 + 1 and Set.of(ids).size == ids.size
  expect attributes(drawn, "clip-path", "clip-path") == ids.map(id => "url(#{id})")
}

test "no icon can have the color of its missing part, or one that's close to it" {
  var near = "#"
  for digits in ghost_color[1..].bytes.chunks(2) {
    level = digits.parse_digits(16) else panic("a color is in hex")
    near.add((Int(level) + each(-12, 0, 12)).hex(2))
  }

  expect Color.of(near) is none
}

// Divided icons

test "the parts color the icons in order, and divide those where they meet" {
  (social, shared, market) = ("#1f6f8b", "#c8452d", "#3b7a45")
  icons = paint_in(picture(split_homes), "width")
  expect icons[..6].all(icon => icon == social)
  expect icons[6] == "{social} to {house_cut(0.3)}, {shared} to {house_cut(0.55)}, {market}"
  expect icons[7..23].all(icon => icon == market)
  expect icons[23] == "{market} to {house_cut(0.4)}, #e3e1dc"
  expect icons[24..28].all(icon => icon == shared)
  expect icons[28] == "{market} to {house_cut(0.3)}, #e3e1dc"
}

test "an icon that fills upward is divided across" {
  expect paint_in(picture(split_wine), "height")[..2] == ["#1f6f8b to 16, #C8452D", "#C8452D"]
}

test "parts can meet in the partial icon, whose missing piece stays gray" {
  expect paint_in(picture("{split_wedges}Leeds = 901 + 3 + 21"), "width")[9]
    == "#100 to 4, #200 to 8, #300 to 20, #e3e1dc"
  expect paint_in(picture("{split_wedges}Leeds = 901 + 0 + 24"), "width")[9]
    == "#100 to 4, #300 to 20, #e3e1dc"
}

test "each cut in an icon has its own id" {
  drawn = picture("{split_wedges}Leeds = 901 + 3 + 21\nYork = 1 + 3 + 96")
  ids = attributes(drawn, "<clipPath", "id")
  expect ids.size == 3 + 2 + 1 and Set.of(ids).size == ids.size  // The last is in the key.
  expect attributes(drawn, "clip-path", "clip-path") == ids.map(id => "url(#{id})")
}

// Text

test "a character that XML forbids doesn't spoil the file" {
  forbidden = each("\u{0}", "\u{1b}", "\u{ffff}")
  expect picture("{wedges}a{forbidden}b = 1").contains(">a\u{fffd}b</text>")
}

test "text is set in the font that it was measured in" {
  drawn = picture("{homes}Kingston upon Hull and the East Riding of Yorkshire = 2340")
  expect attributes(drawn, "<svg ", "font-family") == ["Helvetica, Arial, sans-serif"]
  expect drawn.count("font-family") == 1
}

test "text runs to the right of its place, whichever way a web page around it runs" {
  expect attributes(picture("{homes}Leeds = 112,340"), "<svg ", "direction") == ["ltr"]
}
