import ./chart_file

const wedges = "series: Wedges\nsize: 40\nlines: 1\ncolor: #123\noutline: 0,0 1,0 1,1\n"

fn picture(text: Str) -> Text { draw(chart_file.parse(text)) }

// The values of an attribute, on each line of the SVG that has `marker` in it.
fn attributes(drawn: Str, marker: Str, name: Str) -> List<Text> {
  drawn.lines().filter(line => line.contains(marker)).map(line => {
    rest = line.cut_text(" {name}=\"").1 else panic("the line has no {name}")
    "{rest.cut('"').0}"
  })
}

test "a quarter of a wedge is cut at half its width" {
  drawn = picture("{wedges}Leeds = 925")
  expect drawn.contains(`<path d="M0,0 L40,0 L40,40 Z"/>`)
  expect drawn.count(`fill="#123"/>`) == 9 + 1  // The last is in the key.
  expect drawn.contains(`<rect x="0" y="0" width="20" height="40"/>`)
}

test "a wedge that fills upward is cut across" {
  expect picture("{wedges}fill: up\nLeeds = 925")
    .contains(`<rect x="0" y="20" width="40" height="20"/>`)
}

test "each series is drawn with its own icon" {
  drawn = picture("{wedges}Leeds = 3\nseries:\ncolor: #456\noutline: 0,0 1,0 0,1\nYork = 2")
  [first, second] = attributes(drawn, "<defs>", "id") else panic("there are two icons")
  expect first != second
  expect drawn.contains("id=\"{first}\" fill-rule=\"evenodd\">\n<path d=\"M0,0 L40,0 L40,40 Z\"/>")
  expect drawn.contains("id=\"{second}\" fill-rule=\"evenodd\">\n<path d=\"M0,0 L32,0 L0,32 Z\"/>")
  expect attributes(drawn, "#123", "xlink:href") == List.filled(3 + 1, "#{first}")
  expect attributes(drawn, "#456", "xlink:href") == List.filled(2 + 1, "#{second}")
}

test "partial icons in one column each have their own cut" {
  drawn = picture("{wedges}Leeds = 925\nYork = 975")
  ids = attributes(drawn, "<clipPath", "id")
  expect ids.size == 2 + 1 and Set.of(ids).size == ids.size
  expect attributes(drawn, "clip-path", "clip-path") == ids.map(id => "url(#{id})")
}

fn ids_in(drawn: Str) -> Set<Text> { Set.of(attributes(drawn, " id=\"", "id")) }

const houses = "series: Homes\noutline: 50,0 100,46 88,46 88,96 12,96 12,46 0,46\n"

test "triangles that share a web page with houses keep their own icons and cuts" {
  homes = picture("{houses}Leeds = 2340\nYork = 430")
  trees = picture("series: Trees\noutline: 50,0 90,80 10,80\nLeeds = 2310\nYork = 490")
  expect ids_in(homes).intersection(ids_in(trees)).keys() == []
}

// Even the same cut can't be shared, since a browser ignores a clipping path in a hidden picture.
test "pictures that differ in any one thing share no id, and link only to their own" {
  chart = "title: a\nnote: b\n{wedges}counts: c\nLeeds = 925\n{houses}York = 430\n"
  changes: List<(Text, Text)> = [
    ("title: a", "title: b"),
    ("note: b", "note: a"),
    ("note: b", "note: b\nwidth: 801"),
    ("Wedges", "Wedge"),
    ("size: 40", "size: 41"),
    ("lines: 1", "lines: 2"),
    ("#123", "#124"),
    ("counts: c", "counts: d"),
    ("counts: c", "counts: c\nfill: up"),
    ("counts: c", "counts: c\nblock: 4"),
    ("1,0 1,1", "1,0 0.9,1"),
    ("50,0", "50.001,0"),
    ("York", "hole: 40,56 60,56 60,80\nYork"),
    ("Leeds", "Leads"),
    ("925", "926"),
    ("430", "430.001"),
    ("430", "430\nHull = 0"),
  ]

  var seen = Set<Text>()
  for text in [chart] + changes.map(((from, to)) => chart.replace(from, to)) {
    drawn = picture(text)
    ids = ids_in(drawn)
    expect seen.intersection(ids).keys() == []
    seen.add_all(ids)

    links = attributes(drawn, "href=", "xlink:href") + attributes(drawn, "url(", "clip-path")
    expect Set.of(links.map(link => "{link.trim_prefix("url(").trim_prefix("#").trim_suffix(")")}"))
      == ids
  }
}

test "a chart gives the same bytes, however its file is laid out" {
  expect picture("// Homes\n\n{houses}  Leeds=2,340\r\n") == picture("{houses}Leeds = 2340")
}

test "a value that comes out even has no partial icon" {
  expect not picture("{wedges}Leeds = 900\nYork = 0").contains("clipPath")
}

test "the title, names, values and note are written, and escaped" {
  drawn = picture("title: <Big> & small\nnote: From the census\n{wedges}Leeds = 1925.50")
  text = each("&lt;Big&gt; &amp; small", "Wedges", "Leeds", "1,925.5", "From the census")
  expect drawn.contains(">{text}</text>")
}

test "a character that XML forbids doesn't spoil the file" {
  forbidden = each("\u{0}", "\u{1b}", "\u{ffff}")
  expect picture("{wedges}a{forbidden}b = 1").contains(">a\u{fffd}b</text>")
}

test "a long label wraps, and leaves the icons their room" {
  drawn = picture("{wedges}{"word ".repeat(40)}= 925")
  expect drawn.count(">word word word") == 10
  expect drawn.count(`fill="#123"/>`) == 9 + 1  // The last is in the key.
}

test "text is set in the font that it was measured in" {
  drawn = picture("{houses}Kingston upon Hull and the East Riding of Yorkshire = 2340")
  expect attributes(drawn, "<svg ", "font-family") == ["Helvetica, Arial, sans-serif"]
  expect drawn.count("font-family") == 1
}

test "a row's icons start to the right of the widest label" {
  drawn = picture("{wedges}Leeds = 1\nNewcastle = 1")
  left = "{32 + Font.label.width("Newcastle") + 20}"
  expect attributes(drawn, "#123", "x") == [left, left, "32"]  // The last is in the key.
}

test "the key's second entry goes beside the first if it fits, and otherwise below" {
  // An entry is an icon of 40 pixels, a gap of 8, and words of 138 or 130. They're 36 apart.
  chart = "{wedges}counts: wedge homes\nblock: 1\nLeeds = 425"
  expect attributes(picture("width: 464\n{chart}"), "<g transform", "transform").last()
    == "translate(254 146)"
  expect attributes(picture("width: 463\n{chart}"), "<g transform", "transform").last()
    == "translate(32 194)"
}

test "the key gives the unit, and half of it if an icon is cut" {
  even = picture("{wedges}counts: homes\nLeeds = 900")
  expect even.contains(">= 100 homes</text>") and not even.contains("= 50")

  cut = picture("{wedges}counts: homes\nLeeds = 925")
  expect cut.contains(">= 100 homes</text>") and cut.contains(">= 50 homes</text>")
  expect cut.contains(`width="28.284271"`)  // Half a wedge is 40 / √2 pixels wide.
}

test "the key has a word for just one, and can do without any" {
  expect picture("{wedges}counts: people\nsingular: person\nLeeds = 3").contains(">= 1 person<")
  expect picture("{wedges}Leeds = 3").contains(">= 1<")
}

test "any amount but one is plural" {
  people = "{wedges}counts: people\nsingular: person\n"
  expect picture("{people}Leeds = 30").contains(">= 5 people<")
  expect picture("{people}Leeds = 0.3").contains(">= 0.1 people<")
  expect picture("{people}Leeds = 19").contains(">= 1 person<")  // This is half of the unit.
}

test "the key leaves out a half that would need a 19th decimal place" {
  drawn = picture("width: 1000\n{wedges}Leeds = 0.000000000000000049")
  expect drawn.contains(">= 0.000000000000000005<") and drawn.count(">= ") == 1
  expect drawn.count("<clipPath") == 1
}

test "the key's number stays in one piece beside a wide icon" {
  drawn = picture("""
    width: 400
    series:
    size: 272
    block: 1
    lines: 1
    outline: 0,0 1,0 1,1
    UK = 950,000
    """)
  expect drawn.contains(">1,000,000<")
}

test "every number stays in one piece, on the narrowest page that holds it" {
  var value: Amount = each(1, 3, 9, 99)
  for _ in 0..each(0..35) { value *= 10 }

  size = each(1, 40)
  width = 2 * margin + Font.small.width(amounts.format(value)) + label_gap + size
  chart = chart_file.parse("""
    width: {width}
    series:
    size: {size}
    block: 1
    lines: 1
    counts: homes
    outline: 0,0 1,0 1,1
    = {amounts.format(value)}
    """)
  words = draw(chart).split_in(ascii_set("<> ")).list()
  for number in [value] + key_amounts(panels.arrange(chart.series[0], size)) {
    expect words.has(amounts.format(number))
  }
}

const town: Str = embed "../examples/town.chart"

test "a damaged chart is drawn or refused, and never crashes" (position: u16, new_byte: u8?) {
  var damaged = copy town.bytes
  index = Int(position) % damaged.size
  if new_byte is some(byte) { damaged[index] = byte } else { damaged.truncate(index) }

  drawn = picture(damaged.utf8_lossy()) catch mistake {
    expect 1 <= mistake.line <= town.count("\n") + 1
    return
  }

  expect drawn.ends_with("</svg>\n")
}
