import ./chart_file
import ./page { page_width }
import ./pictures { attributes, key_text, paint_in, picture, sections_of }
import ./samples { split_homes, split_wedges, split_wine, wedges }
import ./units

// What it says

test "the key gives the unit, and half of it if an icon is cut" {
  even = picture("{wedges}counts: homes\nLeeds = 900")
  expect even.contains(">= 100 homes</text>") and not even.contains("= 50")

  cut = picture("{wedges}counts: homes\nLeeds = 925")
  expect cut.contains(">= 100 homes</text>") and cut.contains(">= 50 homes</text>")
  expect cut.contains(`width="28.284271"`)  // Half a wedge is 40 / √2 pixels wide.
}

test "the key has a word for just one, and can do without any" {
  expect picture("{wedges}counts: people\nsingular: person\nLeeds = 3").contains(">= 1 person<")
  expect picture("{wedges}Leeds = 3").contains(">= 1<")
}

test "any amount but one is plural" {
  people = "{wedges}counts: people\nsingular: person\n"
  expect picture("{people}Leeds = 30").contains(">= 5 people<")
  expect picture("{people}Leeds = 0.3").contains(">= 0.1 people<")
  expect picture("{people}Leeds = 19").contains(">= 1 person<")  // This is half of the unit.
}

test "the key leaves out a half that would need a 19th decimal place" {
  drawn = picture("width: 1000\n{wedges}Leeds = 0.000000000000000049")
  expect drawn.contains(">= 0.000000000000000005<") and drawn.count(">= ") == 1
  expect drawn.count("<clipPath") == 1
}

test "the key has a gray unit and half, and then each part" {
  drawn = picture(split_homes)
  expect key_text(drawn) == ["= 100 homes", "= 50 homes", "Social", "Shared", "Market"]
  expect paint_in(drawn, "width")[29..]
    == ["#55524d", "#55524d to 16, #e3e1dc", "#1f6f8b", "#c8452d", "#3b7a45"]
}

test "the key has a half just when an icon is partial or divided" {
  expect key_text(picture(split_wine)) == ["= 1", "= 0.5", "White wine", "Red wine"]
  expect key_text(picture("{split_wedges}a = 200 + 0 + 725")) == ["= 100", "= 50", "a", "b", "c"]
  expect key_text(picture("{split_wedges}a = 200 + 0 + 700")) == ["= 100", "a", "b", "c"]
  expect key_text(picture("{split_wedges}a = 0 + 0 + 0")) == ["= 1", "a", "b", "c"]
}

// Where it goes

test "the key's second entry goes beside the first if it fits, and otherwise below" {
  // An entry is an icon of 40 pixels, a gap of 8, and words of 138 or 130. They're 36 apart.
  chart = "{wedges}counts: wedge homes\nblock: 1\nLeeds = 425"
  expect attributes(picture("width: 464\n{chart}"), "<g transform", "transform").last()
    == "translate(254 146)"
  expect attributes(picture("width: 463\n{chart}"), "<g transform", "transform").last()
    == "translate(32 194)"
}

test "the key's number stays in one piece beside a wide icon" {
  drawn = picture("""
    width: 400
    series:
    size: 272
    block: 1
    lines: 1
    outline: 0,0 1,0 1,1
    UK = 950,000
    """)
  expect drawn.contains(">1,000,000<")
}

test "every number stays in one piece, on the narrowest page that holds it" {
  var value: Amount = each(1, 3, 9, 99)
  for _ in 0..each(0..35) { value *= 10 }

  size = each(1, 40)
  chart = chart_file.parse("""
    width: {page_width(amounts.format(value), room: size)}
    series:
    size: {size}
    block: 1
    lines: 1
    counts: homes
    outline: 0,0 1,0 1,1
    = {amounts.format(value)}
    """)
  words = page.draw(chart).split_in(ascii_set("<> ")).list()
  for number in [value] + key_amounts(panels.arrange(chart.series[0], size)) {
    expect words.has(amounts.format(number))
  }
}

test "the half of a divided icon stays in one piece, on the narrowest page that holds it" {
  var total: Amount = 10
  for _ in 0..each(0..35) { total *= 10 }

  // The total is one icon, so the half has a digit that no value has.
  size = 200
  drawn = picture("""
    width: {page_width(amounts.format(total), room: size)}
    series:
    size: {size}
    block: 1
    lines: 1
    outline: 0,0 1,0 1,1
    part: a
    part: b
    = {amounts.format(total / 2)} + {amounts.format(total / 2)}
    """)
  expect key_text(drawn).any(line => line.words().has(amounts.format(total / 2)))
}

test "a taken unit and its half stay in one piece, on the narrowest page that holds them" {
  var value: Amount = each(10, 30, 90)
  for _ in 0..each(0..35) { value *= 10 }

  // The first series' own value is short, and its icon leaves its key the least room.
  (short, size) = (min(value, amounts.one), 200)
  rest = "size: {size}\nblock: 1\nlines: 1\noutline: 0,0 1,0 1,1\n"
  [first, second] = sections_of("""
    width: {page_width(amounts.format(value), room: size)}
    series:
    unit: same as a
    {rest}= {amounts.format(short)}
    series: a
    {rest}= {amounts.format(value)}
    """)
    else panic("there are two series")
  unit = units.choose([value], 1)
  numbers: List<Amount> = if short == unit { [unit] } else { [unit, unit / 2] }
  expect numbers_in_key(first) == numbers.map(number => amounts.format(number))
  expect numbers_in_key(second)[0] == amounts.format(unit)
}

fn numbers_in_key(drawn: Str) -> List<Text> {
  key_text(drawn).join(" ").words().filter(word => word != "=").map(word => "{word}")
}
