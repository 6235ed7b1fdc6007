import ./pictures { house_cut, key_text, paint_in, picture, sections_of }
import ./samples { homes, house, two_wines, wedges, years }

test "a series takes the unit of one below it, and its key has a half only if it needs one" {
  [earlier, later] = sections_of(years) else panic("there are two series")
  expect key_text(earlier) == ["= 100 homes"]
  expect paint_in(earlier, "width") == List.filled(14 + 1, "#c8452d")  // The last is in the key.
  expect key_text(later) == ["= 100 homes", "= 50 homes"]
  expect paint_in(later, "width")[..23].all(icon => icon == "#1f6f8b")
  expect paint_in(later, "width")[23..]
    == ["#1f6f8b to {house_cut(0.4)}, #e3e1dc", "#1f6f8b", "#1f6f8b to 16, #e3e1dc"]
}

test "a series takes the unit of one above it, and keeps its own parts, fill and key" {
  [red, white] = sections_of(two_wines) else panic("there are two series")
  expect key_text(red) == ["= 0.1"] and paint_in(red, "width").size == 15 + 1
  expect key_text(white) == ["= 0.1", "= 0.05", "Dry", "Sweet"]

  // The top half of a triangle's ink is 32 / √2 pixels high.
  (dry, sweet, half) = ("#c8452d", "#1f6f8b", "9.372583")
  icons = paint_in(white, "height")
  expect icons[..7].all(icon => icon == dry) and icons[8..20].all(icon => icon == sweet)
  expect icons[7] == "{dry} to {half}, {sweet}"
  expect icons[20..] == ["#55524d", "#55524d to {half}, #e3e1dc", dry, sweet]
}

test "each series takes the unit that the one it names chose with its own icon and lines" {
  (named_homes, named_wedges) = ("{homes}a = 2340\n", "{wedges}a = 2340\n")
  like = "series:\noutline: 0,0 1,0 0,1\nb = 400\nunit: same as"
  all = sections_of(
    "{like} Wedges\n{named_homes}{like} Homes\n{named_wedges}{like} Wedges\n{like} Homes"
  )
  expect all.map(section => key_text(section)[0])
    == ["= 500", "= 100", "= 100", "= 500", "= 500", "= 100"]
}

test "a part has the same color in series that share a unit" {
  [earlier, later] = sections_of("""
    series: 2015
    counts: homes
    unit: same as 2025
    {house}
    part: Social
    part: Market
    Leeds = 1,000 + 400
    series: 2025
    counts: homes
    {house}
    part: Social
    part: Shared
    part: Market
    Leeds = 340 + 900 + 1,100
    """)
    else panic("there are two series")
  (social, shared, market) = ("#c8452d", "#3b7a45", "#1f6f8b")
  icons = paint_in(earlier, "width")
  expect icons[..10].all(icon => icon == social) and icons[10..14].all(icon => icon == market)
  expect icons[14..] == ["#55524d", social, market]
  expect paint_in(later, "width")[24 + 2..] == [social, shared, market]
}

test "a series that's too long for the unit that it takes is refused" {
  swapped = years.replace("unit: same as 2025\n", "") + "\nunit: same as 2015"
  expect picture(swapped) fails Mistake { line: 9, .. }
  expect sections_of("{swapped}\nlines: 4").map(section => key_text(section)[0])
    == ["= 50 homes", "= 50 homes"]
}

test "a block that's too wide is reported in its own series, even if one above names it" {
  expect picture("{years}\nblock: 100") fails Mistake { line: 6, .. }
}
