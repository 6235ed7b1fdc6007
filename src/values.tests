import ./chart_file { complaint, parse, parts_of }
import ./samples { headed, start, two_parts, with_parts }

test "a bad value is reported" {
  expect complaint("{start}a = -1") == "3: icons can't show a negative number"
  expect complaint("{start}a =") == "3: expected a number such as 1200, 1,200 or 0.75"
  expect complaint("{start}fill: down") == "3: expected `right` or `up`"
  expect complaint("{start}block: 0") == "3: expected a whole number from 1 to 10000"
  expect complaint("{start}color: url(#a)") == "3: expected a color such as #c8452d"
  expect complaint("{start}hole: 0,0 1,1") == "3: a polygon needs at least three corners"
  expect complaint("{start}hole: 0,0 1,1 2") == "3: a corner has an x but no y"

  word = each("L", "NaN", "inf", "1e999")
  expect complaint("{start}hole: 0,0 1,1 2,{word}") == "3: `{word}` isn't a coordinate"
}

test "a measure is a whole number from 1 to 10,000" {
  expect parse("width: 10000\n{start}size: 1\na = 1").width == 10_000

  number = each("10001", "10,001", "999999999999999999", "-1", "2.5", "1,5", "")
  expect complaint("{start}lines: {number}") == "3: expected a whole number from 1 to 10000"
}

expect parse("width: 1,200\n{start}a = 1").width == 1200

// Colors

test "a color is three or six hex digits" {
  color = each("#12", "#1234", "#12345", "#1234567", "#12g", "123")
  expect complaint("{start}color: {color}") == "3: expected a color such as #c8452d"
}

const too_pale =
  "this color is too pale to show where an icon is cut: its red, green or blue has to be below d0"

test "a color that hides the cut is reported" {
  expect complaint("{start}color: {each("#e0e0e0", "#fff", "#ddd", "#D0D0D0")}\nLeeds = 7")
    == "3: {too_pale}"
}

// `levels` has the digits for red, green and blue. `pale` has those that stand for d0 or more.
fn check_color(levels: [Text], pale: [Text]) {
  digits = levels.join("")
  color = "#{each(digits, digits.upper_ascii())}"
  chart = "{start}color: {color}\na = 1"
  if pale.has(levels[0]) and pale.has(levels[1]) and pale.has(levels[2]) {
    expect complaint(chart) == "3: {too_pale}"
  } else {
    expect parse(chart).series[0].style.color == color
  }
}

test "a color of six digits is refused just when it's pale in red, green and blue" {
  pale: List<Text> = ["d0", "e3", "ff"]
  levels = pale + ["00", "9f", "cf"]
  check_color([each(levels), each(levels), each(levels)], pale)
}

test "so is a color of three digits" {
  pale: List<Text> = ["d", "e", "f"]
  levels = pale + ["0", "9", "c"]
  check_color([each(levels), each(levels), each(levels)], pale)
}

expect complaint("{start}color: #ffd700\na = 1") == "no complaint"

// Parts and units

test "a part has a name, after a color if it starts with #" {
  expect parts_of(["#123 Social rent", "#456\u{a0}\t#1 Ward: a = 3", "Flat #789"])
    == ["#123/Social rent", "#456/#1 Ward: a = 3", "#c8452d/Flat #789"]
}

test "a part's color is checked as a series' is" {
  expect complaint(with_parts(["a", "#e0e0e0 b"])) == "4: {too_pale}"
  expect complaint(with_parts(["a", each("#1 Ward", "#123b", "# b", "#12g b")]))
    == "4: expected a color such as #c8452d"
}

test "a unit that isn't `same as` and a heading is reported" {
  value =
    each("100", "", "a", "same", "same as", "same as \u{a0}", "same asa", "Same as a", "a = 3")
  expect complaint(headed("a") + headed("") + headed("b", "unit: {value}"))
    == "10: expected `same as` and another series' heading"
}

// The numbers of a split row

test "a split row has a number for each part, and their exact sum" {
  plus = each("+", " + ", "\u{a0}+\t")
  [row] = parse("{two_parts}65+ = 1,200.1{plus}0.2").series[0].rows else panic("there's one row")
  expect row.label == "65+" and amounts.format(row.value) == "1,200.3"
  expect row.parts.map(number => amounts.format(number)) == ["1,200.1", "0.2"]
}

test "a row with the wrong count of numbers is reported" {
  expect complaint("{two_parts}c = 1 + 2\nd = {each("3", "", "1 + 2 + 3", "+1 + 2")}")
    == "6: expected 2 numbers: one for each part, joined by `+`"
  expect complaint("{two_parts}c = 1 + 2\n{start}d = {each("1 + 2", "+1", "1+")}")
    == "8: a `+` needs `part:` lines above its series' rows"
}

expect complaint("{start}65+ = 3") == "no complaint"

test "each of a row's numbers is read as any other is" {
  expect complaint("{two_parts}c = 3 + -1") == "5: icons can't show a negative number"
  expect complaint("{two_parts}c = {each("1 +", "+ 1", "1,5 + 1")}")
    == "5: expected a number such as 1200, 1,200 or 0.75"
}

test "a total has at most 18 digits before its point" {
  message = "a row's total can have at most 18 digits before its point"
  nines = "999,999,999,999,999,999"
  expect parse("{two_parts}c = {nines} + 0.999999999999999999").series[0].rows[0].value
    == amounts.limit - 1
  expect complaint("{two_parts}c = {nines}.5 + 0.5") == "5: {message}"

  // These would add up to more than an i128 holds.
  many = List.filled_by(200, at => "part: #{at.hex(6)} {at}\n").join("")
  expect complaint("{start}{many}c = {nines}{" + {nines}".repeat(199)}") == "203: {message}"
}
