import ./amounts
import ./chart_file { complaint, parse }
import ./charts { Row }
import ./samples { start, two_parts }

// Where lines end

test "a file from Windows is read" {
  expect parse("\u{feff}{start}a = 1\n".replace("\n", "\r\n")).series.size == 1
}

test "rows that were pasted with carriage returns stay apart" {
  rows = parse("{start}Leeds = 1200\rYork = 900\rHull = 3\n").series[0].rows
  expect rows.map(row => row.label) == ["Leeds", "York", "Hull"]
}

// Unicode says that a line has to end at each of these.
const endings: List<Text> = ["\n", "\r\n", "\r", "\u{b}", "\u{c}", "\u{85}", "\u{2028}", "\u{2029}"]

test "a chart is read the same, however its lines end" {
  (usual, odd) = (each(endings), each(endings))
  lines = ["title: a", "series: b", "outline: 0,0 1,0 1,1", "// c", "d = 1", "e = 2", "counts: f"]
  split = each(1..lines.size)
  text = "{lines[..split].join(usual)}{odd}{lines[split..].join(usual)}{usual}"
  expect parse(text) == parse(lines.join("\n"))
  expect complaint("{text}g = -1") == "8: icons can't show a negative number"
  expect parse(concat([text, [0xe9]])) fails Mistake { line: 8, .. }
}

// Settings

test "no setting can be given twice" {
  on_chart = each("title: a", "note: a", "width: 9")
  expect complaint("{on_chart}\n{on_chart}") == "2: `{on_chart.cut(':').0}` is set twice"
}

test "only a series' outlines, holes and parts can be given twice" {
  line = each(
    "fill: up",
    "counts: a",
    "singular: a",
    "color: #123",
    "block: 9",
    "lines: 9",
    "unit: same as a",
  )
  expect complaint("{start}{line}\n{line}") == "4: `{line.cut(':').0}` is set twice"
}

test "a line that starts with a setting is never a row" {
  expect complaint("{start}size: large = 3") == "3: expected a whole number from 1 to 10000"
  expect complaint("{start}counts: x = 3") == "1: this series has no rows"
}

test "a setting that's written with an equals sign isn't drawn as a row" {
  expect complaint("{start}size = 40\nLeeds = 12")
    == "3: `size` is a setting: write `size:` with a colon, or `Size` with a capital letter for a row"
}

// These are all the settings in the README.
const settings: List<Text> = [
  "title", "note", "width", "series", "outline", "hole", "fill", "counts", "singular", "color",
  "part", "size", "block", "lines", "unit",
]

test "no setting is taken for a row, wherever it is and whatever its value" {
  name = each(settings)
  line = "{name}{each("=", " = ", "\u{a0}=\t")}{each("40", "#abc", "Homes: 2020", "")}"
  above = each("", start)
  said = complaint("{above}{line}\n{start}a = 1")
  expect said.starts_with(
    "{above.count("\n") + 1}: `{name}` is a setting: write `{name}:` with a colon"
  )
}

// Labels

test "a label that only resembles a setting is a row's" {
  name = each(settings)
  label = each(
    name[..1].upper_ascii() + name[1..],
    name.upper_ascii(),
    "{name} of home",
    "my {name}",
    "{name}s",
    "{name} = 2",
  )
  expect parse("{start}{label} = 3").series[0].rows == [Row { label, value: 3 * amounts.one }]
}

test "the last equals sign ends a label" {
  expect parse("{start}Women (n = 412) = 63").series[0].rows
    == [Row { label: "Women (n = 412)", value: 63 * amounts.one }]
}

const bad_label =
  "a label can't hold `//`, or a colon unless it's straight after a digit, as in `Q1: Leeds`"

test "a label is refused just when it has `//`, or a colon that doesn't follow a digit" {
  // The last is an Arabic 3, which isn't one of 0 to 9.
  letters: List<Text> = ["", ":", "/", "0", "9", "x", " ", "=", "\u{663}"]
  label = "{each(letters)}{each(letters)}{each(letters)}{each("", ":", "/")}n"
  (above, numbers) = each((start, "412"), (two_parts, "400 + 12"))
  chart = "{above}{label} = {numbers}\nHull = {numbers}"
  labels: List<Text> = if label.trim().starts_with("//") {
    ["Hull"]
  } else if label.contains("//") or label.count(":") > label.count("0:") + label.count("9:") {
    expect complaint(chart) == "{above.count("\n") + 1}: {bad_label}"
    return
  } else {
    [label.trim(), "Hull"]
  }

  expect parse(chart).series[0].rows.map(row => "{row.label}") == labels
}
