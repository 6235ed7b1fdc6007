import ./shapes { Point }
import ./samples { headed, homes, start, two_parts, with_parts }
import ./amounts
import ./charts { Row, Style }

// The line and the message of the mistake in a chart file.
pub fn complaint(text: Str) -> Text {
  _ = parse(text) catch mistake { return "{mistake.line}: {mistake.message}" }
  "no complaint"
}

pub fn parts_of(parts: [Str]) -> List<Text> {
  parse(with_parts(parts)).series[0].parts.map(part => "{part.color}/{part.name}")
}

pub fn colors_in(chart: Chart) -> List<Text> {
  chart.series.flat_map(series => series.parts.map(part => "{part.color}"))
}

test "every setting is read" {
  chart = parse("""
    // Any line may be indented.
    title: Homes: built = sold
    note: From the census
    width: 600

    series: New homes
      counts: homes
      color: #A0c
      size: 20
      block: 10
      lines: 3
      outline: 0,0 4,0 4,2 0,2
      hole: 1 0.5, 2 0.5, 2 1e0
      #1 Ward 2: east = 1,200.5
      a=b=3
    """)
  expect (chart.title, chart.note, chart.width) == ("Homes: built = sold", "From the census", 600)

  [series] = chart.series else panic("there's one series")
  expect series.name == "New homes"
  expect series.style == Style { color: "#A0c", counts: "homes", block: 10, lines: 3 }
  expect (series.icon.width, series.icon.height) == (20, 10)
  expect series.icon.shapes[0].holes[0][2] == Point { x: 10, y: 5 }
  expect series.rows.map(row => "{row.label}/{amounts.format(row.value)}")
    == ["#1 Ward 2: east/1,200.5", "a=b/3"]
}

test "settings that are left out have the README's defaults" {
  chart = parse("{start}a = 1")
  series = chart.series[0]
  expect (chart.width, series.icon.width, series.style.block, series.style.lines) == (800, 32, 5, 2)
}

test "the palette starts again when it runs out" {
  colors = parse("{start}a = 1\n".repeat(7)).series.map(series => series.style.color)
  expect Set.of(colors).size == 5 and colors[5..] == colors[..2]
}

test "each series starts afresh" {
  chart = parse("{start}size: 8\nblock: 2\na = 1\n{start}size: 12\nb = 2")
  expect chart.series.map(series => series.icon.width) == [8, 12]
  expect chart.series.map(series => series.style.block) == [2, 5]
  expect chart.series[0].style.color != chart.series[1].style.color
}

test "a file from Windows is read" {
  expect parse("\u{feff}{start}a = 1\n".replace("\n", "\r\n")).series.size == 1
}

test "rows that were pasted with carriage returns stay apart" {
  rows = parse("{start}Leeds = 1200\rYork = 900\rHull = 3\n").series[0].rows
  expect rows.map(row => row.label) == ["Leeds", "York", "Hull"]
}

// Unicode says that a line has to end at each of these.
const endings: List<Text> = ["\n", "\r\n", "\r", "\u{b}", "\u{c}", "\u{85}", "\u{2028}", "\u{2029}"]

test "a chart is read the same, however its lines end" {
  (usual, odd) = (each(endings), each(endings))
  lines = ["title: a", "series: b", "outline: 0,0 1,0 1,1", "// c", "d = 1", "e = 2", "counts: f"]
  split = each(1..lines.size)
  text = "{lines[..split].join(usual)}{odd}{lines[split..].join(usual)}{usual}"
  expect parse(text) == parse(lines.join("\n"))
  expect complaint("{text}g = -1") == "8: icons can't show a negative number"
  expect parse(concat([text, [0xe9]])) fails Mistake { line: 8, .. }
}

test "a line that's out of place is reported" {
  expect complaint("") == "1: the file ends with no `series:` line"
  expect complaint("a = 1") == "1: a row needs a `series:` line above it"
  expect complaint("size: 9") == "1: `size` needs a `series:` line above it"
  expect complaint("{start}width: 9") == "3: `width` belongs above the first series"
  expect complaint("{start}size: 9\nsize: 9") == "4: `size` is set twice"
  expect complaint("{start}colour: #000") == "3: there's no setting called `colour`"
  expect complaint("{start}Leeds 12") == "3: expected `setting: value` or `label = number`"
  expect complaint("series:\nhole: 0,0 1,0 1,1") == "2: a hole needs an `outline:` above it"
}

test "no chart begins as an SVG does, so -o can't take one for an SVG" (rest: Text) {
  opening = each("<svg", "<?xml")
  expect parse("{opening}{rest} = 1\n{start}a = 1") fails Mistake { line: 1, .. }
}

test "no setting can be given twice" {
  on_chart = each("title: a", "note: a", "width: 9")
  expect complaint("{on_chart}\n{on_chart}") == "2: `{on_chart.cut(':').0}` is set twice"
}

test "only a series' outlines, holes and parts can be given twice" {
  line = each(
    "fill: up",
    "counts: a",
    "singular: a",
    "color: #123",
    "block: 9",
    "lines: 9",
    "unit: same as a",
  )
  expect complaint("{start}{line}\n{line}") == "4: `{line.cut(':').0}` is set twice"
}

test "a line that starts with a setting is never a row" {
  expect complaint("{start}size: large = 3") == "3: expected a whole number from 1 to 10000"
  expect complaint("{start}counts: x = 3") == "1: this series has no rows"
}

test "a series that can't be drawn is reported" {
  expect complaint("\n{start}") == "2: this series has no rows"
  expect complaint("series:\na = 1") == "1: this series has no `outline:`"
  expect complaint("series:\noutline: 0,0 1,1 2,2\na = 1")
    == "2: this icon has too little ink to see"
  expect complaint("{start}outline: 0,0 1,0 1,1\nhole: 2,0 3,0 3,1\na = 1")
    == "3: a hole of this outline reaches outside it, or overlaps another hole"
}

test "a hole that was copied from far across the artboard is reported" {
  expect complaint("{homes}hole: 3040,3056 3060,3056 3060,3080 3040,3080\na = 3")
    == "2: a hole of this outline reaches outside it, or overlaps another hole"
}

const missing_series =
  "this outline is apart from the series' others: is a `series:` line missing above it?"

test "a forgotten `series:` line is reported" {
  expect complaint("{start}Leeds = 2340\noutline: 50,0 90,80 10,80\nLeeds = 365")
    == "4: {missing_series}"
}

table Line | words: Str {
  series   | "series:"
  outline  | "outline: 0,0 4,0 4,2 0,2"
  hole     | "hole: 1,1 1,1 1,1"
  row      | "a = 1"
  comment  | "// a = 1"
}

test "an outline is refused just when a row parts it from another in its series" (
  drawn: List<Line>,
) {
  // Each series is finished off with whatever it lacks, and a hole needs an outline.
  var lines: List<Line> = [], parted: Int? = none
  for part in drawn.split_where(line => line is :series) {
    var body = part.filter(line => line is not :hole or part.first() == Line.outline)
    for needed in [Line.outline, Line.row] { body.push_unique(needed) }

    lines.push(:series)
    for at, line in body {
      is_parted = line is :outline
        and any row in 0..at { body[row] is :row and body[..row].has(:outline) }
      lines.push(line)
      if is_parted and parted is none { parted = lines.size }
    }
  }

  expected = if parted is some(number) { "{number}: {missing_series}" } else { "no complaint" }
  expect complaint(lines.map(line => line.words).join("\n")) == expected
}

test "a setting that's written with an equals sign isn't drawn as a row" {
  expect complaint("{start}size = 40\nLeeds = 12")
    == "3: `size` is a setting: write `size:` with a colon, or `Size` with a capital letter for a row"
}

// These are all the settings in the README.
const settings: List<Text> = [
  "title", "note", "width", "series", "outline", "hole", "fill", "counts", "singular", "color",
  "part", "size", "block", "lines", "unit",
]

test "no setting is taken for a row, wherever it is and whatever its value" {
  name = each(settings)
  line = "{name}{each("=", " = ", "\u{a0}=\t")}{each("40", "#abc", "Homes: 2020", "")}"
  above = each("", start)
  said = complaint("{above}{line}\n{start}a = 1")
  expect said.starts_with(
    "{above.count("\n") + 1}: `{name}` is a setting: write `{name}:` with a colon"
  )
}

test "a label that only resembles a setting is a row's" {
  name = each(settings)
  label = each(
    name[..1].upper_ascii() + name[1..],
    name.upper_ascii(),
    "{name} of home",
    "my {name}",
    "{name}s",
    "{name} = 2",
  )
  expect parse("{start}{label} = 3").series[0].rows == [Row { label, value: 3 * amounts.one }]
}

test "the last equals sign ends a label" {
  expect parse("{start}Women (n = 412) = 63").series[0].rows
    == [Row { label: "Women (n = 412)", value: 63 * amounts.one }]
}

const bad_label =
  "a label can't hold `//`, or a colon unless it's straight after a digit, as in `Q1: Leeds`"

test "a label is refused just when it has `//`, or a colon that doesn't follow a digit" {
  // The last is an Arabic 3, which isn't one of 0 to 9.
  letters: List<Text> = ["", ":", "/", "0", "9", "x", " ", "=", "\u{663}"]
  label = "{each(letters)}{each(letters)}{each(letters)}{each("", ":", "/")}n"
  (above, numbers) = each((start, "412"), (two_parts, "400 + 12"))
  chart = "{above}{label} = {numbers}\nHull = {numbers}"
  labels: List<Text> = if label.trim().starts_with("//") {
    ["Hull"]
  } else if label.contains("//") or label.count(":") > label.count("0:") + label.count("9:") {
    expect complaint(chart) == "{above.count("\n") + 1}: {bad_label}"
    return
  } else {
    [label.trim(), "Hull"]
  }

  expect parse(chart).series[0].rows.map(row => "{row.label}") == labels
}

test "a part that's alone, out of place or nameless is reported" {
  expect complaint(with_parts(["a"])) == "3: a series needs two or more parts, or none"
  expect complaint("part: a") == "1: `part` needs a `series:` line above it"
  expect complaint("{with_parts(["a", "b"])}\npart: c")
    == "6: a part belongs above its series' rows"
  expect complaint("series:\na = 1\npart: b\npart: c") == "3: a part belongs above its series' rows"
  expect complaint(with_parts(["a", each("", "#123", "#123 \u{a0}")])) == "4: this part has no name"
}

test "a series with parts can't have a color, and the later line is named" {
  message = "a series with parts can't have a `color:`, since each part has its own"
  expect complaint("{start}color: #123\npart: a\npart: b") == "4: {message}"
  expect complaint("{start}part: a\npart: b\ncolor: #123") == "5: {message}"
  expect complaint("{with_parts(["a", "b"])}\ncolor: #123") == "6: {message}"
}

expect complaint("unit: same as a\n{headed("a")}") == "1: `unit` needs a `series:` line above it"
