import random
import ./colors { full_spelling }
import ./samples { homes }

const start = "series: Homes\noutline: 0,0 4,0 4,2 0,2\n"

test "every setting is read" {
  chart = parse("""
    // Any line may be indented.
    title: Homes: built = sold
    note: From the census
    width: 600

    series: New homes
      counts: homes
      color: #A0c
      size: 20
      block: 10
      lines: 3
      outline: 0,0 4,0 4,2 0,2
      hole: 1 0.5, 2 0.5, 2 1e0
      #1 Ward 2: east = 1,200.5
      a=b=3
    """)
  expect (chart.title, chart.note, chart.width) == ("Homes: built = sold", "From the census", 600)

  [series] = chart.series else panic("there's one series")
  expect series.name == "New homes"
  expect series.style == Style { color: "#A0c", counts: "homes", block: 10, lines: 3 }
  expect (series.icon.width, series.icon.height) == (20, 10)
  expect series.icon.shapes[0].holes[0][2] == Point { x: 10, y: 5 }
  expect series.rows.map(row => "{row.label}/{amounts.format(row.value)}")
    == ["#1 Ward 2: east/1,200.5", "a=b/3"]
}

test "settings that are left out have the README's defaults" {
  chart = parse("{start}a = 1")
  series = chart.series[0]
  expect (chart.width, series.icon.width, series.style.block, series.style.lines) == (800, 32, 5, 2)
}

test "the palette starts again when it runs out" {
  colors = parse("{start}a = 1\n".repeat(7)).series.map(series => series.style.color)
  expect Set.of(colors).size == 5 and colors[5..] == colors[..2]
}

test "each series starts afresh" {
  chart = parse("{start}size: 8\nblock: 2\na = 1\n{start}size: 12\nb = 2")
  expect chart.series.map(series => series.icon.width) == [8, 12]
  expect chart.series.map(series => series.style.block) == [2, 5]
  expect chart.series[0].style.color != chart.series[1].style.color
}

test "a file from Windows is read" {
  expect parse("\u{feff}{start}a = 1\n".replace("\n", "\r\n")).series.size == 1
}

test "rows that were pasted with carriage returns stay apart" {
  rows = parse("{start}Leeds = 1200\rYork = 900\rHull = 3\n").series[0].rows
  expect rows.map(row => row.label) == ["Leeds", "York", "Hull"]
}

fn complaint(text: Str) -> Text {
  _ = parse(text) catch mistake { return "{mistake.line}: {mistake.message}" }
  "no complaint"
}

// Unicode says that a line has to end at each of these.
const endings: List<Text> = ["\n", "\r\n", "\r", "\u{b}", "\u{c}", "\u{85}", "\u{2028}", "\u{2029}"]

test "a chart is read the same, however its lines end" {
  (usual, odd) = (each(endings), each(endings))
  lines = ["title: a", "series: b", "outline: 0,0 1,0 1,1", "// c", "d = 1", "e = 2", "counts: f"]
  split = each(1..lines.size)
  text = "{lines[..split].join(usual)}{odd}{lines[split..].join(usual)}{usual}"
  expect parse(text) == parse(lines.join("\n"))
  expect complaint("{text}g = -1") == "8: icons can't show a negative number"
  expect parse(concat([text, [0xe9]])) fails Mistake { line: 8, .. }
}

test "a line that's out of place is reported" {
  expect complaint("") == "1: the file ends with no `series:` line"
  expect complaint("a = 1") == "1: a row needs a `series:` line above it"
  expect complaint("size: 9") == "1: `size` needs a `series:` line above it"
  expect complaint("{start}width: 9") == "3: `width` belongs above the first series"
  expect complaint("{start}size: 9\nsize: 9") == "4: `size` is set twice"
  expect complaint("{start}colour: #000") == "3: there's no setting called `colour`"
  expect complaint("{start}Leeds 12") == "3: expected `setting: value` or `label = number`"
  expect complaint("series:\nhole: 0,0 1,0 1,1") == "2: a hole needs an `outline:` above it"
}

test "no chart begins as an SVG does, so -o can't take one for an SVG" (rest: Text) {
  opening = each("<svg", "<?xml")
  expect parse("{opening}{rest} = 1\n{start}a = 1") fails Mistake { line: 1, .. }
}

test "no setting can be given twice" {
  on_chart = each("title: a", "note: a", "width: 9")
  expect complaint("{on_chart}\n{on_chart}") == "2: `{on_chart.cut(':').0}` is set twice"
}

test "only a series' outlines, holes and parts can be given twice" {
  line = each(
    "fill: up",
    "counts: a",
    "singular: a",
    "color: #123",
    "block: 9",
    "lines: 9",
    "unit: same as a",
  )
  expect complaint("{start}{line}\n{line}") == "4: `{line.cut(':').0}` is set twice"
}

test "a line that starts with a setting is never a row" {
  expect complaint("{start}size: large = 3") == "3: expected a whole number from 1 to 10000"
  expect complaint("{start}counts: x = 3") == "1: this series has no rows"
}

test "a color is three or six hex digits" {
  color = each("#12", "#1234", "#12345", "#1234567", "#12g", "123")
  expect complaint("{start}color: {color}") == "3: expected a color such as #c8452d"
}

test "a measure is a whole number from 1 to 10,000" {
  expect parse("width: 10000\n{start}size: 1\na = 1").width == 10_000

  number = each("10001", "10,001", "999999999999999999", "-1", "2.5", "1,5", "")
  expect complaint("{start}lines: {number}") == "3: expected a whole number from 1 to 10000"
}

expect parse("width: 1,200\n{start}a = 1").width == 1200

test "a bad value is reported" {
  expect complaint("{start}a = -1") == "3: icons can't show a negative number"
  expect complaint("{start}a =") == "3: expected a number such as 1200, 1,200 or 0.75"
  expect complaint("{start}fill: down") == "3: expected `right` or `up`"
  expect complaint("{start}block: 0") == "3: expected a whole number from 1 to 10000"
  expect complaint("{start}color: url(#a)") == "3: expected a color such as #c8452d"
  expect complaint("{start}hole: 0,0 1,1") == "3: a polygon needs at least three corners"
  expect complaint("{start}hole: 0,0 1,1 2") == "3: a corner has an x but no y"

  word = each("L", "NaN", "inf", "1e999")
  expect complaint("{start}hole: 0,0 1,1 2,{word}") == "3: `{word}` isn't a coordinate"
}

test "a series that can't be drawn is reported" {
  expect complaint("\n{start}") == "2: this series has no rows"
  expect complaint("series:\na = 1") == "1: this series has no `outline:`"
  expect complaint("series:\noutline: 0,0 1,1 2,2\na = 1")
    == "2: this icon has too little ink to see"
  expect complaint("{start}outline: 0,0 1,0 1,1\nhole: 2,0 3,0 3,1\na = 1")
    == "3: a hole of this outline reaches outside it, or overlaps another hole"
}

test "a hole that was copied from far across the artboard is reported" {
  expect complaint("{homes}hole: 3040,3056 3060,3056 3060,3080 3040,3080\na = 3")
    == "2: a hole of this outline reaches outside it, or overlaps another hole"
}

const missing_series =
  "this outline is apart from the series' others: is a `series:` line missing above it?"

test "a forgotten `series:` line is reported" {
  expect complaint("{start}Leeds = 2340\noutline: 50,0 90,80 10,80\nLeeds = 365")
    == "4: {missing_series}"
}

table Line | words: Str {
  series   | "series:"
  outline  | "outline: 0,0 4,0 4,2 0,2"
  hole     | "hole: 1,1 1,1 1,1"
  row      | "a = 1"
  comment  | "// a = 1"
}

test "an outline is refused just when a row parts it from another in its series" (
  drawn: List<Line>,
) {
  // Each series is finished off with whatever it lacks, and a hole needs an outline.
  var lines: List<Line> = [], parted: Int? = none
  for part in drawn.split_where(line => line is :series) {
    var body = part.filter(line => line is not :hole or part.first() == Line.outline)
    for needed in [Line.outline, Line.row] { body.push_unique(needed) }

    lines.push(:series)
    for at, line in body {
      is_parted = line is :outline
        and any row in 0..at { body[row] is :row and body[..row].has(:outline) }
      lines.push(line)
      if is_parted and parted is none { parted = lines.size }
    }
  }

  expected = if parted is some(number) { "{number}: {missing_series}" } else { "no complaint" }
  expect complaint(lines.map(line => line.words).join("\n")) == expected
}

test "a setting that's written with an equals sign isn't drawn as a row" {
  expect complaint("{start}size = 40\nLeeds = 12")
    == "3: `size` is a setting: write `size:` with a colon, or `Size` with a capital letter for a row"
}

// These are all the settings in the README.
const settings: List<Text> = [
  "title", "note", "width", "series", "outline", "hole", "fill", "counts", "singular", "color",
  "part", "size", "block", "lines", "unit",
]

test "no setting is taken for a row, wherever it is and whatever its value" {
  name = each(settings)
  line = "{name}{each("=", " = ", "\u{a0}=\t")}{each("40", "#abc", "Homes: 2020", "")}"
  above = each("", start)
  said = complaint("{above}{line}\n{start}a = 1")
  expect said.starts_with(
    "{above.count("\n") + 1}: `{name}` is a setting: write `{name}:` with a colon"
  )
}

test "a label that only resembles a setting is a row's" {
  name = each(settings)
  label = each(
    name[..1].upper_ascii() + name[1..],
    name.upper_ascii(),
    "{name} of home",
    "my {name}",
    "{name}s",
    "{name} = 2",
  )
  expect parse("{start}{label} = 3").series[0].rows == [Row { label, value: 3 * amounts.one }]
}

test "the last equals sign ends a label" {
  expect parse("{start}Women (n = 412) = 63").series[0].rows
    == [Row { label: "Women (n = 412)", value: 63 * amounts.one }]
}

const bad_label =
  "a label can't hold `//`, or a colon unless it's straight after a digit, as in `Q1: Leeds`"

test "a label is refused just when it has `//`, or a colon that doesn't follow a digit" {
  // The last is an Arabic 3, which isn't one of 0 to 9.
  letters: List<Text> = ["", ":", "/", "0", "9", "x", " ", "=", "\u{663}"]
  label = "{each(letters)}{each(letters)}{each(letters)}{each("", ":", "/")}n"
  (above, numbers) = each((start, "412"), (two_parts, "400 + 12"))
  chart = "{above}{label} = {numbers}\nHull = {numbers}"
  labels: List<Text> = if label.trim().starts_with("//") {
    ["Hull"]
  } else if label.contains("//") or label.count(":") > label.count("0:") + label.count("9:") {
    expect complaint(chart) == "{above.count("\n") + 1}: {bad_label}"
    return
  } else {
    [label.trim(), "Hull"]
  }

  expect parse(chart).series[0].rows.map(row => "{row.label}") == labels
}

const too_pale =
  "this color is too pale to show where an icon is cut: its red, green or blue has to be below d0"

test "a color that hides the cut is reported" {
  expect complaint("{start}color: {each("#e0e0e0", "#fff", "#ddd", "#D0D0D0")}\nLeeds = 7")
    == "3: {too_pale}"
}

// `levels` has the digits for red, green and blue. `pale` has those that stand for d0 or more.
fn check_color(levels: [Text], pale: [Text]) {
  digits = levels.join("")
  color = "#{each(digits, digits.upper_ascii())}"
  chart = "{start}color: {color}\na = 1"
  if pale.has(levels[0]) and pale.has(levels[1]) and pale.has(levels[2]) {
    expect complaint(chart) == "3: {too_pale}"
  } else {
    expect parse(chart).series[0].style.color == color
  }
}

test "a color of six digits is refused just when it's pale in red, green and blue" {
  pale: List<Text> = ["d0", "e3", "ff"]
  levels = pale + ["00", "9f", "cf"]
  check_color([each(levels), each(levels), each(levels)], pale)
}

test "so is a color of three digits" {
  pale: List<Text> = ["d", "e", "f"]
  levels = pale + ["0", "9", "c"]
  check_color([each(levels), each(levels), each(levels)], pale)
}

expect complaint("{start}color: #ffd700\na = 1") == "no complaint"

// A series whose first `part:` is on line 3, and which has one row.
fn with_parts(parts: [Str]) -> Text {
  "{start}{parts.map(part => "part: {part}\n").join("")}a = 1{" + 1".repeat(parts.size - 1)}"
}

fn parts_of(parts: [Str]) -> List<Text> {
  parse(with_parts(parts)).series[0].parts.map(part => "{part.color}/{part.name}")
}

test "a part has a name, after a color if it starts with #" {
  expect parts_of(["#123 Social rent", "#456\u{a0}\t#1 Ward: a = 3", "Flat #789"])
    == ["#123/Social rent", "#456/#1 Ward: a = 3", "#c8452d/Flat #789"]
}

test "a part with no color takes the first that no other part names or has taken" {
  expect parts_of(["#1f6f8b a", "b", "c"]) == ["#1f6f8b/a", "#c8452d/b", "#3b7a45/c"]
  expect parts_of(["a", "#C8452D b"]) == ["#1f6f8b/a", "#C8452D/b"]
  expect parts_of(["a", "b", "c", "d", "e", "#000 f"]).map(part => "{part.cut('/').0}")
    == ["#c8452d", "#1f6f8b", "#3b7a45", "#b9801a", "#6b4c8a", "#000"]
}

test "each series has parts of its own, and they don't change another's color" {
  split = with_parts(["a", "#123 b"])
  [first, plain, last] =
    parse("{split}\n{start}a = 1\n{split}").series else panic("there are three")
  expect first.parts == last.parts and plain.parts.is_empty() and plain.style.color == "#1f6f8b"
}

test "a part that finds no color left is reported" {
  message = "the palette has no color left for this part: give it one, as in `part: #333 Name`"
  expect complaint(with_parts(["a", "b", "c", "d", "e", "f", "g"])) == "8: {message}"
  expect complaint(with_parts(["a", "b", "c", "d", "e", "#3B7A45 f"])) == "7: {message}"
}

test "a part that's alone, out of place or nameless is reported" {
  expect complaint(with_parts(["a"])) == "3: a series needs two or more parts, or none"
  expect complaint("part: a") == "1: `part` needs a `series:` line above it"
  expect complaint("{with_parts(["a", "b"])}\npart: c")
    == "6: a part belongs above its series' rows"
  expect complaint("series:\na = 1\npart: b\npart: c") == "3: a part belongs above its series' rows"
  expect complaint(with_parts(["a", each("", "#123", "#123 \u{a0}")])) == "4: this part has no name"
}

test "a part's color is checked as a series' is" {
  expect complaint(with_parts(["a", "#e0e0e0 b"])) == "4: {too_pale}"
  expect complaint(with_parts(["a", each("#1 Ward", "#123b", "# b", "#12g b")]))
    == "4: expected a color such as #c8452d"
}

test "two parts can't have one name or one color, however it's spelled" {
  name = each("Café noir", "#123 Café noir", "Café \t noir", "Cafe\u{301} noir")
  expect complaint(with_parts(["Café noir", "b", name]))
    == "5: another part of this series has this name"
  expect complaint(with_parts(["#c33 a", "b", "{each("#c33", "#C33", "#CC3333")} c"]))
    == "5: another part of this series has this color"
}

expect parts_of(["#c33 a", "#cc3334 A", "#c33000 b"]).size == 3

test "a series with parts can't have a color, and the later line is named" {
  message = "a series with parts can't have a `color:`, since each part has its own"
  expect complaint("{start}color: #123\npart: a\npart: b") == "4: {message}"
  expect complaint("{start}part: a\npart: b\ncolor: #123") == "5: {message}"
  expect complaint("{with_parts(["a", "b"])}\ncolor: #123") == "6: {message}"
}

const two_parts = "{start}part: a\npart: b\n"

test "a split row has a number for each part, and their exact sum" {
  plus = each("+", " + ", "\u{a0}+\t")
  [row] = parse("{two_parts}65+ = 1,200.1{plus}0.2").series[0].rows else panic("there's one row")
  expect row.label == "65+" and amounts.format(row.value) == "1,200.3"
  expect row.parts.map(number => amounts.format(number)) == ["1,200.1", "0.2"]
}

test "a row with the wrong count of numbers is reported" {
  expect complaint("{two_parts}c = 1 + 2\nd = {each("3", "", "1 + 2 + 3", "+1 + 2")}")
    == "6: expected 2 numbers: one for each part, joined by `+`"
  expect complaint("{two_parts}c = 1 + 2\n{start}d = {each("1 + 2", "+1", "1+")}")
    == "8: a `+` needs `part:` lines above its series' rows"
}

expect complaint("{start}65+ = 3") == "no complaint"

test "each of a row's numbers is read as any other is" {
  expect complaint("{two_parts}c = 3 + -1") == "5: icons can't show a negative number"
  expect complaint("{two_parts}c = {each("1 +", "+ 1", "1,5 + 1")}")
    == "5: expected a number such as 1200, 1,200 or 0.75"
}

test "a total has at most 18 digits before its point" {
  message = "a row's total can have at most 18 digits before its point"
  nines = "999,999,999,999,999,999"
  expect parse("{two_parts}c = {nines} + 0.999999999999999999").series[0].rows[0].value
    == amounts.limit - 1
  expect complaint("{two_parts}c = {nines}.5 + 0.5") == "5: {message}"

  // These would add up to more than an i128 holds.
  many = List.filled_by(200, at => "part: #{at.hex(6)} {at}\n").join("")
  expect complaint("{start}{many}c = {nines}{" + {nines}".repeat(199)}") == "203: {message}"
}

// A series of four lines, of which `setting` is the second.
fn headed(heading: Str, setting: Str = "") -> Text {
  "series: {heading}\n{setting}\noutline: 0,0 4,0 4,2 0,2\na = 1\n"
}

fn links_in(all: [Text]) -> List<SameAs?> {
  parse(all.join("")).series.map(series => series.same_as)
}

test "a series may be named from above and below, by several others" {
  expect links_in([headed("a", "unit: same as b"), headed("b"), headed("c") + "unit: same as b"])
    == [SameAs { line: 2, series: 1 }, none, SameAs { line: 13, series: 1 }]
}

test "a heading matches by its words, however they're spaced" {
  spellings: List<Text> = ["Café noir", "Café \t noir", "Café\u{a0}noir", "Cafe\u{301} noir"]
  setting = "unit:{each("same as ", " same \t as\u{a0} ")}{each(spellings)}"
  expect links_in([headed(each(spellings)), headed("b", setting)])[1]
    == SameAs { line: 6, series: 0 }
}

test "a heading may look like anything else" {
  heading = each("100", "same as b", "Women (n = 412)", "size: 3", "// a")
  expect links_in([headed(heading), headed("b", "unit: same as {heading}")])[1]?.series == 0
}

test "a unit that isn't `same as` and a heading is reported" {
  value =
    each("100", "", "a", "same", "same as", "same as \u{a0}", "same asa", "Same as a", "a = 3")
  expect complaint(headed("a") + headed("") + headed("b", "unit: {value}"))
    == "10: expected `same as` and another series' heading"
}

test "a heading that no series has is reported" {
  heading = each("new homes", "New", "Newhomes", "New homes 2", "homes New")
  expect complaint(headed("New homes") + headed("b", "unit: same as {heading}"))
    == "6: no series has the heading `{heading}`"
}

test "a heading that two series have is reported, but only if it's named" {
  twins = headed("New homes") + headed("New  homes")
  message = "more than one series has the heading `New homes`"
  expect complaint(twins + headed("b", "unit: same as New homes")) == "10: {message}"
  expect complaint(headed("New homes") + headed("New homes", "unit: same as New homes"))
    == "6: {message}"
  expect complaint(twins + headed("a") + headed("b", "unit: same as a")) == "no complaint"
}

test "a series can't name itself, or one that has a `unit:` too" {
  expect complaint(headed("a", "unit: same as a")) == "2: a series can't take its own unit"

  (a, b, c) = (headed("a"), headed("b", "unit: same as a"), headed("c", "unit: same as b"))
  message = "`b` has a `unit:` too: name a series that has none"
  expect complaint(a + b + c) == "10: {message}"
  expect complaint(c + b + a) == "2: {message}"
  expect complaint(headed("a", "unit: same as b") + b) == "2: {message}"
}

expect complaint("unit: same as a\n{headed("a")}") == "1: `unit` needs a `series:` line above it"

// A series of six lines, or more if it has over two parts, that takes the unit of `all`.
fn taker(parts: [Str]) -> Text { "{with_parts(parts)}\nunit: same as all\n" }

test "a part takes the first color that's written for its name, and a written one stands" {
  named = headed("all", "color: #c8452d")  // This isn't a part's, so it stays in the palette.
  chart = parse(taker(["a", "b"]) + taker(["#100 b", "c"]) + named + taker(["#200 b", "a"]))
  expect colors_in(chart) == ["#c8452d", "#100", "#100", "#1f6f8b", "#200", "#c8452d"]
}

test "a part can't take a color that another in its series has taken" {
  others = taker(["#c33 a", "c"]) + taker(["#CC3333 b", "c"]) + headed("all")
  expect complaint(taker(["a", "b"]) + others)
    == "4: this part would take #CC3333 from a series that shares its unit, but another "
      + "part of this series has that color: give it one, as in `part: #333 Name`"
}

// Charts with few names and colors, so that their series often have the same ones. Each name has a
// second spelling, and so have two of the colors, of which one is in the palette.
table Name | plain: Str | respelled: Str {
  cafe     | "Café"     | "Cafe\u{301}"
  social   | "To let"   | "To \t let"
  small    | "to let"   | "to\u{a0}let"
  five     | "Under 5"  | "Under  5"
  six      | "Under 6"  | "Under  6"
  seven    | "Under 7"  | "Under  7"
}

table Paint  | written: Str | full: Str {
  short_red  | "#c33"       | "#cc3333"
  long_red   | "#CC3333"    | "#cc3333"
  black      | "#000"       | "#000000"
  blue       | "#1f6f8b"    | "#1f6f8b"
  blue_again | "#1F6F8B"    | "#1f6f8b"
}

data PartPlan { name: Name, is_respelled: Bool, paint: Paint? }

// One series of each family is named by the others.
type Family = first | second | alone
data SeriesPlan { family: Family, is_named: Bool, parts: [PartPlan?; 5] }

// A `part:` line. `group` is the position of the series that chooses its series' unit.
data PartLine { line: Int, series: Int, group: Int, name: Name, paint: Paint? }

// Returns a chart file that has no mistake but perhaps in its colors, and its `part:` lines.
fn planned_chart(plans: [SeriesPlan]) -> (Text, List<PartLine>) {
  var lines = List<Text>(), part_lines = List<PartLine>()
  for series, plan in plans {
    named = plans.find_where(other => other.family == plan.family and other.is_named)
    group = if plan.family is :alone { series } else { named else series }
    lines.append(["series: {series}", "outline: 0,0 4,0 4,2"])

    var parts = List<PartPlan>()
    for part in plan.parts.filter_map(part => part) {
      if parts.any(other => other.name == part.name) { continue }
      is_repeat = parts.any(other => other.paint?.full == part.paint?.full)
      parts.push(PartPlan { ..part, paint: if is_repeat { none } else { part.paint } })
    }

    if parts.size == 1 { parts.clear() }
    for part in parts {
      name = if part.is_respelled { part.name.respelled } else { part.name.plain }
      lines.push("part: {part.paint?.written else ""} {name}")
      part_lines.push(PartLine {
        line: lines.size,
        series,
        group,
        name: part.name,
        paint: part.paint,
      })
    }

    lines.push("a = 1{" + 1".repeat(max(parts.size - 1, 0))}")
    if group != series { lines.push("unit: same as {group}") }
  }

  (lines.join("\n"), part_lines)
}

data Colored { part: PartLine, written: Text, full: Text }
data LeftWithout { line: Int }

// The model, which follows the README's words, and searches the whole file for each part.
fn model_colors(parts: [PartLine]) -> List<Text> {
  five: List<Text> = ["#c8452d", "#1f6f8b", "#3b7a45", "#b9801a", "#6b4c8a"]
  written = parts.filter_map(part => part.paint.map(paint => Colored {
    part,
    written: paint.written,
    full: paint.full,
  }))

  var taken = List<Colored>(), colors = List<Text>()
  for part in parts {
    if part.paint is some(paint) {
      colors.push(paint.written)
      continue
    }

    others = (written + taken).filter(other => other.part.group == part.group)
    color = if others.first_where(other => other.part.name == part.name) is some(namesake) {
      Colored { ..namesake, part }
    } else {
      spare = five.first_where(color => others.all(other => other.full != color))
        else fail LeftWithout { line: part.line }
      Colored { part, written: spare, full: spare }
    }

    if others.any(other => other.part.series == part.series and other.full == color.full) {
      fail LeftWithout { line: part.line }
    }

    colors.push(color.written)
    taken.push(color)
  }

  colors
}

fn colors_in(chart: Chart) -> List<Text> {
  chart.series.flat_map(series => series.parts.map(part => "{part.color}"))
}

fn check_against_model(plans: [SeriesPlan]) {
  (text, parts) = planned_chart(plans)
  expected = model_colors(parts) catch left_without {
    expect complaint(text).starts_with("{left_without.line}: ")
    return
  }

  expect colors_in(parse(text)) == expected
}

test "parts are colored, or refused, as the model says" (plans: [SeriesPlan; 5]) {
  check_against_model(plans)
}

// Generated plans lean small, and seldom use up the palette or write two colors for one name.
test "so are those of crowded charts" {
  var rng = random.new(each(0..300))
  written_share = rng.below(6)  // in tenths
  var plans = List<SeriesPlan>()
  for _ in 0..4 {
    family: Family = if rng.below(4) > 0 { :first } else { :second }
    var plan = SeriesPlan { family, is_named: rng.below(2) == 0, parts: [none; 5] }
    for edit part in plan.parts {
      paint = Paint.all[rng.below(Paint.all.size)]
      part = PartPlan {
        name: Name.all[rng.below(Name.all.size)],
        is_respelled: rng.below(2) == 0,
        paint: if rng.below(10) < written_share { paint } else { none },
      }
    }

    plans.push(plan)
  }

  check_against_model(plans)
}

test "a reader can follow a color through series that share a unit" (plans: [SeriesPlan; 3]) {
  (text, parts) = planned_chart(plans)
  colors = colors_in(parse(text) catch _ { return }).map(color => full_spelling(color))
  for at, part in parts {
    group = parts.filter(other => other.group == part.group)
    written = group.filter(other => other.name == part.name).filter_map(other => other.paint?.full)
    for earlier, other in parts[..at] {
      if other.series == part.series { expect colors[earlier] != colors[at] }
      if other.group != part.group { continue }

      // A name has two colors, or a color two names, only if the designer wrote them.
      if other.name == part.name {
        expect colors[earlier] == colors[at] or Set.of(written).size > 1
      } else {
        expect colors[earlier] != colors[at] or not written.is_empty()
      }
    }
  }
}
