import ./amounts
import ./charts { Style }
import ./samples { headed, start, with_parts }
import ./shapes { Point }

// The line and the message of the mistake in a chart file.
pub fn complaint(text: Str) -> Text {
  _ = parse(text) catch mistake { return "{mistake.line}: {mistake.message}" }
  "no complaint"
}

pub fn parts_of(parts: [Str]) -> List<Text> {
  parse(with_parts(parts)).series[0].parts.map(part => "{part.color}/{part.name}")
}

pub fn colors_in(chart: Chart) -> List<Text> {
  chart.series.flat_map(series => series.parts.map(part => "{part.color}"))
}

test "every setting is read" {
  chart = parse("""
    // Any line may be indented.
    title: Homes: built = sold
    note: From the census
    width: 600

    series: New homes
      counts: homes
      color: #A0c
      size: 20
      block: 10
      lines: 3
      outline: 0,0 4,0 4,2 0,2
      hole: 1 0.5, 2 0.5, 2 1e0
      #1 Ward 2: east = 1,200.5
      a=b=3
    """)
  expect (chart.title, chart.note, chart.width) == ("Homes: built = sold", "From the census", 600)

  [series] = chart.series else panic("there's one series")
  expect series.name == "New homes"
  expect series.style == Style { color: "#A0c", counts: "homes", block: 10, lines: 3 }
  expect (series.icon.width, series.icon.height) == (20, 10)
  expect series.icon.shapes[0].holes[0][2] == Point { x: 10, y: 5 }
  expect series.rows.map(row => "{row.label}/{amounts.format(row.value)}")
    == ["#1 Ward 2: east/1,200.5", "a=b/3"]
}

test "settings that are left out have the README's defaults" {
  chart = parse("{start}a = 1")
  series = chart.series[0]
  expect (chart.width, series.icon.width, series.style.block, series.style.lines) == (800, 32, 5, 2)
}

test "the palette starts again when it runs out" {
  colors = parse("{start}a = 1\n".repeat(7)).series.map(series => series.style.color)
  expect Set.of(colors).size == 5 and colors[5..] == colors[..2]
}

test "each series starts afresh" {
  chart = parse("{start}size: 8\nblock: 2\na = 1\n{start}size: 12\nb = 2")
  expect chart.series.map(series => series.icon.width) == [8, 12]
  expect chart.series.map(series => series.style.block) == [2, 5]
  expect chart.series[0].style.color != chart.series[1].style.color
}

test "a line that's out of place is reported" {
  expect complaint("") == "1: the file ends with no `series:` line"
  expect complaint("a = 1") == "1: a row needs a `series:` line above it"
  expect complaint("size: 9") == "1: `size` needs a `series:` line above it"
  expect complaint("{start}width: 9") == "3: `width` belongs above the first series"
  expect complaint("{start}size: 9\nsize: 9") == "4: `size` is set twice"
  expect complaint("{start}colour: #000") == "3: there's no setting called `colour`"
  expect complaint("{start}Leeds 12") == "3: expected `setting: value` or `label = number`"
  expect complaint("series:\nhole: 0,0 1,0 1,1") == "2: a hole needs an `outline:` above it"
}

expect complaint("unit: same as a\n{headed("a")}") == "1: `unit` needs a `series:` line above it"

test "no chart begins as an SVG does, so -o can't take one for an SVG" (rest: Text) {
  opening = each("<svg", "<?xml")
  expect parse("{opening}{rest} = 1\n{start}a = 1") fails Mistake { line: 1, .. }
}
