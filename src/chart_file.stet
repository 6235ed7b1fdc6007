// Reads a chart file. Each line is a setting, as in "size: 32", or a row, as in "Leeds = 1,200".
import unicode
import ./charts { Chart, Label, Mistake, Row, SameAs, Series, Style, name_key }
import ./colors
import ./grid { Measure }
import ./icons { Fill, Icon }
import ./part_colors { PartDrafts, Schemes }
import ./shapes { Shape }
import ./values { UnitLine, Value }

type ChartSetting = title | note | width

type SeriesSetting =
  | outline
  | hole
  | fill
  | counts
  | singular
  | color
  | part
  | size
  | block
  | lines
  | unit

fn is_setting(name: Str) -> Bool {
  name == "series"
    or ChartSetting.from_name(name) is not none
    or SeriesSetting.from_name(name) is not none
}

// Besides LF, these end a line in text that's pasted from a spreadsheet or a word processor.
const line_endings: List<Text> = ["\r\n", "\r", "\u{b}", "\u{c}", "\u{85}", "\u{2028}", "\u{2029}"]

pub fn parse(source: [u8]) -> Chart {
  var reader = Reader {}
  text = decode(source)
  lines = text.lines()  // This drops a byte order mark.
  for index, padded in lines {
    line = unicode.trim(padded)
    if not line.is_empty() and not line.starts_with("//") { reader.add(line, index + 1) }
  }

  reader.finish_series()
  if reader.finished.is_empty() {
    fail Mistake { line: max(lines.size, 1), message: "the file ends with no `series:` line" }
  }

  reader.finish()
}

// Returns the file's text, with LF for each of its line endings.
fn decode(source: [u8]) -> Text {
  var bytes = copy source
  for ending in line_endings { bytes = bytes.replace(ending, "\n") }

  for index, line in bytes.split('\n').list() {
    if line.utf8() is none {
      fail Mistake { line: index + 1, message: "this line isn't UTF-8" }
    }
  }

  bytes.into_text() else panic("every line is UTF-8")
}

// `given` has the settings of the chart or series that's being read, so that none is set twice.
type Reader {
  chart: Chart = Chart {},
  draft: Draft? = none,
  given: Set<Text> = Set(),
  finished: List<Finished> = [],
}

// A series that's been read to its end. Its link and its parts' colors may depend on those below.
data Finished { draft: Draft, icon: Icon }

fn Reader.add(edit self, text: Str, line: Int) {
  (name, rest) = text.cut(':')
  if rest is some(after) {
    value = Value { text: unicode.trim(after), line }
    if name == "series" { return @start_series(value) }
    if ChartSetting.from_name(name) is some(setting) { return @set_chart(setting, value) }
    if SeriesSetting.from_name(name) is some(setting) { return @set_series(setting, value) }
  }

  (padded_label, some(number)) = text.cut_last('=') else {
    message = if rest is none {
      "expected `setting: value` or `label = number`"
    } else {
      "there's no setting called `{name}`"
    }

    fail Mistake { line, message }
  }

  label = Label.of(unicode.trim(padded_label)) else fail Mistake {
    line,
    message: "a label can't hold `//`, or a colon unless it's straight after a digit, "
      + "as in `Q1: Leeds`",
  }

  if is_setting(label) {
    capitalized = label[..1].upper_ascii() + label[1..]
    fail Mistake {
      line,
      message: "`{label}` is a setting: write `{label}:` with a colon, "
        + "or `{capitalized}` with a capital letter for a row",
    }
  }

  edit draft = @draft else fail Mistake { line, message: "a row needs a `series:` line above it" }
  value = Value { text: unicode.trim(number), line }
  draft.rows.push(value.row(label, draft.parts.list.size))
  if not draft.shapes.is_empty() { draft.has_row_below_outline = true }
}

fn Reader.mark_given(edit self, name: Str, value: Value) {
  if @given.has(name) { fail value.mistake("`{name}` is set twice") }
  @given.add(name)
}

fn Reader.set_chart(edit self, setting: ChartSetting, value: Value) {
  if @draft is not none {
    fail value.mistake("`{setting.name}` belongs above the first series")
  }

  @mark_given(setting.name, value)

  match setting {
    :title => @chart.title = value.text
    :note => @chart.note = value.text
    :width => @chart.width = value.measure()
  }
}

fn Reader.set_series(edit self, setting: SeriesSetting, value: Value) {
  if setting is :outline | :hole | :part {
    @given.add(setting.name)
  } else {
    @mark_given(setting.name, value)
  }

  edit draft = @draft else fail value.mistake("`{setting.name}` needs a `series:` line above it")
  if @given.has("color") and @given.has("part") {
    fail value.mistake("a series with parts can't have a `color:`, since each part has its own")
  }

  draft.set(setting, value)
}

fn Reader.start_series(edit self, name: Value) {
  @finish_series()
  @given.clear()
  style = Style { color: colors.palette[@finished.size % colors.palette.size] }
  @draft = Draft { line: name.line, name: name.text, style }
}

fn Reader.finish_series(edit self) {
  draft = @draft.take() else return
  icon = draft.finish()
  @finished.push(Finished { draft, icon })
}

fn Reader.finish(self) -> Chart {
  links = @unit_links()
  var schemes = Schemes(links)
  for at, series in @finished { schemes.for_series(at).add_written(series.draft.parts) }

  var chart = @chart
  for at, series in @finished {
    Draft { line, name, style, rows, .. } = series.draft
    parts = schemes.for_series(at).color(series.draft.parts)
    chart.series.push(Series {
      line,
      name,
      icon: series.icon,
      style,
      rows,
      parts,
      same_as: links[at],
    })
  }

  chart
}

// For each series, the one whose unit it takes, if it has a `unit:` line.
fn Reader.unit_links(self) -> List<SameAs?> {
  var by_heading = Map<Text, List<Size>>()
  for at, series in @finished {
    by_heading.get_or_insert(name_key(series.draft.name), []).push(at)
  }

  var links: List<SameAs?> = List.filled(@finished.size, none)
  for at, series in @finished {
    UnitLine { line, heading } = series.draft.unit_line else continue
    matches = by_heading.get(name_key(heading))
      else fail Mistake { line, message: "no series has the heading `{heading}`" }

    [named] = matches
      else fail Mistake { line, message: "more than one series has the heading `{heading}`" }

    if named == at {
      fail Mistake { line, message: "a series can't take its own unit" }
    }

    if @finished[named].draft.unit_line is not none {
      fail Mistake { line, message: "`{heading}` has a `unit:` too: name a series that has none" }
    }

    links[at] = SameAs { line, series: named }
  }

  links
}

// A series that's still being read. `shape_lines` has the line of each shape's outline.
type Draft {
  line: Int,
  name: Text,
  style: Style,
  size: Measure = 32,
  fill: Fill = :right,
  shapes: List<Shape> = [],
  shape_lines: List<Int> = [],
  parts: PartDrafts = PartDrafts(),
  unit_line: UnitLine? = none,
  rows: List<Row> = [],
  has_row_below_outline: Bool = false,
}

fn Draft.set(edit self, setting: SeriesSetting, value: Value) {
  match setting {
    :outline => {
      if @has_row_below_outline {
        fail value.mistake(
          "this outline is apart from the series' others: is a `series:` line missing above it?"
        )
      }

      @shapes.push(Shape { outline: value.ring() })
      @shape_lines.push(value.line)
    }
    :hole => {
      edit shape = @shapes.last() else fail value.mistake("a hole needs an `outline:` above it")
      shape.holes.push(value.ring())
    }
    :fill => @fill = value.fill()
    :counts => @style.counts = value.text
    :singular => @style.singular = value.text
    :color => @style.color = value.color()
    :part => {
      if not @rows.is_empty() { fail value.mistake("a part belongs above its series' rows") }
      @parts.add(value.part())
    }
    :size => @size = value.measure()
    :block => @style.block = value.measure()
    :lines => @style.lines = value.measure()
    :unit => @unit_line = value.unit_line()
  }
}

// Checks that the series has all that it needs, and returns its icon.
fn Draft.finish(self) -> Icon {
  if @shapes.is_empty() {
    fail Mistake { line: @line, message: "this series has no `outline:`" }
  }

  if @rows.is_empty() {
    fail Mistake { line: @line, message: "this series has no rows" }
  }

  icon = Icon(@shapes, @size, @fill) catch problem {
    fail match problem {
      :no_ink => Mistake { line: @shape_lines[0], message: "this icon has too little ink to see" }
      :too_large => Mistake { line: @shape_lines[0], message: "this icon is too large to measure" }
      :stray_hole(shape) => Mistake {
        line: @shape_lines[shape],
        message: "a hole of this outline reaches outside it, or overlaps another hole",
      }
    }
  }

  if @parts.list is [lone] {
    fail Mistake { line: lone.line, message: "a series needs two or more parts, or none" }
  }

  icon
}
