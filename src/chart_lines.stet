// Tells the lines of a chart file apart. Each is a setting, as in "size: 32", a row, as in
// "Leeds = 1,200", a comment or blank.
import unicode
import ./charts { Label, Mistake }
import ./values { Value }

pub type ChartSetting = title | note | width

pub type SeriesSetting =
  | outline
  | hole
  | fill
  | counts
  | singular
  | color
  | part
  | size
  | block
  | lines
  | unit

fn SeriesSetting.may_repeat(self) -> Bool { self is :outline | :hole | :part }

fn is_setting(name: Str) -> Bool {
  name == "series"
    or ChartSetting.from_name(name) is not none
    or SeriesSetting.from_name(name) is not none
}

// What a line says, unless it starts a series.
pub type Entry =
  | chart_setting(ChartSetting, Value)
  | series_setting(SeriesSetting, Value)
  | row(Label, Value)

// Besides LF, these end a line in text that's pasted from a spreadsheet or a word processor.
const line_endings: List<Text> = ["\r\n", "\r", "\u{b}", "\u{c}", "\u{85}", "\u{2028}", "\u{2029}"]

// Returns the file's text, with LF for each of its line endings.
pub fn decode(source: [u8]) -> Text {
  var bytes = copy source
  for ending in line_endings { bytes = bytes.replace(ending, "\n") }

  for index, line in bytes.split('\n').list() {
    if line.utf8() is none {
      fail Mistake { line: index + 1, message: "this line isn't UTF-8" }
    }
  }

  bytes.into_text() else panic("every line is UTF-8")
}

// Reads a section at a time: the top of the file, and then each series. `at` is how many lines have
// been read, and `given` has this section's settings so far, so that none is set twice.
pub type Reader { lines: List<Str>, at: Size = 0, given: Set<Text> = Set() }

pub fn Reader.new(text: Str) -> Reader {
  Reader { lines: text.lines() }  // This drops a byte order mark.
}

pub fn Reader.line_count(self) -> Int { @lines.size }

const series_start = "series:"

// Returns none at the end of the section.
pub fn Reader.next_entry(edit self) -> Entry? {
  while @at < @lines.size {
    text = unicode.trim(@lines[@at])
    if text.starts_with(series_start) { break }

    @at += 1
    if text.is_empty() or text.starts_with("//") { continue }

    entry = setting_in(text, @at) else row_in(text, @at)
    match entry {
      :chart_setting(setting, _) => @mark_given(setting.name)
      :series_setting(setting, _) => if not setting.may_repeat() { @mark_given(setting.name) }
      :row(_, _) => {}
    }

    return entry
  }

  none
}

fn Reader.mark_given(edit self, name: Str) {
  if not @given.add(name) { fail Mistake { line: @at, message: "`{name}` is set twice" } }
}

// Once a section has ended, starts the next series and returns its heading, if there is one.
pub fn Reader.next_heading(edit self) -> Value? {
  text = unicode.trim(try @lines.get(@at))
  heading = text.strip_prefix(series_start) else panic("a section ends where a series starts")
  @at += 1
  @given.clear()
  Value { text: unicode.trim(heading), line: @at }
}

fn setting_in(text: Str, line: Int) -> Entry? {
  (name, rest) = text.cut(':')
  value = Value { text: unicode.trim(try rest), line }
  if ChartSetting.from_name(name) is some(setting) { return :chart_setting(setting, value) }
  :series_setting(try SeriesSetting.from_name(name), value)
}

// Any line that isn't a setting has to be a row.
fn row_in(text: Str, line: Int) -> Entry {
  (label, some(numbers)) = text.cut_last('=') else {
    message = if text.cut(':') is (name, some(_)) {
      "there's no setting called `{name}`"
    } else {
      "expected `setting: value` or `label = number`"
    }

    fail Mistake { line, message }
  }

  :row(label_of(unicode.trim(label), line), Value { text: unicode.trim(numbers), line })
}

fn label_of(text: Str, line: Int) -> Label {
  label = Label.of(text) else fail Mistake {
    line,
    message: "a label can't hold `//`, or a colon unless it's straight after a digit, "
      + "as in `Q1: Leeds`",
  }

  if is_setting(label) {
    capitalized = label[..1].upper_ascii() + label[1..]
    fail Mistake {
      line,
      message: "`{label}` is a setting: write `{label}:` with a colon, "
        + "or `{capitalized}` with a capital letter for a row",
    }
  }

  label
}
