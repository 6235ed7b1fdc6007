// Reads what a line of the chart file gives, such as a number, a color or an outline.
import unicode
import ./amounts { Amount }
import ./charts { Label, Mistake, Row }
import ./colors { Color }
import ./grid { Measure }
import ./icons { Fill }
import ./part_colors { PartDraft }
import ./shapes { Point, Ring }

// The text after a setting's colon or a row's equals sign.
pub data Value { text: Str, line: Int }

pub fn Value.mistake(self, message: Str) -> Mistake { Mistake { line: @line, message } }

// Reads a row's number, or one for each of its series' parts, joined by `+`.
pub fn Value.row(self, label: Label, part_count: Int) -> Row {
  if part_count == 0 {
    if @text.has('+') {
      fail @mistake("a `+` needs `part:` lines above its series' rows")
    }

    return Row { label, value: @amount() }
  }

  if @text.count("+") + 1 != part_count {
    fail @mistake(
      "expected {part_count.with_noun("number", "numbers")}: one for each part, joined by `+`"
    )
  }

  parts = @text.split('+').map(number => Value { text: unicode.trim(number), line: @line }.amount())
  var total: Amount = 0
  for part in parts {
    if total + part >= amounts.limit {
      fail @mistake("a row's total can have at most 18 digits before its point")
    }

    total += part
  }

  Row { label, value: total, parts }
}

fn Value.amount(self) -> Amount {
  amounts.parse(@text) catch problem { fail @mistake(problem.message) }
}

pub fn Value.measure(self) -> Measure {
  mistake = @mistake("expected a whole number from 1 to {grid.max_measure}")
  amount = amounts.parse(@text) catch _ { fail mistake }
  if amount % amounts.one != 0 { fail mistake }
  Measure.of(Int(amount / amounts.one)) else fail mistake
}

pub fn Value.fill(self) -> Fill {
  Fill.from_name(@text) else fail @mistake("expected `right` or `up`")
}

pub fn Value.color(self) -> Color {
  if not colors.is_color(@text) { fail @mistake("expected a color such as #c8452d") }
  Color.of(@text) else fail @mistake(
    "this color is too pale to show where an icon is cut: its red, green or blue has to be below d0"
  )
}

// Reads a name, after a color if the text starts with `#`.
pub fn Value.part(self) -> PartDraft {
  first_word = unicode.words(@text).first() else ""
  var part = PartDraft { line: @line, name: @text, color: none }
  if first_word.starts_with("#") {
    part.color = Value { text: first_word, line: @line }.color()
    part.name = unicode.trim(@text.trim_prefix(first_word))
  }

  if part.name.is_empty() { fail @mistake("this part has no name") }
  part
}

// A `unit:` line, and the heading that it names.
pub data UnitLine { line: Int, heading: Text }

pub fn Value.unit_line(self) -> UnitLine {
  words = unicode.words(@text)
  if words is not ["same", "as", _, ..] {
    fail @mistake("expected `same as` and another series' heading")
  }

  UnitLine { line: @line, heading: words[2..].join(" ") }
}

// Reads corners as SVG's `points` has them, with commas or spaces between the numbers.
pub fn Value.ring(self) -> Ring {
  var numbers = List<F64>()
  for word in @text.replace(",", " ").words() {
    number = word.to_float() else fail @mistake("`{word}` isn't a coordinate")
    if not number.is_finite() { fail @mistake("`{word}` isn't a coordinate") }
    numbers.push(number)
  }

  if numbers.size % 2 == 1 { fail @mistake("a corner has an x but no y") }
  if numbers.size < 6 { fail @mistake("a polygon needs at least three corners") }

  List.filled_by(numbers.size / 2, at => Point { x: numbers[2 * at], y: numbers[2 * at + 1] })
}
