// What the designer asks for.
import unicode
import ./amounts { Amount }
import ./colors { Color }
import ./grid { Grid, Measure, Pattern, Room }
import ./icons { Icon }

pub data Chart {
  title: Text = "",
  note: Text = "",
  width: Measure = 800,
  series: List<Series> = [],
}

// Rows that share an icon and a unit. `line` is where it starts in the chart file.
pub data Series {
  line: Int,
  name: Text,
  icon: Icon,
  style: Style,
  rows: List<Row>,
  parts: List<Part> = [],
  same_as: SameAs? = none,
} where every row in rows { row.parts.size == parts.size }

pub fn Series.pattern(self) -> Pattern {
  Pattern { icon_width: @icon.width, icon_height: @icon.height, block: @style.block }
}

pub fn Series.grid(self, room: Room) -> Grid {
  pattern = @pattern()
  Grid.within(room, pattern) else fail Mistake {
    line: @line,
    message: "a block of these icons is {pattern.block_width()} pixels wide, and doesn't fit: "
      + "lower `size` or `block`, or raise `width`",
  }
}

// A series' `unit:` line, and the position in the chart of the series whose unit it takes.
pub data SameAs { line: Int, series: Size }

// One of the things that a series' rows are split into.
pub data Part { name: Text, color: Color }

pub data Style {
  color: Color,
  counts: Text = "",       // what the key calls the things that are counted
  singular: Text? = none,  // what it calls just one of them
  block: Measure = 5,      // icons in a block
  lines: Measure = 2,      // the most lines that a row may take
}

// `parts` has a number for each of its series' parts.
pub data Row { label: Label, value: Amount, parts: List<Amount> = [] }
  where parts.is_empty() or parts.sum() == value

// A label can't look like a setting or a comment, or a note such as "source: n = 412" would be
// drawn.
pub type Label = Text where not it.contains("//") and has_colons_only_after_digits(it)

fn has_colons_only_after_digits(text: Str) -> Bool {
  every at, byte in text.bytes { byte != ':' or (at > 0 and text[at - 1].is_digit()) }
}

// Something in the chart file that the designer has to mend.
pub data Mistake { line: Int, message: Text }

// Two parts' names, or two headings, match if they have the same words, however they're spaced.
pub fn name_key(name: Str) -> Text { unicode.nfc(unicode.words(name).join(" ")) }
