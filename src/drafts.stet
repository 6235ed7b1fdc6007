// Reads one series of a chart file.
import ./chart_lines { Reader }
import ./charts { Mistake, Row, Style }
import ./colors { Color }
import ./grid { Measure }
import ./icons { Fill, Icon }
import ./part_colors { PartDrafts }
import ./shapes { Shape }
import ./values { UnitLine, Value }

// All that a series' own lines say. Its link and its parts' colors may depend on the series below.
pub data Draft {
  line: Int,
  name: Text,
  icon: Icon,
  style: Style,
  rows: List<Row>,
  parts: PartDrafts,
  unit_line: UnitLine?,
}

const color_beside_parts = "a series with parts can't have a `color:`, since each part has its own"

// Reads the lines below a heading, as far as the next series.
pub fn Draft.read(edit reader: Reader, heading: Value, default_color: Color) -> Draft {
  var drawing = Drawing {}, style = Style { color: default_color }, is_color_written = false
  var rows = List<Row>(), parts = PartDrafts(), unit_line: UnitLine? = none
  while reader.next_entry() is some(entry) {
    match entry {
      :chart_setting(setting, value) => {
        fail value.mistake("`{setting.name}` belongs above the first series")
      }
      :row(label, numbers) => {
        rows.push(numbers.row(label, parts.list.size))
        drawing.end_outlines()
      }
      :series_setting(setting, value) => match setting {
        :outline => drawing.add_outline(value)
        :hole => drawing.add_hole(value)
        :fill => drawing.fill = value.fill()
        :size => drawing.size = value.measure()
        :counts => style.counts = value.text
        :singular => style.singular = value.text
        :block => style.block = value.measure()
        :lines => style.lines = value.measure()
        :unit => unit_line = value.unit_line()
        :color => {
          if not parts.list.is_empty() { fail value.mistake(color_beside_parts) }
          style.color = value.color()
          is_color_written = true
        }
        :part => {
          if is_color_written { fail value.mistake(color_beside_parts) }
          if not rows.is_empty() { fail value.mistake("a part belongs above its series' rows") }
          parts.add(value.part())
        }
      }
    }
  }

  if drawing.shapes.is_empty() { fail heading.mistake("this series has no `outline:`") }
  if rows.is_empty() { fail heading.mistake("this series has no rows") }

  icon = drawing.icon()
  if parts.list is [lone] {
    fail lone.mistake("a series needs two or more parts, or none")
  }

  Draft { line: heading.line, name: heading.text, icon, style, rows, parts, unit_line }
}

// What a series' lines say of its icon. `lines` has the line of each shape's outline.
type Drawing {
  shapes: List<Shape> = [],
  lines: List<Int> = [],
  size: Measure = 32,
  fill: Fill = :right,
  has_all_outlines: Bool = false,
}

fn Drawing.add_outline(edit self, value: Value) {
  if @has_all_outlines {
    fail value.mistake(
      "this outline is apart from the series' others: is a `series:` line missing above it?"
    )
  }

  @shapes.push(Shape { outline: value.ring() })
  @lines.push(value.line)
}

// Rows may come before the outlines or after them, but not between.
fn Drawing.end_outlines(edit self) { @has_all_outlines = not @shapes.is_empty() }

fn Drawing.add_hole(edit self, value: Value) {
  edit shape = @shapes.last() else fail value.mistake("a hole needs an `outline:` above it")
  shape.holes.push(value.ring())
}

fn Drawing.icon(self) -> Icon {
  Icon(@shapes, @size, @fill) catch problem {
    fail match problem {
      :no_ink => Mistake { line: @lines[0], message: "this icon has too little ink to see" }
      :too_large => Mistake { line: @lines[0], message: "this icon is too large to measure" }
      :stray_hole(shape) => Mistake {
        line: @lines[shape],
        message: "a hole of this outline reaches outside it, or overlaps another hole",
      }
    }
  }
}
