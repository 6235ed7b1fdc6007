// Lays a chart out on its page, from top to bottom.
import markup
import ./amounts { Amount }
import ./charts { Chart, Row, Series }
import ./grid { Place }
import ./lettering { Font }
import ./panels { Figure, Panel }
import ./svg { Stamp }
import ./units { Unit }

// These are in pixels.
const margin = 32
const label_gap = 20
const row_gap = 16
const section_gap = 28

// Returns the SVG file.
pub fn draw(chart: Chart) -> Text {
  var page = Page { label_width: label_width(chart), right: chart.width - margin, y: margin }
  page.add_paragraph(chart.title, :title)
  for index, series in chart.series {
    page.start_section()
    page.add_series(series, number: index + 1)
  }

  if not chart.note.is_empty() {
    page.start_section()
    page.add_paragraph(chart.note, :small)
  }

  svg.document(chart.width, page.y + margin, page.parts)
}

// All series share one column of labels, so that their icons line up. A label wraps if it needs
// over a fifth of the page, but a value never does.
fn label_width(chart: Chart) -> Int {
  var width = 0
  for series in chart.series {
    for row in series.rows {
      width = max(width, min(Font.label.width(row.label), chart.width / 5))
      width = max(width, Font.small.width(amounts.format(row.value)))
    }
  }

  width
}

// `right` is where the right margin starts, and `y` is the bottom of what's been drawn.
type Page { label_width: Int, right: Int, y: Int, parts: List<Html> = [] }

fn Page.icons_left(self) -> Int { margin + @label_width + label_gap }

fn Page.start_section(edit self) {
  if not @parts.is_empty() { @y += section_gap }
}

fn Page.add_paragraph(edit self, text: Str, font: Font) {
  @add_lines(font.wrap(text, @right - margin), font, margin)
}

fn Page.add_lines(edit self, lines: [Text], font: Font, left: Int) {
  for line in lines {
    @parts.push(svg.text(line, font, Place { x: left, y: @y }))
    @y += font.line_height
  }
}

fn Page.add_series(edit self, series: Series, number: Int) {
  panel = panels.arrange(series, @right - @icons_left())
  stamp = Stamp { number, icon: series.icon, color: series.style.color }
  @parts.push(stamp.definition())
  @add_paragraph(series.name, :heading)

  for index, row in series.rows {
    @y += row_gap
    @add_row(row, panel.rows[index], panel.unit, stamp)
  }
}

// The label and value are centered on the first line of icons, whichever is taller.
fn Page.add_row(edit self, row: Row, figures: [Figure], unit: Unit, stamp: Stamp) {
  label = Font.label.wrap(row.label, @label_width)
  text_height = label.size * Font.label.line_height + Font.small.line_height
  band = max(text_height, stamp.icon.height)

  icons_top = @y + (band - stamp.icon.height) / 2
  var bottom = @y + band
  for figure in figures {
    at = Place { x: @icons_left() + figure.place.x, y: icons_top + figure.place.y }
    @parts.push(icon_for(figure.amount, unit, stamp, at))
    bottom = max(bottom, at.y + stamp.icon.height)
  }

  @y += (band - text_height) / 2
  @add_lines(label, :label, margin)
  @add_lines([amounts.format(row.value)], :small, margin)
  @y = bottom
}

fn icon_for(amount: Amount, unit: Unit, stamp: Stamp, at: Place) -> Html {
  if amount == unit { return stamp.whole(at) }
  stamp.partial(at, stamp.icon.window(F64(amount) / F64(unit)))
}
