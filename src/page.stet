// Lays a chart out on its page, from top to bottom: the title, each series and the note.
import ./amounts
import ./bands { Band }
import ./canvas { Canvas, DrawnIcon, margin }
import ./captions { caption_of, check_part_numbers, part_numbers_fit }
import ./charts { Chart, Row, Series }
import ./fingerprint
import ./grid { Place, Room }
import ./keys { icons_of_key }
import ./lettering { Font, number_width }
import ./panels { Figure, Panel }
import ./series_units { Taken, overflows, taken_by, unit_chosen_by }
import ./svg { Stamp }
import ./units { Unit }

// These are in pixels.
const section_gap = 36  // between the title, each series and the note
const label_gap = 20    // between the labels' column and the icons
const row_padding = 10  // how much further apart rows are than the lines of one row
const caption_gap = 4   // between a row's icons and the text of its parts

// Returns the SVG file.
pub fn draw(chart: Chart) -> Text {
  page = lay_out(chart)
  page.canvas.finish(height: page.y + margin)
}

fn lay_out(chart: Chart) -> Page {
  require every series in chart.series {
    if series.same_as is some(link) {
      link.series < chart.series.size and chart.series[link.series].same_as is none
    }
  }

  spec room = chart.width - 2 * margin - label_width(chart) - label_gap
  claim fails
    == any series in chart.series { not fits(series, room, taken_by(series, chart, room)) }
  claim if succeeds { result.canvas.width == chart.width }

  // Each series is arranged in all the room beside the labels.
  claim if succeeds {
    result.panels.size == chart.series.size and every at, series in chart.series {
      panels.arrange(series, room, taken_by(series, chart, room)) returns panel
        and identical(panel, result.panels[at])
    }
  }

  // Every unit is round, and a series has the same one as the series that it names.
  claim if succeeds {
    every at, series in chart.series {
      units.is_round(result.panels[at].unit)
        and if series.same_as is some(link) {
          result.panels[at].unit == result.panels[link.series].unit
        }
    }
  }

  // Each of their figures is drawn once, and there are no other icons but those in the keys.
  claim if succeeds { result.canvas.icons == icons_of_page(result.panels) }

  var page = Page { canvas: Canvas(chart.width), label_width: label_width(chart), y: margin }
  taken = series_units.taken_units(chart, page.room())
  picture = fingerprint.of(chart)
  page.add_paragraph(chart.title, :title)
  for index, series in chart.series {
    invariant page.panels.size == index and page.canvas.icons == icons_of_page(page.panels)
    invariant every at in 0..index {
      panels.arrange(chart.series[at], room, taken[at]) returns panel
        and identical(panel, page.panels[at])
    }

    invariant every at in 0..index { fits(chart.series[at], room, taken[at]) }
    invariant every at in 0..index { has_unit(page.panels[at], chart.series[at], room, taken[at]) }

    page.start_section()
    page.add_series(series, taken[index], picture, number: index + 1)
  }

  if not chart.note.is_empty() {
    page.start_section()
    page.add_paragraph(chart.note, :small)
  }

  page
}

// All series share one column of labels, so that their icons line up. A label wraps if it needs
// over a fifth of the page, but a value never does.
fn label_width(chart: Chart) -> Int {
  claim result >= 0

  var width = 0
  for series in chart.series {
    for row in series.rows {
      width = max(width, min(Font.label.width(row.label), chart.width / 5))
      width = max(width, number_width(row.value))
    }
  }

  width
}

// `y` is the bottom of what's been drawn.
type Page {
  canvas: Canvas,
  label_width: Int,
  y: Int,
  panels: ProofOnly<List<Panel>> = proof_only([]),  // one for each series that's been drawn
}
  claim @label_width >= 0 and @y >= margin
  claim every area in @canvas.areas { area.bottom <= @y }

fn Page.icons_left(self) -> Int { margin + @label_width + label_gap }

// The width that every series has for its icons and captions.
fn Page.room(self) -> Room { @canvas.right_margin() - @icons_left() }

fn Page.start_section(edit self) {
  if not @canvas.is_blank() { @y += section_gap }
}

fn Page.add_paragraph(edit self, text: Str, font: Font) {
  paragraph = font.paragraph(text, @canvas.right_margin() - margin)
  @canvas.add_text(paragraph, Place { x: margin, y: @y })
  @y += paragraph.height()
}

fn Page.add_series(edit self, series: Series, taken: Taken?, picture: Int, number: Int) {
  spec room = old @room()
  claim fails == not fits(series, room, taken)
  claim @label_width == old @label_width and @canvas.width == old @canvas.width
  claim if succeeds {
    panels.arrange(series, room, taken) returns arranged
      and identical(@panels, old @panels + [arranged])
      and has_unit(arranged, series, room, taken)
      and @canvas.icons == old @canvas.icons + icons_of_series(arranged, number)
  }

  panel = panels.arrange(series, @room(), taken)
  check_part_numbers(series, @room())
  color = if series.parts.is_empty() { series.style.color } else { keys.unit_color }
  stamp = Stamp(picture, number, series.icon, color, series.parts)

  @canvas.define(stamp)
  @add_paragraph(series.name, :heading)

  // Rows are further apart than the lines of one row, at any size of icon.
  row_gap = panel.grid.pattern.line_gap() + row_padding
  for index, row in series.rows {
    invariant @canvas.icons
      == old @canvas.icons
        + panel.rows[..index].flat_map(figures => icons_of_row(figures, number, panel.unit))

    @y += row_gap
    icons_bottom = @add_row(row, panel.rows[index], panel.unit, stamp)
    @add_caption(caption_of(row, series.parts), icons_bottom)
  }

  @y = keys.draw(edit @canvas, panel, series.style, stamp, start: @y)
  @panels = proof_only(@panels + [panel])
}

// The label and value go beside the first line of icons. Returns the bottom of the last line.
fn Page.add_row(edit self, row: Row, figures: [Figure], unit: Unit, stamp: Stamp) -> Int {
  proved require panels.shows(figures, row.value, unit)
  proved require @room() >= 0
  proved require panels.are_placed_apart(figures, stamp.icon, @room())
  claim @label_width == old @label_width and @canvas.width == old @canvas.width
  claim @canvas.icons == old @canvas.icons + icons_of_row(figures, stamp.number, unit)

  // Its words are its label, and then its value.
  claim @canvas.texts.size == old @canvas.texts.size + 2
  claim @canvas.texts[@canvas.texts.size - 2] == row.label
  claim amounts.amount_of(@canvas.texts[@canvas.texts.size - 1]) == row.value

  claim @is_free_under_icons(result)

  // The row is below all that came before it, and its icons keep the places that they were given.
  spec first = old @canvas.areas.size
  claim @canvas.areas.size == first + figures.size + 2
  claim every at in first..@canvas.areas.size { @canvas.areas[at].top >= old @y }
  claim every at, figure in figures {
    @canvas.areas[first + at].left == @icons_left() + figure.place.x
      and @canvas.areas[first + at].top - figure.place.y
        == @canvas.areas[first].top - figures[0].place.y
  }

  label = Font.label.paragraph(row.label, @label_width)
  value = Font.small.paragraph(amounts.format(row.value), @label_width)
  text_height = label.height() + value.height()
  band = Band { top: @y, text_height, icon_height: stamp.icon.height }

  origin = Place { x: @icons_left(), y: band.icon_top() }
  var icons_bottom = origin.y
  for index, figure in figures {
    // What's been drawn is above the row or right of its labels, so their column is still free.
    invariant every area in @canvas.areas { area.bottom <= @y or area.left >= origin.x }
    invariant @canvas.areas.size == first + index
    invariant every at in 0..index {
      @canvas.areas[first + at].left == origin.x + figures[at].place.x
        and @canvas.areas[first + at].top == origin.y + figures[at].place.y
    }

    at = Place { x: origin.x + figure.place.x, y: origin.y + figure.place.y }
    @canvas.add_icon(stamp, figure.amount, unit, figure.pieces, at)
    icons_bottom = max(icons_bottom, at.y + stamp.icon.height)
  }

  @canvas.add_text(label, Place { x: margin, y: band.text_top() })
  @canvas.add_text(value, Place { x: margin, y: band.text_top() + label.height() })
  @y = max(band.bottom(), icons_bottom)
  icons_bottom
}

// A caption goes right under its row's icons, even if the label reaches further down.
fn Page.add_caption(edit self, caption: Str, icons_bottom: Int) {
  proved require @is_free_under_icons(icons_bottom)
  claim @label_width == old @label_width and @canvas.width == old @canvas.width
  claim @canvas.icons == old @canvas.icons
  claim if not caption.is_empty() { @canvas.texts == old @canvas.texts + [caption] }

  if caption.is_empty() { return }

  paragraph = captions.wrap(caption, @room())
  top = icons_bottom + caption_gap
  @canvas.add_text(paragraph, Place { x: @icons_left(), y: top })
  @y = max(@y, top + paragraph.height())
}

// The rest is what the claims are written in.

// The room beside the labels holds a block of the series' icons, each number that's under them,
// and its rows at any unit that it takes.
spec fn fits(series: Series, room: Room, taken: Taken?) -> Bool {
  series.pattern().width_of(1) <= room
    and part_numbers_fit(series, room)
    and not (taken is some(other) and overflows(series, room, other.unit))
}

spec fn has_unit(panel: Panel, series: Series, room: Room, taken: Taken?) -> Bool {
  if taken is some(other) {
    panel.unit == other.unit
  } else {
    units.is_round(panel.unit) and unit_chosen_by(series, room) == panel.unit
  }
}

// The icons that a page should have, in order. The first series has stamp 1, and so on.
spec fn icons_of_page(arranged: [Panel]) -> [DrawnIcon] {
  last = arranged.last() else return []
  icons_of_page(arranged[..arranged.size - 1]) + icons_of_series(last, stamp: arranged.size)
}

spec fn icons_of_series(panel: Panel, stamp: Int) -> [DrawnIcon] {
  panel.rows.flat_map(row => icons_of_row(row, stamp, panel.unit)) + icons_of_key(panel, stamp)
}

spec fn icons_of_row(row: [Figure], stamp: Int, unit: Int) -> [DrawnIcon] {
  row.map(figure => DrawnIcon { stamp, amount: figure.amount, unit, pieces: figure.pieces })
}

// Below `bottom`, nothing has been drawn to the right of the labels.
spec fn Page.is_free_under_icons(self, bottom: Int) -> Bool {
  bottom >= 0
    and every area in @canvas.areas { area.bottom <= bottom or area.right <= @icons_left() }
}
