// Lays a chart out on its page, from top to bottom.
import markup
import ./amounts { Amount }
import ./charts { Chart, Series }
import ./grid { Place }
import ./panels { Figure, Panel }
import ./svg { Stamp }
import ./units { Unit }

// These are in pixels.
const margin = 32
const row_gap = 18
const series_gap = 36

// Returns the SVG file.
pub fn draw(chart: Chart) -> Text {
  var page = Page { icons_left: margin, right: chart.width - margin, y: margin }
  for index, series in chart.series {
    if index > 0 { page.y += series_gap }
    page.add_series(series, number: index + 1)
  }

  svg.document(chart.width, page.y + margin, page.parts)
}

// Icons go between `icons_left` and `right`, and `y` is the bottom of what's been drawn.
type Page { icons_left: Int, right: Int, y: Int, parts: List<Html> = [] }

fn Page.add_series(edit self, series: Series, number: Int) {
  panel = panels.arrange(series, @right - @icons_left)
  stamp = Stamp { number, icon: series.icon, color: series.style.color }
  @parts.push(stamp.definition())

  for figures in panel.rows {
    @add_row(figures, panel.unit, stamp)
    @y += row_gap
  }
}

fn Page.add_row(edit self, figures: [Figure], unit: Unit, stamp: Stamp) {
  for figure in figures {
    at = Place { x: @icons_left + figure.place.x, y: @y + figure.place.y }
    @parts.push(icon_for(figure.amount, unit, stamp, at))
  }

  @y += (figures.last()?.place.y else 0) + stamp.icon.height
}

fn icon_for(amount: Amount, unit: Unit, stamp: Stamp, at: Place) -> Html {
  if amount == unit { return stamp.whole(at) }
  stamp.partial(at, stamp.icon.window(F64(amount) / F64(unit)))
}
