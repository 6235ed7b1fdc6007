// Reads a chart file: its top, then each series, and last what the series take from one another.
import ./chart_lines { Reader }
import ./charts { Chart, Mistake, Series }
import ./colors { palette }
import ./drafts { Draft }
import ./part_colors { Schemes }
import ./unit_links

pub fn parse(source: [u8]) -> Chart {
  text = chart_lines.decode(source)
  var reader = Reader(text)
  var chart = read_top(edit reader), drafts = List<Draft>()
  while reader.next_heading() is some(heading) {
    default_color = palette[drafts.size % palette.size]
    drafts.push(Draft.read(edit reader, heading, default_color))
  }

  if drafts.is_empty() {
    line = max(reader.line_count(), 1)
    fail Mistake { line, message: "the file ends with no `series:` line" }
  }

  chart.series = finish_series(drafts)
  chart
}

// Reads the lines above the first series.
fn read_top(edit reader: Reader) -> Chart {
  var chart = Chart {}
  while reader.next_entry() is some(entry) {
    match entry {
      :chart_setting(:title, value) => chart.title = value.text
      :chart_setting(:note, value) => chart.note = value.text
      :chart_setting(:width, value) => chart.width = value.measure()
      :series_setting(setting, value) => {
        fail value.mistake("`{setting.name}` needs a `series:` line above it")
      }
      :row(_, numbers) => fail numbers.mistake("a row needs a `series:` line above it")
    }
  }

  chart
}

// Links each `unit:` line to the series that it names, and colors the parts.
fn finish_series(take drafts: List<Draft>) -> List<Series> {
  links = unit_links.find(drafts)
  var schemes = Schemes(links)
  for at, draft in drafts { schemes.for_series(at).add_written(draft.parts) }

  var all = List<Series>()
  for at, draft in take drafts {
    Draft { line, name, icon, style, rows, parts, .. } = take draft
    colored = schemes.for_series(at).color(parts)
    all.push(Series { line, name, icon, style, rows, parts: colored, same_as: links[at] })
  }

  all
}
