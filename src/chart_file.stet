// Reads a chart file: its top, then each series, and last what the series take from one another.
import ./chart_lines { Reader }
import ./charts { Chart, Mistake, SameAs, Series, name_key }
import ./colors { palette }
import ./drafts { Draft }
import ./part_colors { Schemes }
import ./values { UnitLine }

pub fn parse(source: [u8]) -> Chart {
  text = chart_lines.decode(source)
  var reader = Reader(text)
  var chart = read_top(edit reader), drafts = List<Draft>()
  while reader.next_heading() is some(heading) {
    default_color = palette[drafts.size % palette.size]
    drafts.push(Draft.read(edit reader, heading, default_color))
  }

  if drafts.is_empty() {
    line = max(reader.line_count(), 1)
    fail Mistake { line, message: "the file ends with no `series:` line" }
  }

  chart.series = finish_series(drafts)
  chart
}

// Reads the lines above the first series.
fn read_top(edit reader: Reader) -> Chart {
  var chart = Chart {}
  while reader.next_entry() is some(entry) {
    match entry {
      :chart_setting(:title, value) => chart.title = value.text
      :chart_setting(:note, value) => chart.note = value.text
      :chart_setting(:width, value) => chart.width = value.measure()
      :series_setting(setting, value) => {
        fail value.mistake("`{setting.name}` needs a `series:` line above it")
      }
      :row(_, numbers) => fail numbers.mistake("a row needs a `series:` line above it")
    }
  }

  chart
}

// Links each `unit:` line to the series that it names, and colors the parts.
fn finish_series(take drafts: List<Draft>) -> List<Series> {
  links = unit_links(drafts)
  var schemes = Schemes(links)
  for at, draft in drafts { schemes.for_series(at).add_written(draft.parts) }

  var all = List<Series>()
  for at, draft in take drafts {
    Draft { line, name, icon, style, rows, parts, .. } = take draft
    colored = schemes.for_series(at).color(parts)
    all.push(Series { line, name, icon, style, rows, parts: colored, same_as: links[at] })
  }

  all
}

// For each series, the one whose unit it takes, if it has a `unit:` line.
fn unit_links(drafts: [Draft]) -> List<SameAs?> {
  var by_heading = Map<Text, List<Size>>()
  for at, draft in drafts { by_heading.get_or_insert(name_key(draft.name), []).push(at) }

  var links: List<SameAs?> = List.filled(drafts.size, none)
  for at, draft in drafts {
    UnitLine { line, heading } = draft.unit_line else continue
    matches = by_heading.get(name_key(heading))
      else fail Mistake { line, message: "no series has the heading `{heading}`" }

    [named] = matches
      else fail Mistake { line, message: "more than one series has the heading `{heading}`" }

    if named == at {
      fail Mistake { line, message: "a series can't take its own unit" }
    }

    if drafts[named].unit_line is not none {
      fail Mistake { line, message: "`{heading}` has a `unit:` too: name a series that has none" }
    }

    links[at] = SameAs { line, series: named }
  }

  links
}
