// figures [CHART] [-o FILE]
import cli
import io
import system
import ./chart_file
import ./page

// Draws a chart file as rows of little figures, in SVG.
data Options {
  chart: cli.File?,  // the chart file, or standard input if there's none
  out: cli.File?,    // save the SVG here, instead of printing it
}

Options is cli.Cli { chart as "CHART", out as "-o --out" }

table Failure | exit_code: u8 {
  bad_chart   | 1
  cannot_read | 2
  cannot_save | 3
}

fn report(failure: Failure, message: Str) -> u8 {
  io.report(failure.exit_code, "figures: {system.unquoted_line(message)}")
}

// `redirected` identifies the chart file if it was given as `< FILE`, and so has no name here.
data Source { bytes: List<u8>, redirected: io.Stat? = none }

fn read_chart(options: Options) -> Source {
  if options.chart is none and io.open_stdin() is some(file) {
    return Source { bytes: file.read_all(), redirected: file.stat() }
  }

  Source { bytes: io.reader_or_stdin(options.chart?.path()).read_all() }
}

fn would_overwrite_chart(options: Options, source: Source) -> Bool {
  out = options.out else return false
  old_out = io.stat(out.path()) else return false
  if options.chart is some(chart) and io.is_same_file(chart.path(), out.path()) { return true }
  source.redirected is some(input) and input.is_same_file(old_out)
}

// Saving to one of these adds to the stream, and replaces nothing, even if it leads to a file.
const standard_streams: List<Text> = [
  "/dev/stdout", "/dev/stderr", "/dev/fd/1", "/dev/fd/2", "/proc/self/fd/1", "/proc/self/fd/2",
]

fn would_replace_non_svg(options: Options) -> Bool {
  out = options.out else return false
  old_out = io.stat(out.path()) else return false
  old_out.kind is :file
    and old_out.size > 0
    and not standard_streams.has(out.text())
    and not is_svg(out.path())
}

const byte_order_mark = "\u{feff}"

// Goes by the file's first word, and reads no further.
fn is_svg(file: Path) -> Bool {
  var reader = io.reader(file)
  _ = reader.fill(byte_order_mark.size)
  if reader.buffered().starts_with(byte_order_mark) { reader.skip(byte_order_mark.size) }
  while reader.fill("<?xml".size) > 0 and reader.buffered()[0].is_space() { reader.skip(1) }

  reader.buffered().starts_with("<svg") or reader.buffered().starts_with("<?xml")
}

fn draw(source: [u8]) -> Text { page.draw(chart_file.parse(source)) }

fn main() -> u8 {
  // Nothing is saved or printed for a chart that has a mistake, or over a file that has to be kept.
  claim before io.save_or_print(_, _) {
    draw returned _
      and would_overwrite_chart returned false
      and would_replace_non_svg returned false
  }

  claim if io.save_or_print failed _ or draw failed _ { result != 0 }

  options = cli.read<Options>("figures") catch e { return cli.report(e) }
  source = read_chart(options) catch e { return report(:cannot_read, "{e}") }

  is_same = would_overwrite_chart(options, source) catch e { return report(:cannot_save, "{e}") }
  if is_same {
    return cli.report(cli.invalid("figures", "--out is the chart file"))
  }

  is_other = would_replace_non_svg(options) catch e { return report(:cannot_save, "{e}") }
  if is_other {
    return cli.report(
      cli.invalid("figures", "--out is a file that isn't an SVG, so it won't be replaced")
    )
  }

  picture = draw(source.bytes) catch mistake {
    return report(:bad_chart, "line {mistake.line}: {mistake.message}")
  }

  io.save_or_print(options.out?.path(), add => add(picture)) catch e {
    return report(:cannot_save, "{e}")
  }

  0
}
