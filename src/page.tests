import ./pictures { attributes, key_text, paint_in, picture }
import ./samples { wedges }

// The narrowest page that leaves its icons this much room, beside a row with this value and no
// label.
pub fn page_width(value: Str, room: Int) -> Int {
  2 * margin + Font.small.width(value) + label_gap + room
}

const first_chart: Str = embed "../examples/homes.chart"

test "the README's first chart holds what the README says" {
  drawn = picture(first_chart)
  icons = paint_in(drawn, "width").map(icon => if icon == "#c8452d" { "whole" } else { "cut" })
  expect icons.chunks_by(icon => icon).map(run => "{run.size} {run[0]}")
    == ["23 whole", "1 cut", "4 whole", "1 cut", "1 whole", "1 cut"]  // The last two are the key.
  expect key_text(drawn) == ["= 100 homes", "= 50 homes"]
}

test "the title, names, values and note are written, and escaped" {
  drawn = picture("title: <Big> & small\nnote: From the census\n{wedges}Leeds = 1925.50")
  text = each("&lt;Big&gt; &amp; small", "Wedges", "Leeds", "1,925.5", "From the census")
  expect drawn.contains(">{text}</text>")
}

test "a long label wraps, and leaves the icons their room" {
  drawn = picture("{wedges}{"word ".repeat(40)}= 925")
  expect drawn.count(">word word word") == 10
  expect drawn.count(`fill="#123"/>`) == 9 + 1  // The last is in the key.
}

test "a row's icons start to the right of the widest label" {
  drawn = picture("{wedges}Leeds = 1\nNewcastle = 1")
  left = "{32 + Font.label.width("Newcastle") + 20}"
  expect attributes(drawn, "#123", "x") == [left, left, "32"]  // The last is in the key.
}

const town: Str = embed "../examples/town.chart"
const made_of_parts: Str = embed "../examples/parts.chart"
const two_years: Str = embed "../examples/years.chart"

test "a damaged chart is drawn or refused, and never crashes" (position: u16, new_byte: u8?) {
  chart = each(town, made_of_parts, two_years)
  var damaged = copy chart.bytes
  index = Int(position) % damaged.size
  if new_byte is some(byte) { damaged[index] = byte } else { damaged.truncate(index) }

  drawn = picture(damaged.utf8_lossy()) catch mistake {
    expect 1 <= mistake.line <= chart.count("\n") + 1
    return
  }

  expect drawn.ends_with("</svg>\n")
}
