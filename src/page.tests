import ./pictures { attributes, picture }
import ./samples { wedges }

// The narrowest page that leaves its icons this much room, beside a row with this value and no
// label.
pub fn page_width(value: Str, room: Int) -> Int {
  2 * margin + Font.small.width(value) + label_gap + room
}

test "the title, names, values and note are written, and escaped" {
  drawn = picture("title: <Big> & small\nnote: From the census\n{wedges}Leeds = 1925.50")
  text = each("&lt;Big&gt; &amp; small", "Wedges", "Leeds", "1,925.5", "From the census")
  expect drawn.contains(">{text}</text>")
}

test "a long label wraps, and leaves the icons their room" {
  drawn = picture("{wedges}{"word ".repeat(40)}= 925")
  expect drawn.count(">word word word") == 10
  expect drawn.count(`fill="#123"/>`) == 9 + 1  // The last is in the key.
}

test "a row's icons start to the right of the widest label" {
  drawn = picture("{wedges}Leeds = 1\nNewcastle = 1")
  left = "{32 + Font.label.width("Newcastle") + 20}"
  expect attributes(drawn, "#123", "x") == [left, left, "32"]  // The last is in the key.
}

const town: Str = embed "../examples/town.chart"
const made_of_parts: Str = embed "../examples/parts.chart"
const two_years: Str = embed "../examples/years.chart"

test "a damaged chart is drawn or refused, and never crashes" (position: u16, new_byte: u8?) {
  chart = each(town, made_of_parts, two_years)
  var damaged = copy chart.bytes
  index = Int(position) % damaged.size
  if new_byte is some(byte) { damaged[index] = byte } else { damaged.truncate(index) }

  drawn = picture(damaged.utf8_lossy()) catch mistake {
    expect 1 <= mistake.line <= chart.count("\n") + 1
    return
  }

  expect drawn.ends_with("</svg>\n")
}
