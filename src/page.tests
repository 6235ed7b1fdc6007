import ./chart_file

const wedges = "series: Wedges\nsize: 40\nlines: 1\ncolor: #123\noutline: 0,0 1,0 1,1\n"

fn picture(text: Str) -> Text { draw(chart_file.parse(text)) }

test "a quarter of a wedge is cut at half its width" {
  drawn = picture("{wedges}Leeds = 925")
  expect drawn.contains(`<path d="M0,0 L40,0 L40,40 Z"/>`)
  expect drawn.count(`fill="#123"/>`) == 9
  expect drawn.contains(`<rect x="0" y="0" width="20" height="40"/>`)
}

test "a value that comes out even has no partial icon" {
  expect not picture("{wedges}Leeds = 900\nYork = 0").contains("clipPath")
}

test "the title, names, values and note are written, and escaped" {
  drawn = picture("title: <Big> & small\nnote: From the census\n{wedges}Leeds = 1925.50")
  text = each("&lt;Big&gt; &amp; small", "Wedges", "Leeds", "1,925.5", "From the census")
  expect drawn.contains(">{text}</text>")
}

test "a long label wraps, and leaves the icons their room" {
  drawn = picture("{wedges}{"word ".repeat(40)}= 925")
  expect drawn.count(">word word word") == 10
  expect drawn.count(`fill="#123"/>`) == 9
}
