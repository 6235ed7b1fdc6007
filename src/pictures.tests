// Draws charts and reads their SVG, for the tests to share.
import ./chart_file
import ./page
import ./samples { split_homes }

pub fn picture(text: Str) -> Text { page.draw(chart_file.parse(text)) }

// What's drawn for each series.
pub fn sections_of(text: Str) -> List<Text> {
  picture(text).split_text("<defs>").list()[1..].map(section => "{section}")
}

// The values of an attribute, on each line of the SVG that has `marker` in it.
pub fn attributes(drawn: Str, marker: Str, name: Str) -> List<Text> {
  drawn.lines().filter(line => line.contains(marker)).map(line => {
    rest = line.cut_text(" {name}=\"").1 else panic("the line has no {name}")
    "{rest.cut('"').0}"
  })
}

// The words on each line of the SVG that has `marker` in it.
fn text_in(drawn: Str, marker: Str) -> List<Text> {
  drawn.lines()
    .filter(line => line.contains(marker))
    .map(line => { "{line.trim_suffix("</text>").cut('>').1 else ""}" })
}

// Each line of small text, which is a row's value or a line of its caption.
pub fn small_text(drawn: Str) -> List<Text> { text_in(drawn, `font-size="12"`) }

// The words of each entry in the key of a chart with one series.
pub fn key_text(drawn: Str) -> List<Text> {
  key = drawn.cut_text(`height="1" fill`).1 else panic("a key starts with a rule")
  text_in(key, "<text")
}

// Each icon's colors, from the one on top to the one underneath. Each that's cut is followed by how
// far it reaches, which is its window's `side`.
pub fn paint_in(drawn: Str, side: Str) -> List<Text> {
  var found = List<Text>()
  for group in drawn.replace("\n  ", " ").replace("\n</g>", "").lines() {
    lines = group.replace("> <", ">\n<")
    colors = attributes(lines, "<use ", "fill")
    if colors.is_empty() { continue }

    var paint = colors[0]
    for at, reach in attributes(lines, "<clipPath", side) {
      paint = "{colors[at + 1]} to {reach}, {paint}"
    }

    found.push(paint)
  }

  found
}

// How far across a house is cut to show this share of its ink.
pub fn house_cut(share: F64) -> Text {
  chart_file.parse(split_homes).series[0].icon
    .window(share).width
    .to_fixed(6)
    .without_trailing_zeros()
}
