// What's been drawn on the page. Nothing reaches the SVG except through a Canvas.
import markup
import ./amounts { Amount }
import ./grid { Measure, Place }
import ./lettering { Paragraph }
import ./svg { Stamp }
import ./units { Unit }

pub type Canvas { pub readonly width: Measure, body: Html = "" }

pub fn Canvas.new(width: Measure) -> Canvas { Canvas { width } }

pub fn Canvas.is_blank(self) -> Bool { @body.text().is_empty() }

// This draws nothing, but has to come before a stamp's icons.
pub fn Canvas.define(edit self, stamp: Stamp) { @body.add(stamp.definition()) }

// Draws an icon that stands for `amount`. It's whole if that's the unit.
pub fn Canvas.add_icon(edit self, stamp: Stamp, amount: Amount, unit: Unit, at: Place) {
  if amount == unit {
    @body.add(stamp.whole(at))
  } else {
    @body.add(stamp.partial(at, stamp.icon.window(F64(amount) / F64(unit))))
  }
}

pub fn Canvas.add_text(edit self, paragraph: Paragraph, at: Place) {
  font = paragraph.font
  for index, line in paragraph.lines {
    @body.add(svg.text(line, font, Place { x: at.x, y: at.y + index * font.line_height }))
  }
}

pub fn Canvas.add_rule(edit self, left: Int, right: Int, y: Int) {
  @body.add(svg.rule(left, right, y))
}

// Returns the SVG file.
pub fn Canvas.finish(self, height: Int) -> Text { svg.document(@width, height, @body) }
