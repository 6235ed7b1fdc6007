// What's been drawn on the page. Nothing reaches the SVG except through a Canvas.
import markup
import ./amounts { Amount }
import ./grid { Measure, Place }
import ./icons { Window }
import ./lettering { Paragraph }
import ./parts { Piece }
import ./svg { Layer, Stamp }
import ./units { Unit }

// The blank border on every side of the page, in pixels.
pub const margin = 32

// The rectangle that an icon, a paragraph or a rule takes up.
pub spec data Area { left: Int, top: Int, right: Int, bottom: Int }

pub spec fn area_at(x: Int, y: Int, width: Int, height: Int) -> Area {
  Area { left: x, top: y, right: x + width, bottom: y + height }
}

pub spec fn Area.is_clear_of(self, other: Area) -> Bool {
  @right <= other.left or other.right <= @left or @bottom <= other.top or other.bottom <= @top
}

// An icon on the page: the number of its stamp, how much of a unit it shows, and in which parts.
pub spec data DrawnIcon { stamp: Int, amount: Int, unit: Int, pieces: List<Piece> }

// `areas` has an item for each thing that's been drawn, in order. `icons` has one for each icon,
// and `texts` for each paragraph.
pub type Canvas {
  pub readonly width: Measure,
  pub readonly areas: ProofOnly<List<Area>> = proof_only([]),
  pub readonly icons: ProofOnly<List<DrawnIcon>> = proof_only([]),
  pub readonly texts: ProofOnly<List<Text>> = proof_only([]),
  body: Html = "",
}
  // Nothing leaves the page. Its bottom is only known at the end, so `finish` sees to that.
  claim every area in @areas { 0 <= area.left and area.right <= @width and 0 <= area.top }

  // Nothing covers anything else.
  claim every later in 0..@areas.size {
    every earlier in 0..later { @areas[earlier].is_clear_of(@areas[later]) }
  }

pub fn Canvas.new(width: Measure) -> Canvas { Canvas { width } }

// Where the right margin starts.
pub fn Canvas.right_margin(self) -> Int { @width - margin }

spec fn Canvas.has_room_for(self, area: Area) -> Bool {
  0 <= area.left
    and area.right <= @width
    and 0 <= area.top
    and every other in @areas { other.is_clear_of(area) }
}

pub fn Canvas.is_blank(self) -> Bool { @body.text().is_empty() }

// This draws nothing, but has to come before a stamp's icons.
pub fn Canvas.define(edit self, stamp: Stamp) { @body.add(stamp.definition()) }

// Draws an icon that stands for `amount`. It's whole if that's the unit. It has the colors of its
// pieces' parts, or the stamp's own if it has no pieces.
pub fn Canvas.add_icon(
  edit self,
  stamp: Stamp,
  amount: Amount,
  unit: Unit,
  pieces: [Piece],
  at: Place,
) {
  spec area = area_at(at.x, at.y, stamp.icon.width, stamp.icon.height)
  proved require @has_room_for(area)
  claim @areas == old @areas + [area]
  claim @icons == old @icons + [DrawnIcon { stamp: stamp.number, amount, unit, pieces }]
  claim before Stamp.whole(_, place, _) { place == at and amount == unit }
  claim before Stamp.partial(_, place, _, _) { place == at and amount != unit }
  claim before Stamp.divided(_, place, _, is_whole) { place == at and is_whole == (amount == unit) }
  claim Stamp.whole.calls.size + Stamp.partial.calls.size + Stamp.divided.calls.size == 1

  @areas = proof_only(@areas + [area])
  @icons = proof_only(@icons + [DrawnIcon { stamp: stamp.number, amount, unit, pieces }])
  color = if pieces is [only] { stamp.parts[only.part].color } else { stamp.color }
  if pieces.size > 1 {
    @body.add(stamp.divided(at, layers_of(stamp, pieces, unit), is_whole: amount == unit))
  } else if amount == unit {
    @body.add(stamp.whole(at, color))
  } else {
    @body.add(stamp.partial(at, color, window_of(stamp, amount, unit)))
  }
}

fn window_of(stamp: Stamp, amount: Amount, unit: Unit) -> Window {
  stamp.icon.window(F64(amount) / F64(unit))
}

// The pieces are added up exactly, so the last is cut just where their total would be.
fn layers_of(stamp: Stamp, pieces: [Piece], unit: Unit) -> List<Layer> {
  var layers = List<Layer>(), reached: Amount = 0
  for piece in pieces {
    reached += piece.amount
    layers.push(Layer {
      color: stamp.parts[piece.part].color,
      window: window_of(stamp, reached, unit),
    })
  }

  layers
}

pub fn Canvas.add_text(edit self, paragraph: Paragraph, at: Place) {
  spec area = area_at(at.x, at.y, paragraph.width, paragraph.height())
  proved require @has_room_for(area)
  claim @areas == old @areas + [area]
  claim @texts == old @texts + [paragraph.text]
  claim before svg.text(_, font, place) {
    place.x == area.left and area.top <= place.y and place.y + font.line_height <= area.bottom
  }

  @areas = proof_only(@areas + [area])
  @texts = proof_only(@texts + [paragraph.text])
  font = paragraph.font
  for index, line in paragraph.lines {
    @body.add(svg.text(line, font, Place { x: at.x, y: at.y + index * font.line_height }))
  }
}

pub fn Canvas.add_rule(edit self, left: Int, right: Int, y: Int) {
  spec area = area_at(left, y, right - left, 1)
  proved require @has_room_for(area)
  claim @areas == old @areas + [area]

  @areas = proof_only(@areas + [area])
  @body.add(svg.rule(left, right, y))
}

// Returns the SVG file.
pub fn Canvas.finish(self, height: Int) -> Text {
  proved require every area in @areas { area.bottom <= height }

  svg.document(@width, height, @body)
}
