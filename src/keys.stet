// The key below a series, which says what an icon stands for and names each part's color.
import ./amounts { Amount }
import ./bands { Band }
import ./canvas { Canvas, DrawnIcon, margin }
import ./charts { Part, Style }
import ./colors { Color }
import ./grid { Place }
import ./lettering { Font }
import ./panels { Panel }
import ./parts { Piece }
import ./svg { Stamp }

// These are in pixels.
const rule_gap = 14   // above and below the line that starts a key
const words_gap = 8   // between an entry's icon and its words
const entry_gap = 36  // between entries that are side by side
const line_gap = 8    // between entries that are one below the other

// In a series with parts, the key's unit belongs to none of them.
pub const unit_color: Color = "#55524d"

// Draws the key below `start`, and returns its bottom. Its entries go side by side if there's room,
// and otherwise one below the other.
pub fn draw(edit canvas: Canvas, panel: Panel, style: Style, stamp: Stamp, start: Int) -> Int {
  proved require start >= 0 and every area in canvas.areas { area.bottom <= start }
  proved require margin + stamp.icon.width <= canvas.right_margin()
  proved require stamp.parts.size == panel.part_count
  claim canvas.width == old canvas.width
  claim result >= start and every area in canvas.areas { area.bottom <= result }
  claim canvas.icons == old canvas.icons + icons_of_key(panel, stamp.number)

  // Each of those icons has words that say how much it stands for, or else its part's name.
  spec first = old canvas.texts.size
  spec unit_icons = icons_of_unit(panel, stamp.number)
  claim canvas.texts.size == first + unit_icons.size + stamp.parts.size
  claim every at, icon in unit_icons { says_amount(canvas.texts[first + at], icon.amount) }
  claim every at, part in stamp.parts { canvas.texts[first + unit_icons.size + at] == part.name }

  right = canvas.right_margin()
  canvas.add_rule(margin, right, start + rule_gap)

  var left = margin, top = start + 2 * rule_gap, bottom = top
  entries = key_entries(panel, style, stamp.parts)
  for index, entry in entries {
    invariant canvas.texts.size == first + index
      and every at in 0..index { canvas.texts[first + at] == entries[at].words }

    invariant left >= margin and start <= top <= bottom
    invariant every area in canvas.areas { area.bottom <= bottom }

    // What's been drawn is above this entry or to its left.
    invariant every area in canvas.areas {
      area.bottom <= top or (left > margin and area.right <= left)
    }

    width = stamp.icon.width + words_gap + Font.label.width(entry.words)
    if left > margin and left + width > right {
      left = margin
      top = bottom + line_gap
    }

    words_left = left + stamp.icon.width + words_gap
    paragraph = Font.label.paragraph(entry.words, room_for_words(canvas, words_left, entry))
    band = Band { top, text_height: paragraph.height(), icon_height: stamp.icon.height }
    icon_place = Place { x: left, y: band.icon_top() }
    canvas.add_icon(stamp, entry.amount, panel.unit, entry.pieces, icon_place)
    canvas.add_text(paragraph, Place { x: words_left, y: band.text_top() })
    bottom = max(bottom, band.bottom())
    left += width + entry_gap
  }

  bottom
}

// An entry's number is never broken, so it may run into the margin. That's always enough, since the
// labels' column holds a value that's at most one digit and a point or a comma shorter. That goes
// for a taken unit too, as all series share the column.
fn room_for_words(canvas: Canvas, left: Int, entry: KeyEntry) -> Int {
  claim left + result <= canvas.width

  room = max(canvas.right_margin() - left, entry.number_width)
  if left + room > canvas.width { panic("the key's number fits beside its icon") }
  room
}

// An icon in the key, and its words. A part's has a name and no number.
data KeyEntry { amount: Amount, pieces: List<Piece> = [], words: Text, number_width: Int = 0 }

fn key_entries(panel: Panel, style: Style, parts: [Part]) -> List<KeyEntry> {
  for_unit = key_amounts(panel).map(amount => KeyEntry {
    amount,
    words: key_words(amount, style),
    number_width: Font.label.width(amounts.format(amount)),
  })

  for_unit + List.filled_by(parts.size, part => KeyEntry {
    amount: panel.unit,
    pieces: [Piece { part, amount: panel.unit }],
    words: parts[part].name,
  })
}

// If a series has partial or divided icons, its key shows a half too, since half the ink isn't
// always half the way across.
fn key_amounts(panel: Panel) -> List<Amount> {
  has_cut =
    panel.rows.any(row => row.any(figure => figure.amount < panel.unit or figure.pieces.size > 1))
  if has_cut and panel.unit % 2 == 0 { [panel.unit, panel.unit / 2] } else { [panel.unit] }
}

fn key_words(amount: Amount, style: Style) -> Text {
  claim says_amount(result, amount)

  noun = if amount == amounts.one { style.singular else style.counts } else { style.counts }
  "= {amounts.format(amount)} {noun}".trim_end()
}

// The rest is what the claims are written in.

// The unit's icons, and then a whole one for each part.
pub spec fn icons_of_key(panel: Panel, stamp: Int) -> [DrawnIcon] {
  icons_of_unit(panel, stamp) + range_list(0, panel.part_count).map(part => DrawnIcon {
    stamp,
    amount: panel.unit,
    unit: panel.unit,
    pieces: [Piece { part, amount: panel.unit }],
  })
}

// A whole icon, and then exactly half of one if any figure is partial or divided, and the unit can
// be halved.
spec fn icons_of_unit(panel: Panel, stamp: Int) -> [DrawnIcon] {
  whole = DrawnIcon { stamp, amount: panel.unit, unit: panel.unit, pieces: [] }
  has_cut = any row in panel.rows {
    any figure in row { figure.amount < panel.unit or figure.pieces.size > 1 }
  }

  if has_cut and panel.unit % 2 == 0 {
    [whole, DrawnIcon { ..whole, amount: panel.unit / 2 }]
  } else {
    [whole]
  }
}

// The words start with an equals sign, and the next of them is the amount.
spec fn says_amount(words: [u8], amount: Int) -> Bool {
  words.starts_with("= ") and amounts.amount_of(words[2..].cut(' ').0) == amount
}
