// Estimates the room that text takes. The viewer supplies the font, so the widths are those of
// Helvetica and Arial, rounded up. Outside ASCII they're a guess, which a few wide letters exceed.
import unicode
import unicode/wrapping
import ./amounts { Amount }

pub table Font | size: Int | line_height: Int | is_bold: Bool | color: Str {
  title        | 28        | 34               | true          | "#22201d"
  heading      | 18        | 24               | true          | "#22201d"
  label        | 14        | 17               | false         | "#22201d"
  small        | 12        | 16               | false         | "#6b665e"
}

// In pixels, rounded up.
pub fn Font.width(self, text: Str) -> Int {
  claim result >= 0

  var thousandths = 0
  for letter in unicode.graphemes(text) { thousandths += advance(letter) }

  percent = if @is_bold { 110 } else { 100 }
  (thousandths * @size * percent).ceil_div(100_000)
}

// The width of a row's value, or of a part's number.
pub fn number_width(number: Amount) -> Int { Font.small.width(amounts.format(number)) }

// A letter's width, in thousandths of the font's size.
fn advance(letter: Str) -> Int {
  // An emoji can start with an ASCII byte, as a keycap does.
  if letter.size > 1 and unicode.display_width(letter) > 1 { return 1250 }

  match letter[0] {
    ' ' | 'i' | 'j' | 'l' | 'I' | '.' | ',' | ':' | ';' | '\'' | '!' => 280
    'f' | 'r' | 't' | '(' | ')' | '-' | '/' => 360
    'm' | 'w' | 'M' | 'W' | '@' | '%' => 1020
    'a'..='z' | '0'..='9' => 560
    0..=127 => 780
    else => if letter.size > 2 { 1250 } else { 780 }
  }
}

// Text that's been broken into lines. Only a line that can't be broken at all, such as a single
// letter, can be wider than `width`.
pub type Paragraph {
  pub readonly text: ProofOnly<Text>,
  pub readonly font: Font,
  pub readonly lines: List<Text>,
  pub readonly width: Int,
}

pub fn Paragraph.height(self) -> Int { @lines.size * @font.line_height }

// Breaks text into lines at its spaces. A word that's too long for a line is broken too, between
// any of the pieces that `split` gives.
pub fn Font.paragraph(
  self,
  text: Str,
  room: Int,
  split: fn(Str) -> List<Str> = letters_of,
) -> Paragraph {
  claim result.text == text and result.width == min(@width(text), room)

  width = @width(text)
  lines: List<Text> = if text.is_empty() {
    []
  } else if width <= room {
    [text]
  } else {
    wrapping
      .at_spaces(text, F64(room), word => F64(@width(word)))
      .flat_map(line => @fill_lines(split(line), room))
  }

  Paragraph { text: proof_only(text), font: self, lines, width: min(width, room) }
}

pub fn letters_of(text: Str) -> List<Str> { unicode.graphemes(text).list() }

// Puts as many pieces on each line as fit, and at least one.
fn Font.fill_lines(self, pieces: [Str], room: Int) -> List<Text> {
  var lines = List<Text>(), line = ""
  for piece in pieces {
    if not line.is_empty() and @width(line + piece) > room { lines.push(replace(edit line, "")) }
    line.add(piece)
  }

  lines + [line]
}
