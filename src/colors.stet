// The colors that icons may have.

// A pale color would hide the cut in a partial icon, whose missing part is pale gray.
pub type Color = Text where is_color(it) and not is_pale(it)

pub fn is_color(text: Str) -> Bool {
  digits = text.strip_prefix("#") else return false
  digits.size is 3 | 6 and digits.bytes.all(digit => digit.to_digit(16) is not none)
}

// Red, green and blue are all d0 or more just when each starts with d, e or f, in either form.
fn is_pale(color: Str) -> Bool {
  match color.lower_ascii().bytes {
    ['#', red, green, blue] | ['#', red, _, green, _, blue, _] => min(red, min(green, blue)) >= 'd'
    else => false
  }
}

// Series that name no color take these in turn, and so do a series' parts.
pub const palette: List<Color> = ["#c8452d", "#1f6f8b", "#3b7a45", "#b9801a", "#6b4c8a"]

// Colors, however they're spelled, so that #c33 and #CC3333 are one.
pub type ColorSet { spellings: Set<List<u8>> = Set() }

pub fn ColorSet.new() -> ColorSet { ColorSet {} }

pub fn ColorSet.has(self, color: Color) -> Bool { @spellings.has(full_spelling(color)) }

// Returns false if the set already has the color.
pub fn ColorSet.add(edit self, color: Color) -> Bool { @spellings.add(full_spelling(color)) }

// Six digits in small letters, as in #cc3333.
pub fn full_spelling(color: Str) -> List<u8> {
  match color.lower_ascii().bytes {
    ['#', red, green, blue] => ['#', red, red, green, green, blue, blue]
    six_digits => six_digits
  }
}
