// The designer's numbers. They're kept exactly, since in floating point 0.3 / 0.1 rounds down to 2.

// How many digits a number may have on each side of its point.
pub const max_digits = 18

pub const one: i128 = 1_000_000_000_000_000_000
pub const limit: i128 = one * one

// A quantity, counted in steps of its last possible decimal place, so that 1 is `one`.
pub type Amount = i128 where 0 <= it <= limit

pub table Problem | message: Str {
  not_a_number    | "expected a number such as 1200, 1,200 or 0.75"
  negative        | "icons can't show a negative number"
  too_many_digits | "a number can have at most 18 digits on each side of its point"
}

spec fn are_digits(digits: [u8]) -> Bool {
  1 <= digits.size <= max_digits and every digit in digits { '0' <= digit <= '9' }
}

spec fn without_commas(text: [u8]) -> [u8] { text.filter(byte => byte != ',') }

// Digits, with commas between all of the thousands or none, and then perhaps a point and digits.
spec fn is_number(text: [u8]) -> Bool {
  (before, after) = text.cut('.')
  whole = without_commas(before)
  are_digits(whole)
    and (not before.has(',') or before == decimal_with_commas(value_of_digits(whole, 10)))
    and if after is some(fraction) { are_digits(fraction) }
}

// The amount that a number's digits say.
pub spec fn amount_of(text: [u8]) -> Int {
  (before, after) = text.cut('.')
  fraction = after else []
  value_of_digits(without_commas(before), 10) * one
    + value_of_digits(fraction, 10) * Int(10).power(max_digits - fraction.size)
}

// Reads a number such as "1200", "1,200" or "0.75".
pub fn parse(text: Str) -> Amount {
  claim succeeds == is_number(text)
  claim if succeeds { result == amount_of(text) }

  if text.starts_with("-") { fail Problem.negative }

  (before, after) = text.cut('.')
  whole = before.replace(",", "")
  fraction = after else "0"
  proof commas_are_dropped(before)
  if not is_digits(whole) or not is_digits(fraction) { fail Problem.not_a_number }

  proof one_decimal(whole)

  // A comma anywhere else is probably a decimal comma, and ignoring it would change the number.
  if before.has(',') and (before != whole.with_commas() or before.starts_with("0")) {
    fail Problem.not_a_number
  }

  if whole.size > max_digits or fraction.size > max_digits { fail Problem.too_many_digits }

  proof zeros_multiply(fraction, max_digits - fraction.size)
  prove fraction.bytes.char_count() == fraction.size by { digits_are_chars(fraction) }
  value_of(whole) * one + value_of(fraction.pad_end(max_digits, '0'))
}

fn is_digits(text: Str) -> Bool {
  not text.is_empty() and text.bytes.all(byte => byte.is_digit())
}

fn value_of(digits: Str) -> i128 { digits.to_int() else panic("18 digits fit in an Int") }

// Writes an amount in full, as in "1,200.5".
pub fn format(amount: Amount) -> Text {
  claim amount_of(result) == amount
  claim not result.is_empty() and every byte in result.bytes { byte is '0'..='9' | ',' | '.' }

  // It has commas between the thousands, and no more decimal places than it needs.
  claim result.cut('.').0 == decimal_with_commas(amount / one)
  claim if result.cut('.').1 is some(places) { are_digits(places) and places.last() != '0' }

  whole = Int(amount / one).with_commas()
  fraction = Int(amount % one)
  proof decimal_without_commas(amount / one)
  if fraction == 0 { return whole }

  padded = fraction.zero_pad(max_digits)
  places = padded.trim_end_chars("0")
  proof number_reads_back(fraction, max_digits)
  prove padded.size == max_digits
  prove padded == places + repeated_byte('0', max_digits - places.size)
  proof zeros_multiply(places, max_digits - places.size)
  proof cut_at_point(whole, places)
  "{whole}.{places}"
}

proof fn cut_at_point(whole: [u8], places: [u8]) {
  require not whole.has('.')
  claim whole.cut('.').0 == whole and whole.cut('.').1 is none
  claim (whole + "." + places).cut('.').0 == whole and (whole + "." + places).cut('.').1 == places
}

proof fn commas_are_dropped(text: [u8]) { claim text.replace(",", "") == without_commas(text) }

proof fn digits_are_chars(digits: [u8]) {
  require every digit in digits { '0' <= digit <= '9' }
  claim digits.char_count() == digits.size
}

proof fn zeros_multiply(digits: [u8], zeros: Int) {
  claim value_of_digits(digits + repeated_byte('0', zeros), 10)
    == value_of_digits(digits, 10) * Int(10).power(zeros)
}
