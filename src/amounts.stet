// The designer's numbers. They're kept exactly, since in floating point 0.3 / 0.1 rounds down to 2.

// How many digits a number may have on each side of its point.
pub const max_digits = 18

pub const one: i128 = 1_000_000_000_000_000_000
pub const limit: i128 = one * one

// A quantity, counted in steps of its last possible decimal place, so that 1 is `one`.
pub type Amount = i128 where 0 <= it <= limit

pub table Problem | message: Str {
  not_a_number    | "expected a number such as 1200, 1,200 or 0.75"
  negative        | "icons can't show a negative number"
  too_many_digits | "a number can have at most 18 digits on each side of its point"
}

// Reads a number such as "1200", "1,200" or "0.75".
pub fn parse(text: Str) -> Amount {
  if text.starts_with("-") { fail Problem.negative }

  (before, after) = text.cut('.')
  whole = before.replace(",", "")
  fraction = after else "0"
  if not is_digits(whole) or not is_digits(fraction) { fail Problem.not_a_number }

  // A comma anywhere else is probably a decimal comma, and ignoring it would change the number.
  if before.has(',') and (before != whole.with_commas() or before.starts_with("0")) {
    fail Problem.not_a_number
  }

  if whole.size > max_digits or fraction.size > max_digits { fail Problem.too_many_digits }

  value_of(whole) * one + value_of(fraction.pad_end(max_digits, '0'))
}

fn is_digits(text: Str) -> Bool {
  not text.is_empty() and text.bytes.all(byte => byte.is_digit())
}

fn value_of(digits: Str) -> i128 { digits.to_int() else panic("18 digits fit in an Int") }

// Writes an amount in full, as in "1,200.5".
pub fn format(amount: Amount) -> Text {
  whole = Int(amount / one)
  fraction = Int(amount % one)
  "{whole.with_commas()}.{fraction.zero_pad(max_digits)}".without_trailing_zeros()
}
