// Chooses what one icon stands for, and counts a value in icons.
import ./amounts { Amount }

// What one icon stands for.
pub type Unit = Amount where it >= 1

// A value in icons: `whole` of them, and then one that shows `left_over` out of a unit.
pub data Tally { whole: Int, left_over: Amount }

pub fn tally(value: Amount, unit: Unit) -> Tally {
  claim result.whole == value / unit

  // The icons add up to the value, and a partial icon is less than a whole one.
  claim result.whole * unit + result.left_over == value and result.left_over < unit

  Tally { whole: Int(value / unit), left_over: value % unit }
}

// Whether `capacity` icons are enough to show the value. A partial icon takes a whole one's place.
pub fn fits(value: Amount, unit: Unit, capacity: Int) -> Bool {
  claim result == (value <= unit * capacity)

  (value + unit - 1) / unit <= capacity
}

spec fn is_power_of_ten(number: Int) -> Bool {
  if number < 10 { number == 1 } else { number % 10 == 0 and is_power_of_ten(number / 10) }
}

// The round numbers are 1, 2, 5, 10, 20, 50 and so on.
pub spec fn is_round(number: Int) -> Bool {
  if number < 10 { number is 1 | 2 | 5 } else { number % 10 == 0 and is_round(number / 10) }
}

// Returns the last decimal place that any value uses, or 1 if they're all whole. No unit is finer
// than this, so that three houses aren't drawn as thirty tenths of a house.
pub fn last_place(values: [Amount]) -> Unit {
  claim is_power_of_ten(result) and result <= amounts.one
  claim every value in values { value % result == 0 }

  // Unless it's the ones, some value has a digit other than 0 in that place.
  claim result == amounts.one or any value in values { value % (result * 10) != 0 }

  var place: Unit = 1
  while place < amounts.one and values.all(value => value % (place * 10) == 0) { place *= 10 }
  place
}

// Returns the smallest round unit, from the values' last decimal place up, at which every value
// fits in `capacity` icons.
pub fn choose(values: [Amount], capacity: Int) -> Unit {
  require capacity >= 1
  claim is_round(result) and result >= last_place(values)
  claim every value in values { value <= result * capacity }
  claim every smaller: Int {
    if is_round(smaller) and last_place(values) <= smaller < result {
      any value in values { value > smaller * capacity }
    }
  }

  smallest_round_unit(values.max() else 0, capacity, from: last_place(values))
}

fn smallest_round_unit(largest: Amount, capacity: Int, from: Unit) -> Unit {
  require capacity >= 1
  proved require is_power_of_ten(from)
  claim is_round(result) and result >= from and largest <= result * capacity
  claim every smaller: Int {
    if is_round(smaller) and from <= smaller < result { largest > smaller * capacity }
  }

  var power = from
  loop {
    // Every round number below `power` has been tried, and was too small.
    invariant every smaller: Int {
      if is_round(smaller) and from <= smaller < power { largest > smaller * capacity }
    }

    proof round_numbers_from(power)

    if fits(largest, power, capacity) { return power }
    if fits(largest, 2 * power, capacity) { return 2 * power }
    if fits(largest, 5 * power, capacity) { return 5 * power }
    power *= 10
  }
}

// There are just three round numbers between one power of ten and the next.
proof fn round_numbers_from(power: Int) {
  require is_power_of_ten(power)
  claim is_round(power) and is_round(2 * power) and is_round(5 * power)
  claim every number: Int {
    if power <= number < 10 * power {
      is_round(number) == (number == power or number == 2 * power or number == 5 * power)
    }
  }

  if power >= 10 { round_numbers_from(power / 10) }
}
