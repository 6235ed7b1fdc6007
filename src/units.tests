fn unit_for(values: [Str], capacity: Int) -> Text {
  amounts.format(choose(values.map(value => amounts.parse(value)), capacity))
}

test "the unit is the smallest round number that fits" {
  expect unit_for(["120", "4000", "35"], 40) == "100"
  expect unit_for(["120", "4001", "35"], 40) == "200"
  expect unit_for(["8000.01"], 40) == "500"
  expect unit_for(["35,000,000,000,000"], 40) == "1,000,000,000,000"
}

test "the unit is no finer than the numbers" {
  expect unit_for(["3", "2"], 40) == "1"
  expect unit_for(["3", "2.5"], 400) == "0.1"
  expect unit_for(["0.004", "0.07"], 40) == "0.002"
  expect unit_for(["0"], 40) == "1"
}

test "the largest number fits in a single icon" {
  expect unit_for(["999999999999999999.999999999999999999"], 1) == "1,000,000,000,000,000,000"
}

expect tally(amounts.parse("0.3"), amounts.parse("0.1")) == Tally { whole: 3, left_over: 0 }
expect tally(499, 100) == Tally { whole: 4, left_over: 99 }

test "a unit is written as 1, 2 or 5 and zeros" (values: List<Amount>, spare: u8) {
  digits = amounts.format(choose(values, Int(spare) + 1)).trim_chars(ascii_set("0,."))
  expect digits is "1" | "2" | "5"
}
