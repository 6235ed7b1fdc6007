test "numbers are read exactly" {
  expect parse("0") == 0
  expect parse("1200") == 1200 * one
  expect parse("1,200,000.5") == 1_200_000 * one + one / 2
  expect parse("0.3") == 3 * parse("0.1")
  expect parse("0.000000000000000001") == 1
  expect parse("999999999999999999.999999999999999999") == limit - 1
}

test "anything doubtful is refused" {
  text = each("", ".", "1.", "1,5", "0,125", "12,34,567", ",100", "1.000,5", "1 000", "1e3", "+1")
  expect parse(text) fails :not_a_number
}

expect parse("-4") fails :negative
expect parse("1000000000000000000") fails :too_many_digits
expect parse("0.0000000000000000001") fails :too_many_digits

expect format(0) == "0"
expect format(1200 * one) == "1,200"
expect format(one / 20) == "0.05"

test "what's written reads back the same" (amount: Amount) {
  if amount < limit { expect parse(format(amount)) == amount }
}
