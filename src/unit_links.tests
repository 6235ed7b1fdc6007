import ./chart_file { complaint, parse }
import ./samples { headed }

fn links_in(all: [Text]) -> List<SameAs?> {
  parse(all.join("")).series.map(series => series.same_as)
}

test "a series may be named from above and below, by several others" {
  expect links_in([headed("a", "unit: same as b"), headed("b"), headed("c") + "unit: same as b"])
    == [SameAs { line: 2, series: 1 }, none, SameAs { line: 13, series: 1 }]
}

test "a heading matches by its words, however they're spaced" {
  spellings: List<Text> = ["Café noir", "Café \t noir", "Café\u{a0}noir", "Cafe\u{301} noir"]
  setting = "unit:{each("same as ", " same \t as\u{a0} ")}{each(spellings)}"
  expect links_in([headed(each(spellings)), headed("b", setting)])[1]
    == SameAs { line: 6, series: 0 }
}

test "a heading may look like anything else" {
  heading = each("100", "same as b", "Women (n = 412)", "size: 3", "// a")
  expect links_in([headed(heading), headed("b", "unit: same as {heading}")])[1]?.series == 0
}

test "a heading that no series has is reported" {
  heading = each("new homes", "New", "Newhomes", "New homes 2", "homes New")
  expect complaint(headed("New homes") + headed("b", "unit: same as {heading}"))
    == "6: no series has the heading `{heading}`"
}

test "a heading that two series have is reported, but only if it's named" {
  twins = headed("New homes") + headed("New  homes")
  message = "more than one series has the heading `New homes`"
  expect complaint(twins + headed("b", "unit: same as New homes")) == "10: {message}"
  expect complaint(headed("New homes") + headed("New homes", "unit: same as New homes"))
    == "6: {message}"
  expect complaint(twins + headed("a") + headed("b", "unit: same as a")) == "no complaint"
}

test "a series can't name itself, or one that has a `unit:` too" {
  expect complaint(headed("a", "unit: same as a")) == "2: a series can't take its own unit"

  (a, b, c) = (headed("a"), headed("b", "unit: same as a"), headed("c", "unit: same as b"))
  message = "`b` has a `unit:` too: name a series that has none"
  expect complaint(a + b + c) == "10: {message}"
  expect complaint(c + b + a) == "2: {message}"
  expect complaint(headed("a", "unit: same as b") + b) == "2: {message}"
}
