import ./chart_file { colors_in, complaint, parse, parts_of }
import ./samples { headed, start, with_parts }

// In one series

test "two parts can't have one name or one color, however it's spelled" {
  name = each("Café noir", "#123 Café noir", "Café \t noir", "Cafe\u{301} noir")
  expect complaint(with_parts(["Café noir", "b", name]))
    == "5: another part of this series has this name"
  expect complaint(with_parts(["#c33 a", "b", "{each("#c33", "#C33", "#CC3333")} c"]))
    == "5: another part of this series has this color"
}

expect parts_of(["#c33 a", "#cc3334 A", "#c33000 b"]).size == 3

test "a part with no color takes the first that no other part names or has taken" {
  expect parts_of(["#1f6f8b a", "b", "c"]) == ["#1f6f8b/a", "#c8452d/b", "#3b7a45/c"]
  expect parts_of(["a", "#C8452D b"]) == ["#1f6f8b/a", "#C8452D/b"]
  expect parts_of(["a", "b", "c", "d", "e", "#000 f"]).map(part => "{part.cut('/').0}")
    == ["#c8452d", "#1f6f8b", "#3b7a45", "#b9801a", "#6b4c8a", "#000"]
}

test "a part that finds no color left is reported" {
  message = "the palette has no color left for this part: give it one, as in `part: #333 Name`"
  expect complaint(with_parts(["a", "b", "c", "d", "e", "f", "g"])) == "8: {message}"
  expect complaint(with_parts(["a", "b", "c", "d", "e", "#3B7A45 f"])) == "7: {message}"
}

test "series that share no unit color their parts apart, and change no other's color" {
  split = with_parts(["a", "#123 b"])
  [first, plain, last] =
    parse("{split}\n{start}a = 1\n{split}").series else panic("there are three")
  expect first.parts == last.parts and plain.parts.is_empty() and plain.style.color == "#1f6f8b"
}

// In series that share a unit

// A series of six lines, or more if it has over two parts, that takes the unit of `all`.
fn taker(parts: [Str]) -> Text { "{with_parts(parts)}\nunit: same as all\n" }

test "a part takes the first color that's written for its name, and a written one stands" {
  named = headed("all", "color: #c8452d")  // This isn't a part's, so it stays in the palette.
  chart = parse(taker(["a", "b"]) + taker(["#100 b", "c"]) + named + taker(["#200 b", "a"]))
  expect colors_in(chart) == ["#c8452d", "#100", "#100", "#1f6f8b", "#200", "#c8452d"]
}

test "a part can't take a color that another in its series has taken" {
  others = taker(["#c33 a", "c"]) + taker(["#CC3333 b", "c"]) + headed("all")
  expect complaint(taker(["a", "b"]) + others)
    == "4: this part would take #CC3333 from a series that shares its unit, but another "
      + "part of this series has that color: give it one, as in `part: #333 Name`"
}
