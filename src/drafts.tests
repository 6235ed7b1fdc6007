import ./chart_file { complaint }
import ./samples { homes, start, with_parts }

// Outlines and holes

test "a series that can't be drawn is reported" {
  expect complaint("\n{start}") == "2: this series has no rows"
  expect complaint("series:\na = 1") == "1: this series has no `outline:`"
  expect complaint("series:\noutline: 0,0 1,1 2,2\na = 1")
    == "2: this icon has too little ink to see"
  expect complaint("{start}outline: 0,0 1,0 1,1\nhole: 2,0 3,0 3,1\na = 1")
    == "3: a hole of this outline reaches outside it, or overlaps another hole"
}

test "a hole that was copied from far across the artboard is reported" {
  expect complaint("{homes}hole: 3040,3056 3060,3056 3060,3080 3040,3080\na = 3")
    == "2: a hole of this outline reaches outside it, or overlaps another hole"
}

const missing_series =
  "this outline is apart from the series' others: is a `series:` line missing above it?"

test "a forgotten `series:` line is reported" {
  expect complaint("{start}Leeds = 2340\noutline: 50,0 90,80 10,80\nLeeds = 365")
    == "4: {missing_series}"
}

table Line | words: Str {
  series   | "series:"
  outline  | "outline: 0,0 4,0 4,2 0,2"
  hole     | "hole: 1,1 1,1 1,1"
  row      | "a = 1"
  comment  | "// a = 1"
}

test "an outline is refused just when a row parts it from another in its series" (
  drawn: List<Line>,
) {
  // Each series is finished off with whatever it lacks, and a hole needs an outline.
  var lines: List<Line> = [], parted: Int? = none
  for part in drawn.split_where(line => line is :series) {
    var body = part.filter(line => line is not :hole or part.first() == Line.outline)
    for needed in [Line.outline, Line.row] { body.push_unique(needed) }

    lines.push(:series)
    for at, line in body {
      is_parted = line is :outline
        and any row in 0..at { body[row] is :row and body[..row].has(:outline) }
      lines.push(line)
      if is_parted and parted is none { parted = lines.size }
    }
  }

  expected = if parted is some(number) { "{number}: {missing_series}" } else { "no complaint" }
  expect complaint(lines.map(line => line.words).join("\n")) == expected
}

// Parts

test "a part that's alone, out of place or nameless is reported" {
  expect complaint(with_parts(["a"])) == "3: a series needs two or more parts, or none"
  expect complaint("part: a") == "1: `part` needs a `series:` line above it"
  expect complaint("{with_parts(["a", "b"])}\npart: c")
    == "6: a part belongs above its series' rows"
  expect complaint("series:\na = 1\npart: b\npart: c") == "3: a part belongs above its series' rows"
  expect complaint(with_parts(["a", each("", "#123", "#123 \u{a0}")])) == "4: this part has no name"
}

test "a series with parts can't have a color, and the later line is named" {
  message = "a series with parts can't have a `color:`, since each part has its own"
  expect complaint("{start}color: #123\npart: a\npart: b") == "4: {message}"
  expect complaint("{start}part: a\npart: b\ncolor: #123") == "5: {message}"
  expect complaint("{with_parts(["a", "b"])}\ncolor: #123") == "6: {message}"
}
