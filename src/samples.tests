// Shapes and charts for the tests to share.
import ./shapes { Point, Ring, Shape }

pub fn ring(corners: [(F64, F64)]) -> Ring { corners.map(((x, y)) => Point { x, y }) }

pub fn box(left: F64, top: F64, right: F64, bottom: F64) -> Ring {
  ring([(left, top), (right, top), (right, bottom), (left, bottom)])
}

pub fn solid(outline: Ring) -> Shape { Shape { outline } }

pub const house = "outline: 50,0 100,46 88,46 88,96 12,96 12,46 0,46"

// The first two lines of a series of houses.
pub const homes = "series: Homes\n{house}\n"

pub const split_homes = """
  series: New homes
    counts: homes
    {house}
    part: #1f6f8b Social
    part: Shared
    part: Market
    Leeds = 630 + 25 + 1,685
    York = 0 + 400 + 30
  """

pub const split_wine = """
  series: Wine
  fill: up
  outline: 50,0 100,100 0,100
  part: White wine
  part: #C8452D Red wine
  Jura = 0.75+1.25
  Loire = 0 + 0
  """

pub const years = """
  series: 2015
  counts: homes
  unit: same as 2025
  {house}
  Leeds = 1,400
  series: 2025
  counts: homes
  {house}
  Leeds = 2,340
  """

pub const two_wines = """
  series: Red wine
  outline: 50,0 100,100 0,100
  Jura = 1.5
  series: White wine
  fill: up
  outline: 50,0 100,100 0,100
  part: Dry
  part: Sweet
  Jura = 0.75 + 1.25
  unit: same as Red   wine
  """

// The first two lines of a series whose icon doesn't matter.
pub const start = "series: Homes\noutline: 0,0 4,0 4,2 0,2\n"

pub const two_parts = "{start}part: a\npart: b\n"

// A series whose first `part:` is on line 3, and which has one row.
pub fn with_parts(parts: [Str]) -> Text {
  "{start}{parts.map(part => "part: {part}\n").join("")}a = 1{" + 1".repeat(parts.size - 1)}"
}

// A series of four lines, of which `setting` is the second.
pub fn headed(heading: Str, setting: Str = "") -> Text {
  "series: {heading}\n{setting}\noutline: 0,0 4,0 4,2 0,2\na = 1\n"
}

pub const wedges = "series: Wedges\nsize: 40\nlines: 1\ncolor: #123\noutline: 0,0 1,0 1,1\n"

pub const split_wedges =
  "series:\nsize: 40\nlines: 1\noutline: 0,0 1,0 1,1\npart: #100 a\npart: #200 b\npart: #300 c\n"
