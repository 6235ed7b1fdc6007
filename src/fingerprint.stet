// A chart's fingerprint, which is part of every id in its picture.
//
// Ids reach across a whole web page, so pictures that are pasted into one need different ids, or
// one would be drawn with another's icons and cuts. Yet the same chart has to give the same bytes.
// So the fingerprint is a hash of all that the chart says, but not of how its file is laid out.
//
// What's hashed is the JSON of the records below. They're copies of the program's own, so that
// those can be renamed and reordered freely. Here, changing a field's name, place or type changes
// the ids of every picture. To hash something new, add a field that's left out when it isn't used,
// so that other pictures keep their ids: an optional, or a list that `omits_defaults` covers.
import json { Json }
import sha256
import ./amounts { Amount }
import ./charts { Chart, Part, Row, Series, Style }
import ./icons { Icon }
import ./ink { Slice }
import ./shapes { Ring }

// The first 48 bits of the SHA-256.
pub fn of(chart: Chart) -> Int {
  digest = sha256.sha256(json.encode(hashed_chart(chart)))
  Int((digest.be64(0) else panic("a digest has 32 bytes")) >> 16)
}

data HashedChart { title: Str, note: Str, width: Int, series: List<HashedSeries> }

// Each `line` is always 0, so that a comment or a blank line doesn't change the ids.
data HashedSeries {
  line: Int,
  name: Str,
  icon: HashedIcon,
  style: HashedStyle,
  rows: List<HashedRow>,
  parts: List<HashedPart> = [],
  same_as: HashedLink?,
}

data HashedStyle { color: Str, counts: Str, singular: Str?, block: Int, lines: Int }
data HashedRow { label: Str, value: Amount, parts: List<Amount> = [] }
data HashedPart { name: Str, color: Str }
data HashedLink { line: Int, series: Int }

// `profile` and `joined` are worked out from the rest. So a change in how ink is measured or traced
// changes the ids too, and two pictures that draw one icon differently can't share it.
data HashedIcon {
  shapes: List<HashedShape>,
  width: Int,
  height: Int,
  fill: Str,
  profile: HashedProfile,
  joined: List<List<HashedPoint>>?,
}

data HashedShape { outline: List<HashedPoint>, holes: List<List<HashedPoint>> }
data HashedPoint { x: F64, y: F64 }
data HashedProfile { slices: List<HashedSlice> }
data HashedSlice { left: F64, right: F64, left_thickness: F64, right_thickness: F64 }

// An optional that's none is always left out. These two also leave out `parts` if there are none.
HashedChart is Json
HashedSeries is Json { omits_defaults = true }
HashedRow is Json { omits_defaults = true }

// The patterns below name every field of a chart and its series, so a new one doesn't compile until
// it's dealt with here.
fn hashed_chart(chart: Chart) -> HashedChart {
  Chart { title, note, width, series } = chart
  HashedChart { title, note, width, series: series.map(hashed_series) }
}

fn hashed_series(series: Series) -> HashedSeries {
  Series { line: _, name, icon, style, rows, parts, same_as } = series
  HashedSeries {
    line: 0,
    name,
    icon: hashed_icon(icon),
    style: hashed_style(style),
    rows: rows.map(hashed_row),
    parts: parts.map(hashed_part),
    same_as: same_as.map(link => HashedLink { line: 0, series: link.series }),
  }
}

fn hashed_style(style: Style) -> HashedStyle {
  Style { color, counts, singular, block, lines } = style
  HashedStyle { color, counts, singular, block, lines }
}

fn hashed_row(row: Row) -> HashedRow {
  Row { label, value, parts } = row
  HashedRow { label, value, parts }
}

fn hashed_part(part: Part) -> HashedPart {
  Part { name, color } = part
  HashedPart { name, color }
}

fn hashed_icon(icon: Icon) -> HashedIcon {
  Icon { shapes, width, height, fill, profile, joined } = icon
  HashedIcon {
    shapes: shapes.map(shape => HashedShape {
      outline: hashed_ring(shape.outline),
      holes: shape.holes.map(hashed_ring),
    }),
    width,
    height,
    fill: fill.name,
    profile: HashedProfile { slices: profile.slices.map(hashed_slice) },
    joined: joined.map(rings => rings.map(hashed_ring)),
  }
}

fn hashed_slice(slice: Slice) -> HashedSlice {
  Slice { left, right, left_thickness, right_thickness } = slice
  HashedSlice { left, right, left_thickness, right_thickness }
}

fn hashed_ring(ring: Ring) -> List<HashedPoint> {
  ring.map(corner => HashedPoint { x: corner.x, y: corner.y })
}
