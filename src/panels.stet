// Turns a series into rows of placed icons.
import ./amounts { Amount }
import ./charts { Series }
import ./grid { Grid, Measure, Place, Room, icons_keep_to_their_lines, icons_never_touch }
import ./icons { Icon }
import ./parts { Piece, Supply }
import ./series_units { Taken, overflows, unit_chosen_by }
import ./units { Unit }

// One icon, and how much it stands for. It's whole if that's the unit. In a series with parts, it
// has a piece for each that has ink in it.
pub data Figure { place: Place, amount: Amount, pieces: List<Piece> }

// `rows` has the figures for each of the series' rows.
pub data Panel { grid: Grid, unit: Unit, rows: List<List<Figure>>, part_count: Size }

// Lays out a series whose icons have `width` pixels of the page.
pub fn arrange(series: Series, width: Room, taken: Taken? = none) -> Panel {
  claim fails
    == (width < series.pattern().width_of(1)
      or (taken is some(other) and overflows(series, width, other.unit)))
  claim if succeeds {
    (if taken is some(other) { result.unit == other.unit } else { units.is_round(result.unit) })
      and result.rows.size == series.rows.size
      and result.part_count == series.parts.size
  }

  claim if succeeds {
    every at, row in series.rows { shows(result.rows[at], row.value, result.unit) }
  }

  claim if succeeds {
    every at, row in series.rows { is_split_into(result.rows[at], row.parts) }
  }

  // The grid is for this series' icons and blocks, and has all of the width.
  claim if succeeds {
    result.grid.width == width
      and result.grid.pattern.icon_width == series.icon.width
      and result.grid.pattern.icon_height == series.icon.height
      and result.grid.pattern.block == series.style.block
  }

  // A series' own unit is no finer than its values. With any smaller one that isn't either, some
  // row would need more icons than its lines hold.
  spec finest = units.last_place(series.rows.map(row => row.value))
  claim if succeeds and taken is none {
    result.unit >= finest and result.unit == unit_chosen_by(series, width)
  }

  claim if succeeds and taken is none {
    every smaller: Int {
      if units.is_round(smaller) and finest <= smaller < result.unit {
        any row in series.rows {
          row.value > smaller * (series.style.lines * result.grid.icons_per_line())
        }
      }
    }
  }

  // The icons take the grid's places in order, so `icons_come_in_blocks` applies to them.
  claim if succeeds {
    every row in result.rows {
      every at, figure in row { figure.place == result.grid.place(at) }
    }
  }

  claim if succeeds {
    every row in result.rows { are_placed_apart(row, series.icon, width) }
  }

  // No icon leaves the room that the series has.
  claim if succeeds {
    every row in result.rows {
      every figure in row {
        0 <= figure.place.x
          and figure.place.x + series.icon.width <= width
          and figure.place.y + series.icon.height <= result.grid.height(series.style.lines)
      }
    }
  }

  grid = series.grid(width)
  unit = series_units.unit_of(series, grid, taken)
  Panel {
    grid,
    unit,
    rows: series.rows.map(row => figures(row.value, row.parts, unit, grid, series.style.lines)),
    part_count: series.parts.size,
  }
}

fn figures(
  value: Amount,
  numbers: [Amount],
  unit: Unit,
  grid: Grid,
  lines: Measure,
) -> List<Figure> {
  proved require value <= unit * (lines * grid.icons_per_line())
  proved require numbers.is_empty() or numbers.sum() == value
  claim shows(result, value, unit)
  claim is_split_into(result, numbers)
  claim every at, figure in result { figure.place == grid.place(at) }
  claim every at, figure in result {
    every earlier in 0..at {
      figure.place.x > result[earlier].place.x + grid.pattern.icon_width
        or figure.place.y > result[earlier].place.y + grid.pattern.icon_height
    }
  }

  claim every figure in result {
    figure.place.y + grid.pattern.icon_height <= grid.height(lines)
  }

  tally = units.tally(value, unit)
  count = tally.whole + Int(tally.left_over > 0)

  var row = List<Figure>(), supply = Supply(numbers)
  for at in 0..count {
    invariant numbers.is_empty() or supply.left() == max(value - at * unit, 0)
    invariant every part in 0..numbers.size {
      row.sum(figure => parts.ink_of(figure.pieces, part)) == supply.given(part)
    }

    invariant every earlier, figure in row {
      is_filled(figure, numbers.size) and (earlier == 0 or follows(figure, row[earlier - 1]))
    }

    invariant every piece in (row.last()?.pieces else []) { piece.part <= supply.part }

    proof icons_keep_to_their_lines(grid, at, lines)
    spec place = grid.place(at)
    prove every earlier in 0..at {
      place.x > row[earlier].place.x + grid.pattern.icon_width
        or place.y > row[earlier].place.y + grid.pattern.icon_height
    } by {
      icons_never_touch(grid, earlier, at)
    }

    amount = if at < tally.whole { unit } else { tally.left_over }
    row.push(Figure { place: grid.place(at), amount, pieces: supply.next_pieces(amount) })
  }

  prove supply.left() == 0
  prove has_ink_of(row, numbers)
  row
}

// Splitting a series' rows changes neither its unit, nor any icon's place or amount.
pub proof fn parts_change_only_colors(split: Series, plain: Series, width: Room, taken: Taken?) {
  require split.pattern() == plain.pattern() and split.style.lines == plain.style.lines
  require split.rows.map(row => row.value) == plain.rows.map(row => row.value)
  claim if arrange(plain, width, taken) returns before
      and arrange(split, width, taken) returns after {
    after.unit == before.unit
      and after.rows.size == before.rows.size
      and every at, row in before.rows { are_alike(after.rows[at], row) }
  }
}

// The rest is what the claims are written in.

// The row has value / unit whole icons, rounded down, and then one for what's left over, if any.
pub spec fn shows(row: [Figure], value: Int, unit: Unit) -> Bool {
  row.size == value / unit + Int(value % unit > 0) and every at, figure in row {
    figure.amount == if at < value / unit { unit } else { value % unit }
  }
}

// Each part's ink in the row adds up to its number. The parts come in order and fill each icon.
pub spec fn is_split_into(row: [Figure], numbers: [Amount]) -> Bool {
  has_ink_of(row, numbers) and every at, figure in row {
    is_filled(figure, numbers.size) and (at == 0 or follows(figure, row[at - 1]))
  }
}

spec fn has_ink_of(row: [Figure], numbers: [Amount]) -> Bool {
  every part, number in numbers {
    row.sum(figure => parts.ink_of(figure.pieces, part)) == number
  }
}

// Its pieces are in order, and each has some ink. If the series has parts, they make up its amount.
spec fn is_filled(figure: Figure, part_count: Int) -> Bool {
  (part_count == 0 or figure.pieces.sum(piece => piece.amount) == figure.amount)
    and every at, piece in figure.pieces {
      piece.amount > 0
        and piece.part < part_count
        and (at == 0 or figure.pieces[at - 1].part < piece.part)
    }
}

spec fn follows(later: Figure, earlier: Figure) -> Bool {
  every first in earlier.pieces {
    every second in later.pieces { first.part <= second.part }
  }
}

// Each icon is within the width, and is either right of or below each one before it, with a gap.
pub spec fn are_placed_apart(row: [Figure], icon: Icon, width: Int) -> Bool {
  every at, figure in row {
    0 <= figure.place.x <= width - icon.width and 0 <= figure.place.y and every earlier in 0..at {
      figure.place.x > row[earlier].place.x + icon.width
        or figure.place.y > row[earlier].place.y + icon.height
    }
  }
}

spec fn are_alike(row: [Figure], other: [Figure]) -> Bool {
  row.size == other.size and every at, figure in row {
    figure.place == other[at].place and figure.amount == other[at].amount
  }
}
