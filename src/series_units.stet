// Gives each series its unit: one that's chosen for its own rows, or the one that it takes.
import ./amounts
import ./charts { Chart, Mistake, Series }
import ./grid { Grid, Room }
import ./units { Unit }

// A unit that a series takes from another, and the line of the chart file that asks for it.
pub data Taken { unit: Unit, line: Int }

// The unit that each series takes from another, if it does. Each is chosen just once, however many
// series name it.
pub fn taken_units(chart: Chart, room: Room) -> List<Taken?> {
  claim if fails {
    any series in chart.series { room < series.pattern().width_of(1) }
  }

  claim if succeeds {
    result.size == chart.series.size and every at, series in chart.series {
      result[at] == taken_by(series, chart, room)
        and (result[at] is none) == (series.same_as is none)
    }
  }

  var chosen = Map<Size, Unit>(), taken = List<Taken?>()
  for index, series in chart.series {
    invariant every at, unit in chosen {
      at < chart.series.size and unit_chosen_by(chart.series[at], room) == unit
    }

    invariant taken.size == index and every at in 0..index {
      taken[at] == taken_by(chart.series[at], chart, room)
        and (taken[at] is none) == (chart.series[at].same_as is none)
    }

    link = series.same_as else {
      taken.push(none)
      continue
    }

    named = chart.series[link.series]
    unit = chosen.get_or_insert_by(link.series, () => own_unit(named, named.grid(room)))
    taken.push(Taken { unit, line: link.line })
  }

  taken
}

pub fn unit_of(series: Series, grid: Grid, taken: Taken?) -> Unit {
  other = taken else return own_unit(series, grid)
  check_rows_fit(series, grid, other)
  other.unit
}

fn own_unit(series: Series, grid: Grid) -> Unit {
  units.choose(series.rows.map(row => row.value), capacity_of(series, grid))
}

// A taken unit was chosen for other rows, so it may be too small for these.
fn check_rows_fit(series: Series, grid: Grid, taken: Taken) {
  largest = series.rows.map(row => row.value).max() else 0
  if not units.fits(largest, taken.unit, capacity_of(series, grid)) {
    fail Mistake {
      line: taken.line,
      message: "at {amounts.format(taken.unit)} to an icon, {amounts.format(largest)} "
        + "doesn't fit on {series.style.lines.with_noun("line", "lines")}: "
        + "raise `lines`, or let the other series take this one's unit",
    }
  }
}

// The most icons that a row may have.
fn capacity_of(series: Series, grid: Grid) -> Int { series.style.lines * grid.icons_per_line() }

// The rest is what the claims are written in.

// The unit that a series gets if it takes no other's. It has none if not even a block fits.
pub spec fn unit_chosen_by(series: Series, room: Room) -> Unit? {
  own_unit(series, try Grid.within(room, series.pattern()))
}

pub spec fn taken_by(series: Series, chart: Chart, room: Room) -> Taken? {
  link = try series.same_as
  named = try chart.series.get(link.series)
  Taken { unit: try unit_chosen_by(named, room), line: link.line }
}

// At this unit, some row needs more icons than its lines hold.
pub spec fn overflows(series: Series, room: Room, unit: Int) -> Bool {
  Grid.within(room, series.pattern()) is some(grid) and any row in series.rows {
    row.value > unit * (series.style.lines * grid.icons_per_line())
  }
}
