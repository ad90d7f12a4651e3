// Turns a table of editions into a table of ages, and back.
//
// A figure's age is the month of its edition less the month that it describes, its period.
//
//              period                          age
//              Jan Feb Mar                     1   2   3
//     edition  -----------             period  ---------
//     Feb      a                       Jan     a   b   d
//     Mar      b   c          <=>      Feb     c   e
//     Apr      d   e   f               Mar     f
//
// That's a transposition, with each row of the result moved one column further left than the row
// above it. Both happen in one pass: shuffles transpose each tile, and the skew is in the addresses
// of the tile's rows.
import ./calendar { Month }
import ./grid { Grid, empty }
import ./span { Months, Position, Span }
import ./tile
import ./transpose { Band, Layout, Move }

pub spec fn has_every_age(editions: Grid, ages: Span) -> Bool {
  every month: Int, period: Int {
    if editions.at(month, period) != empty { ages.has(month - period) }
  }
}

// The ages of all the cells in a table of editions.
fn ages_in(editions: Grid) -> Span {
  require editions.rows.start >= 0, editions.columns.start >= 0
  claim has_every_age(editions, result)

  (months, periods) = (editions.rows, editions.columns)
  if months.is_empty() or periods.is_empty() { return span.empty }
  Span { start: months.start - periods.end + 1, end: months.end - periods.start }
}

// Adds a few earlier months, so that whole tiles cover a table with a row for each.
pub fn in_whole_tiles(months: Months) -> Months {
  Span { start: max(months.end - months.size().round_up(tile.side), 0), end: months.end }
}

// Finds a cell of a table of editions by its month and then its period.
fn straight_layout(months: Span, periods: Span) -> Layout {
  Layout { origin: -months.start * periods.size() - periods.start, stride: periods.size() }
}

// Finds a cell of a table of ages by its period and then its month.
fn skewed_layout(periods: Span, ages: Span) -> Layout {
  Layout { origin: -periods.start * ages.size() - ages.start, stride: ages.size() - 1 }
}

// Takes a row for each month and a column for each period, and returns a row for each period and a
// column for each age.
pub fn shear(editions: Grid) -> Grid {
  require editions.rows.start >= 0, editions.columns.start >= 0
  claim result.rows == editions.columns
  claim every period: Month, age: Position {
    result.at(period, age) == editions.at(period + age, period)
  }

  (months, periods, ages) = (editions.rows, editions.columns, ages_in(editions))
  prove every period: Month, age: Position {
    ages.has(age) or editions.at(period + age, period) == empty
  }

  move = Move {
    band: Band { rows: months, columns: periods, low: ages.start, high: ages.end },
    from: straight_layout(months, periods),
    to: skewed_layout(periods, ages),
  }

  var sheared = Grid.of_empty_cells(periods, ages)
  move.apply(editions.cells, edit sheared.cells)
  prove every period: Month, age: Position {
    if periods.has(period) and ages.has(age) {
      sheared.at(period, age) == editions.at(period + age, period)
    }
  } by {
    spec index = move.destination(period + age, period)

    // The skewed address of a month is the plain address of its age.
    prove index == sheared.offset(period) + age - ages.start
    prove if months.has(period + age) {
      move.has_copied(editions.cells, sheared.cells, period + age, period)
    } else {
      move.avoids(index)
    }
  }

  sheared
}

// Undoes `shear`, for the editions of these months.
pub fn unshear(sheared: Grid, months: Months) -> Grid {
  claim result.rows == months and result.columns == sheared.rows
  claim every month: Month, period: Month {
    if months.has(month) {
      result.at(month, period) == sheared.at(period, month - period)
    }
  }

  (periods, ages) = (sheared.rows, sheared.columns)
  move = Move {
    band: Band { rows: periods, columns: months, low: 1 - ages.end, high: 1 - ages.start },
    from: skewed_layout(periods, ages),
    to: straight_layout(months, periods),
  }

  var editions = Grid.of_empty_cells(months, periods)
  move.apply(sheared.cells, edit editions.cells)
  editions
}

// Shearing a table and shearing it back restores every integer and every blank. No command calls
// this: it states that rule for the proof and the tests.
pub fn round_trip(editions: Grid) -> Grid {
  require editions.rows.start >= 0, editions.columns.start >= 0
  claim result == editions

  restored = unshear(shear(editions), editions.rows)
  proof grid.equal_by_labels(restored, editions)
  restored
}
