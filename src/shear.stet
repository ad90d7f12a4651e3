// Turns a table of editions into a table of ages, and back.
//
// A figure's age is the month of its edition less the month that it describes, its period.
//
//              period                          age
//              Jan Feb Mar                     1   2   3
//     edition  -----------             period  ---------
//     Feb      a                       Jan     a   b   d
//     Mar      b   c          <=>      Feb     c   e
//     Apr      d   e   f               Mar     f
import ./grid { Grid }
import ./span { Months, Span }

// The ages from the youngest figure's to the oldest's, in a table of editions.
pub fn ages_in(editions: Grid) -> Span {
  require editions.rows.start >= 0, editions.columns.start >= 0

  var ages: Span = span.empty
  for month in editions.rows.start..editions.rows.end {
    periods = editions.filled_columns(month)
    if periods.is_empty() { continue }
    ages = ages.union(Span { start: month - periods.end + 1, end: month - periods.start + 1 })
  }

  ages
}

// Takes a row for each month and a column for each period, and returns a row for each period and a
// column for each age.
pub fn shear(editions: Grid) -> Grid {
  require editions.rows.start >= 0, editions.columns.start >= 0

  ages = ages_in(editions)
  var sheared = Grid.of_blanks(editions.columns, ages)
  for period in editions.columns.start..editions.columns.end {
    for age in ages.start..ages.end {
      sheared.row(period)[age - ages.start] = editions.at(period + age, period)
    }
  }

  sheared
}

// Undoes `shear`, for the editions of these months.
pub fn unshear(sheared: Grid, months: Months) -> Grid {
  periods = sheared.rows
  var editions = Grid.of_blanks(months, periods)
  for month in months.start..months.end {
    for period in periods.start..periods.end {
      editions.row(month)[period - periods.start] = sheared.at(period, month - period)
    }
  }

  editions
}
