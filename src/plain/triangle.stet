// Part of the plain version, which only tests use.
//
// One series, with its figures lined up by age.
//
// In a sheet, it has a row for each edition, with no figures, and then a row for each period.
import ../calendar { Month }
import ./schedule { Entry, Schedule }
import ./grid { Grid, blank }
import ./series { Series }
import ./sheets { Line, Row }
import ../span { Span }

// The grid has a row for each period, and a column for each age.
pub data Triangle { name: Text, schedule: Schedule, grid: Grid } where grid.rows.start >= 0

pub fn Triangle.of(source: Series) -> Triangle {
  editions = source.grid
  var ages: Span = span.empty
  for month in editions.rows.start..editions.rows.end {
    periods = editions.filled_columns(month)
    if periods.is_empty() { continue }
    ages = ages.union(Span { start: month - periods.end + 1, end: month - periods.start + 1 })
  }

  by_age =
    Grid.filled_by(editions.columns, ages, (period, age) => editions.at(period + age, period))
  Triangle { name: source.name, schedule: source.schedule, grid: by_age }
}

pub fn Triangle.to_series(self) -> Series {
  editions = Grid.filled_by(
    @schedule.months,
    @grid.rows,
    (month, period) => @grid.at(period, month - period),
  )
  Series { name: @name, schedule: @schedule, grid: editions }
}

pub fn Triangle.lines(self) -> List<Line> {
  var lines = @schedule.editions().map(each => {
    Line([@name, "{each.date}", each.base_text(), ""], span.empty, [])
  })

  for period in @grid.rows.start..@grid.rows.end {
    lines.push(Line([@name, "", "", calendar.month_text(period)], @grid.columns, @grid.row(period)))
  }

  lines
}

// Reads back what `lines` wrote. It takes the rows of one series, in any order.
pub fn Triangle.read(rows: [Row]) -> Triangle {
  require not rows.is_empty()

  var entries = List<Entry>(), by_period = Map<Month, Row>(), periods: Span = span.empty
  var ages: Span = span.empty
  for row in rows {
    if parse_period(row) is some(period) {
      if by_period.get(period) is some(other) {
        fail row.place.error("the period already has a row (see {other.place.text()})")
      }

      by_period[period] = row
      periods = periods.union(Span.only(period))
      ages = ages.union(row.columns)
    } else {
      entries.push(parse_edition(row))
    }
  }

  schedule = Schedule.of(entries)
  var figures = Grid.of_blanks(periods, ages)
  for period, row in by_period {
    row.read_into(edit figures, period)
    for age in ages.start..ages.end {
      // Such a figure would have nowhere to go back to.
      if figures.at(period, age) != blank and schedule.in_month(period + age) is none {
        fail row.place.error("the figure of age {age} is from a month that has no edition")
      }
    }
  }

  Triangle { name: rows[0].series(), schedule, grid: figures }
}

// Returns none for an edition's row.
fn parse_period(row: Row) -> Month? {
  [_, date, base, period] = row.labels else panic("a sheared sheet has four labels")
  if period.is_empty() { return none }
  if not date.is_empty() or not base.is_empty() {
    fail row.place.error("a period's row can't have an edition or a base")
  }

  month = calendar.parse_month(period)
    else fail row.place.error("the period '{period}' isn't a month such as 2024-01")
  month
}

fn parse_edition(row: Row) -> Entry {
  var cells = List.filled(row.columns.size(), blank)
  row.read_figures(edit cells)
  if cells.any(cell => cell != blank) { fail row.place.error("a row with figures needs a period") }
  Entry.parse(row)
}
