// Part of the plain version, which only tests use.
//
// The latest published figure for each period, and the edition that it came from.
import csv
import ../calendar
import ../edition { Edition }
import ./grid { blank }
import ./series { Series }

pub const header = "series,period,figure,edition,base,age\n"

data Published { figure: Int, edition: Edition }

fn latest(source: Series, period: Int) -> Published? {
  for month in reverse source.grid.rows.start..source.grid.rows.end {
    figure = source.grid.at(month, period)
    if figure == blank { continue }
    published_in = source.schedule.in_month(month) else panic("a skipped month has no figures")
    return Published { figure, edition: published_in }
  }

  none
}

// A line of CSV for each period that has a figure.
pub fn rows(source: Series) -> Text {
  var text = ""
  for period in source.grid.columns.start..source.grid.columns.end {
    found = latest(source, period) else continue
    cells = [
      source.name,
      calendar.month_text(period),
      "{found.figure}",
      "{found.edition.date}",
      found.edition.base_text(),
      "{found.edition.month() - period}",
    ]
    csv.add_exact_row(edit text, cells, ',', :lf)
  }

  text
}
