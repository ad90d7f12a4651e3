// One series, with its figures lined up by age.
//
// In a sheet, it has a row for each edition, with no figures, and then a row for each period.
import ./calendar
import ./edition { Schedule }
import ./grid { Grid }
import ./series { Series }
import ./shear
import ./sheet { Line }
import ./span

// The grid has a row for each period, and a column for each age.
pub data Triangle { name: Text, schedule: Schedule, grid: Grid } where grid.rows.start >= 0

pub fn Triangle.of(source: Series) -> Triangle {
  Triangle { name: source.name, schedule: source.schedule, grid: shear.shear(source.grid) }
}

pub fn Triangle.lines(self) -> List<Line> {
  var lines = @schedule.editions().map(each => {
    Line([@name, "{each.date}", each.base_text(), ""], span.empty, [])
  })

  for period in @grid.rows.start..@grid.rows.end {
    lines.push(Line([@name, "", "", calendar.month_text(period)], @grid.columns, @grid.row(period)))
  }

  lines
}
