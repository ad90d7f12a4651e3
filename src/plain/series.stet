// Part of the plain version, which only tests use.
//
// One series, with the figures of all its editions.
import ./schedule { Entry, Schedule }
import ./grid { Grid }
import ./sheets { Line }
import ../span { Span }

// The grid has a row for each month of the schedule, and a column for each period.
pub data Series { name: Text, schedule: Schedule, grid: Grid }
  where grid.rows == schedule.months, grid.columns.start >= 0

// Takes the entries of one series, in any order and from any number of files.
pub fn Series.read(entries: [Entry]) -> Series {
  require not entries.is_empty()

  schedule = Schedule.of(entries)
  var periods: Span = span.empty
  for entry in entries { periods = periods.union(entry.row.columns) }

  var figures = Grid.of_blanks(schedule.months, periods)
  for entry in entries { entry.row.read_into(edit figures, entry.edition.month()) }
  Series { name: entries[0].row.series(), schedule, grid: figures }
}

// Drops the periods before the first that has a figure, and after the last.
pub fn Series.without_blank_ends(self) -> Series { Series { ..self, grid: @grid.cropped() } }

pub fn Series.lines(self) -> List<Line> {
  @schedule.editions().map(each => {
    Line([@name, "{each.date}", each.base_text()], @grid.columns, @grid.row(each.month()))
  })
}
