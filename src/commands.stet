// What each command works out from its inputs. Each series is handled on its own, on any core.
import parallel
import ./edition { Entry }
import ./series { Series }
import ./sheet { Input, Kind, Line, Row }
import ./triangle { Triangle }

fn read_rows(kind: Kind, inputs: [Input]) -> List<Row> {
  var rows = List<Row>()
  for input in inputs { rows.append(sheet.read(kind, input)) }
  rows
}

// Returns a result for each series, in the order in which they first appear.
fn map_series<T: Owned>(inputs: [Input], work: pure fn(Series) -> T) -> List<T> {
  entries = read_rows(:editions, inputs).map(row => Entry.parse(row))
  groups = entries.group_by(entry => "{entry.row.series()}").values()
  parallel.map(groups, group => work(Series.read(group)))
}

pub fn shear(inputs: [Input]) -> List<Line> {
  map_series(inputs, each => Triangle.of(each).lines()).flatten()
}

pub fn unshear(inputs: [Input]) -> List<Line> {
  groups = read_rows(:sheared, inputs).group_by(row => "{row.series()}").values()
  parallel.map(groups, rows => Triangle.read(rows).to_series().lines()).flatten()
}
