// What each command works out from its inputs. Each series is handled on its own, on any core.
import parallel
import ./edition { Entry }
import ./known
import ./lean { Significance }
import ./report { Section }
import ./selection { Selection }
import ./series { Series }
import ./sheet { Input, InputError, Kind, Line, Row }
import ./triangle { Triangle }

fn read_rows(kind: Kind, inputs: [Input]) -> List<Row> {
  var rows = List<Row>()
  for input in inputs { rows.append(sheet.read(kind, input)) }
  rows
}

fn selected_entries(inputs: [Input], wanted: Selection) -> List<Entry> {
  entries = wanted.apply(read_rows(:editions, inputs).map(row => Entry.parse(row)))
  if entries.is_empty() {
    fail InputError { message: "no edition was found for that request" }
  }

  entries
}

// Returns a result for each series, in the order in which they first appear.
fn map_series<T: Owned>(inputs: [Input], wanted: Selection, work: pure fn(Series) -> T) -> List<T> {
  groups = selected_entries(inputs, wanted).group_by(entry => "{entry.row.series()}").values()
  parallel.map(groups, group => {
    whole = Series.read(group)

    // A header also has columns for the periods that only later editions reach.
    work(if wanted.as_of is none { whole } else { whole.without_blank_ends() })
  })
}

pub fn shear(inputs: [Input], wanted: Selection) -> List<Line> {
  map_series(inputs, wanted, each => Triangle.of(each).lines()).flatten()
}

pub fn unshear(inputs: [Input]) -> List<Line> {
  groups = read_rows(:sheared, inputs).group_by(row => "{row.series()}").values()
  parallel.map(groups, rows => Triangle.read(rows).to_series().lines()).flatten()
}

pub fn latest_figures(inputs: [Input], wanted: Selection) -> Text {
  known.header + map_series(inputs, wanted, known.rows).join("")
}

pub fn revision_report(
  inputs: [Input],
  wanted: Selection,
  max_age: Size,
  significance: Significance,
) -> Text {
  sections =
    map_series(inputs, wanted, each => Section.of(Triangle.of(each), max_age, significance))
  report.text(sections, significance)
}
