// The plain version of the commands, which only tests use. It's simpler and slower than the
// program, and the tests compare the two, so don't merge its code with the code that it checks.
//
// What each command works out from its inputs. Each series is handled on its own, on any core.
import parallel
import ./schedule { Entry }
import ./known
import ./report { Section }
import ../selection { Selection }
import ./series { Series }
import ../sheet { InputError, Kind }
import ../significance { FloatSignificance }
import ./sheets { Input, Line, Row }
import ./triangle { Triangle }

// Unlike `flatten`, this doesn't copy the items, which may hold the whole output.
fn joined<T>(take lists: List<List<T>>) -> List<T> {
  var all = List<T>()
  for list in take lists { all.append(list) }
  all
}

// Groups the items in the order in which their names first appear. Unlike `group_by`, it moves
// them.
fn grouped<T>(take items: List<T>, name: fn(T) -> Text) -> List<List<T>> {
  var groups = List<List<T>>(), indexes = Map<Text, Int>()
  for item in take items {
    index: Int = indexes.get_or_insert(name(item), groups.size)
    if index == groups.size { groups.push([]) }
    groups[index].push(item)
  }

  groups
}

fn read_rows(kind: Kind, inputs: [Input], wanted: Selection) -> List<Row> {
  joined(parallel.map(inputs, input => sheets.read(kind, input, wanted)))
}

fn is_wanted(wanted: Selection, entry: Entry) -> Bool {
  wanted.allows(entry.row.series(), entry.edition)
}

pub fn selected(wanted: Selection, take entries: List<Entry>) -> List<Entry> {
  claim result == (old entries).filter(entry => is_wanted(wanted, entry))
  claim if wanted.as_of is some(date) {
    every entry in result { selection.is_out_by(entry.edition.date, date) }
  }

  entries.retain(entry => is_wanted(wanted, entry))
  entries
}

// A later edition changes nothing, wherever it stands in the input and whatever it holds.
pub proof fn later_edition_is_ignored(
  wanted: Selection,
  before: List<Entry>,
  later: Entry,
  after: List<Entry>,
) {
  require wanted.as_of is some(date) and not selection.is_out_by(later.edition.date, date)
  require before.size + after.size < Size.max_items()
  claim selected(wanted, before + [later] + after) == selected(wanted, before + after)
}

fn selected_entries(inputs: [Input], wanted: Selection) -> List<Entry> {
  claim if succeeds and wanted.as_of is some(date) {
    every entry in result { selection.is_out_by(entry.edition.date, date) }
  }

  var all = List<Entry>()
  for row in take read_rows(:editions, inputs, wanted) { all.push(Entry.parse(row)) }

  for entry in all {
    if not is_wanted(wanted, entry) { entry.row.check_count() }
  }

  entries = selected(wanted, all)
  if entries.is_empty() {
    fail InputError { message: "no edition was found for that request" }
  }

  entries
}

// Returns a result for each series, in the order in which they first appear.
fn map_series<T: Owned>(inputs: [Input], wanted: Selection, work: pure fn(Series) -> T) -> List<T> {
  groups = grouped(selected_entries(inputs, wanted), entry => entry.row.series())
  parallel.map(groups, group => {
    whole = Series.read(group)

    // A header also has columns for the periods that only later editions reach.
    work(if wanted.as_of is none { whole } else { whole.without_blank_ends() })
  })
}

pub fn shear(inputs: [Input], wanted: Selection) -> List<Line> {
  joined(map_series(inputs, wanted, each => Triangle.of(each).lines()))
}

pub fn unshear(inputs: [Input]) -> List<Line> {
  groups = grouped(read_rows(:sheared, inputs, Selection {}), row => row.series())
  joined(parallel.map(groups, rows => Triangle.read(rows).to_series().lines()))
}

pub fn latest_figures(inputs: [Input], wanted: Selection) -> Text {
  known.header + map_series(inputs, wanted, known.rows).join("")
}

pub fn revision_report(
  inputs: [Input],
  wanted: Selection,
  max_age: Size,
  significance: FloatSignificance,
) -> Text {
  sections =
    map_series(inputs, wanted, each => Section.of(Triangle.of(each), max_age, significance))
  report.text(sections, significance)
}
