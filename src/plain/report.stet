// Part of the plain version, which only tests use.
//
// The words and tables of the report.
import printf
import unicode { Align }
import ./analysis { Analysis }
import ../calendar
import ./schedule { Schedule }
import ../lean { Lean }
import ../significance { FloatSignificance }
import ./tally { Tally }
import ./triangle { Triangle }

// One series' part of the report. If it leans, it also has a row for the closing table.
pub type Section { text: Text, flag: List<Text>? }

pub fn Section.of(source: Triangle, max_age: Size, significance: FloatSignificance) -> Section {
  found = Analysis.of(source)
  name = printf.replace_control_chars(source.name)
  (up, down) = (found.first_estimates.up(), found.first_estimates.down())
  verdict = lean.judge(up, down, significance)
  chance = chance_text(lean.p_value(up, down))

  var text = heading(name, source.schedule)
  rows = revision_rows(found, max_age)
  if not rows.is_empty() { text.add(indented_table(revision_headings, rows)) }
  if found.first_estimates.count == 0 {
    text.add("  No first estimate has a later figure to compare with.\n")
  } else {
    text.add("  First estimates {verdict_text(verdict)}: {up} revised up, {down} down, {chance}.\n")
  }

  Section { text, flag: verdict.map(way => [name, way.name, "{up}", "{down}", chance]) }
}

table verdict_text(verdict: Lean?) -> Str {
  some(:low)  => "LEAN LOW"
  some(:high) => "LEAN HIGH"
  none        => "show no clear lean"
}

fn chance_text(p: F64) -> Text {
  if p < 0.0001 { "p < 0.0001" } else { "p = {p.to_fixed(4)}" }
}

fn heading(name: Str, schedule: Schedule) -> Text {
  editions = schedule.editions()
  (first, last) = (editions[0], editions[editions.size - 1])
  count = editions.size.with_noun("edition", "editions")
  var text = "{name}: {count}, {first.date} to {last.date}\n"

  var gaps = List<Text>(), bases = first.base_text()
  for index in 1..editions.size {
    (earlier, later) = (editions[index - 1], editions[index])
    if later.month() > earlier.month() + 1 {
      gaps.push(calendar.range_text(earlier.month() + 1, later.month() - 1))
    }

    if later.base != earlier.base { bases.add(", {later.base_text()} from {later.date}") }
  }

  if not gaps.is_empty() { text.add("  Skipped: {gaps.join(", ")}\n") }
  if not bases.is_empty() { text.add("  Base year: {bases}\n") }
  text
}

const revision_headings: List<Text> = [
  "age", "compared", "up", "down", "median", "mean", "mean size", "relative",
]

fn revision_rows(found: Analysis, max_age: Size) -> List<List<Text>> {
  var rows = List<List<Text>>(), older = Tally()
  for index, revisions in found.by_age {
    age = found.ages.start + index
    if age <= max_age { add_row(edit rows, "{age}", revisions) } else { older.merge(revisions) }
  }

  add_row(edit rows, "over {max_age}", older)
  add_row(edit rows, "first to last", found.first_estimates)
  rows
}

fn add_row(edit rows: List<List<Text>>, label: Str, revisions: Tally) {
  if revisions.count == 0 { return }
  rows.push([
    label,
    "{revisions.count}",
    "{revisions.up()}",
    "{revisions.down()}",
    revisions.median().signed_text(),
    revisions.mean().signed_text(),
    revisions.mean_size().text(),
    revisions.relative_size().map(percent => "{percent.text()}%") else "-",
  ])
}

fn indented_table(headings: List<Text>, rows: List<List<Text>>) -> Text {
  alignments =
    List.filled_by(headings.size, column => if column == 0 { Align.left } else { :right })
  unicode.format_table([headings] + rows, alignments).lines().map(line => "  {line}\n").join("")
}

// Each series in turn, and then those that lean.
pub fn text(sections: [Section], significance: FloatSignificance) -> Text {
  var report = ""
  for section in sections { report.add("{section.text}\n") }

  flags = sections.filter_map(section => section.flag)
  report.add("First estimates lean in {flags.size} of {sections.size} series")
  report.add(", at p <= {significance}.\n")
  if not flags.is_empty() {
    report.add(indented_table(["series", "lean", "up", "down", "sign test"], flags))
  }

  report
}
