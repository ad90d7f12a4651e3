// The words and tables of the report.
import printf
import unicode { Align }
import ./analysis { Analysis, first_to_last }
import ./archive { Series }
import ./buffer { Buffer }
import ./calendar
import ./lean { Lean }
import ./reprints { Reprint }
import ./revision_table { Table }
import ./significance { FloatSignificance }
import ./tally { Statistics }

// A row of the closing table, for a series that leans.
pub type Flag { cells: List<Text> }

// Adds one series' part of the report.
pub fn add_section(
  edit out: Buffer,
  source: Series,
  max_age: Size,
  significance: FloatSignificance,
) -> Flag? {
  proved require source.is_whole()

  // The analysis gets the whole series.
  claim before Analysis.of(editions, periods, ages, oldest) {
    reprints.are_given(editions, source.entries())
      and (periods, ages, oldest) == (source.periods, source.ages, max_age)
  }

  // The verdict rests on how many first estimates were revised up, and how many down.
  claim before lean.judge(up, down, threshold) {
    threshold == significance
      and any Series.reprints(_) returned editions {
        periods = source.periods
        up
            == first_to_last(:count, editions, periods, periods.start)
              - first_to_last(:up_to(0), editions, periods, periods.start)
          and down == first_to_last(:up_to(-1), editions, periods, periods.start)
      }
  }

  // There's a verdict if any was compared, and the series is flagged as that says.
  claim any Series.reprints(_) returned editions {
    (lean.judge called)
      == (first_to_last(:count, editions, source.periods, source.periods.start) != 0)
  }

  claim if result is some(flag) {
    any lean.judge(_, _, _) returned some(way) { flag.cells.size > 1 and flag.cells[1] == way.name }
  } else {
    lean.judge never returned some(_)
  }

  editions = source.reprints()
  proof archive.series_has_ages(source, editions)
  name = printf.replace_control_chars(source.name)
  out.add(heading(name, editions))

  found = Analysis.of(editions, source.periods, source.ages, max_age)
  var rows = Table()
  for index, revisions in found.by_age {
    age = found.youngest + index
    statistics = revisions.statistics() else continue
    rows.add(if age <= max_age { "{age}" } else { "over {max_age}" }, statistics)
  }

  first_estimates = found.first_estimates.statistics()
  if first_estimates is some(statistics) { rows.add("first to last", statistics) }
  rows.write(edit out)

  Statistics { up, down, .. } = first_estimates else {
    out.add("  No first estimate has a later figure to compare with.\n\n")
    return none
  }

  verdict = lean.judge(up, down, significance)
  chance = chance_text(lean.quick_p_value(up, down, significance))
  out.add("  First estimates {verdict_text(verdict)}: {up} revised up, {down} down, {chance}.\n\n")
  verdict.map(way => Flag { cells: [name, way.name, "{up}", "{down}", chance] })
}

table verdict_text(verdict: Lean?) -> Str {
  some(:low)  => "LEAN LOW"
  some(:high) => "LEAN HIGH"
  none        => "show no clear lean"
}

fn chance_text(p: F64) -> Text {
  if p < 0.0001 { "p < 0.0001" } else { "p = {p.to_fixed(4)}" }
}

fn heading(name: Str, editions: [Reprint]) -> Text {
  (first, last) = (editions[0].heading.edition, editions[editions.size - 1].heading.edition)
  count = editions.size.with_noun("edition", "editions")
  var text = "{name}: {count}, {first.date} to {last.date}\n"

  var gaps = List<Text>(), bases = first.base_text()
  for index in 1..editions.size {
    (earlier, later) = (editions[index - 1].heading.edition, editions[index].heading.edition)
    if later.month() > earlier.month() + 1 {
      gaps.push(calendar.range_text(earlier.month() + 1, later.month() - 1))
    }

    if later.base != earlier.base { bases.add(", {later.base_text()} from {later.date}") }
  }

  if not gaps.is_empty() { text.add("  Skipped: {gaps.join(", ")}\n") }
  if not bases.is_empty() { text.add("  Base year: {bases}\n") }
  text
}

// The end of the report, which lists the series that lean.
pub fn closing(flags: [Flag], series_count: Size, significance: FloatSignificance) -> Text {
  var text = "First estimates lean in {flags.size} of {series_count} series"
  text.add(", at p <= {significance}.\n")
  if flags.is_empty() { return text }

  headings: List<Text> = ["series", "lean", "up", "down", "sign test"]
  alignments = [Align.left, :right, :right, :right, :right]
  rows = unicode.format_table([headings] + flags.map(flag => flag.cells), alignments)
  for line in rows.lines() { text.add("  {line}\n") }
  text
}
