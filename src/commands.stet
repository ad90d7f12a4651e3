// The commands. Each reads and accepts all its input, and only then prints.
part output

import cores
import io
import ./archive { Series }
import ./buffer { Buffer }
import ./by_age
import ./by_edition
import ./growth { Summary }
import ./known
import ./report
import ./request { Request }
import ./selection
import ./sheared_table { Part, have_periods }
import ./sheet { InputError, Kind }
import ./significance { ExactSignificance, FloatSignificance }
import ./span { Span }
import ./studies { Design }

fn selected_series(request: Request) -> List<Series> {
  // These are all that `report`, `growth`, `known` and `shear` work from.
  claim if succeeds {
    every series in result { series.is_whole() }
  }

  claim if succeeds and request.wanted.as_of is some(date) {
    every series in result {
      every entry in series.entries() { selection.is_out_by(entry.heading.edition.date, date) }
    }
  }

  all = archive.read(:editions, request)
  if all.is_empty() {
    fail InputError { message: "no edition was found for that request" }
  }

  all
}

// A series that lists no editions has no rows to go back to.
fn sheared_series(request: Request) -> List<Series> {
  claim if succeeds {
    every series in result { series.is_whole() }
  }

  var all = archive.read(:sheared, request)
  all.retain(series => series.edition_count() > 0)
  all
}

fn all_periods(all: [Series]) -> Span {
  var periods: Span = span.empty
  for series in all { periods = periods.union(series.periods) }
  periods
}

const typical_cell_bytes = 6

fn most_periods(all: [Series]) -> Size { all.map(series => series.periods.size()).max() else 0 }

pub fn latest_figures(request: Request) {
  claim before print_table(_, _, _, _) { archive.read returned _ }
  claim never uses Stdout except [print_table]

  all = selected_series(request)
  bytes = most_periods(all) * 8 * typical_cell_bytes
  print_table(known.header, all, bytes, (edit out, series) => { known.add_rows(edit out, series) })
}

pub fn revision_report(request: Request, max_age: Size, significance: FloatSignificance) {
  claim before print_sections(_, _, _) { archive.read returned _ }
  claim never uses Stdout except [print_sections]

  all = selected_series(request)
  print_sections(
    all,
    (edit out, series) => report.add_section(edit out, series, max_age, significance),
    flags => report.closing(flags, all.size, significance),
  )
}

pub fn growth_summary(request: Request, design: Design, significance: ExactSignificance) {
  claim before print_table(_, _, _, _) { archive.read returned _ }
  claim never uses Stdout except [print_table]

  all = selected_series(request)
  var summaries = List.filled(all.size, Summary {})
  summaries.parallel_each((at, edit each) => { each = Summary.of(all[at], design) })
  leans = growth.leans(summaries, significance)

  indexes = List.filled_by(all.size, at => at)
  print_table(growth.summary_header, indexes, 12 * typical_cell_bytes, (edit out, at) => {
    growth.add_summary(edit out, all[at].name, summaries[at], leans[at])
  })
}

pub fn growth_details(request: Request, design: Design) {
  claim before print_table(_, _, _, _) { archive.read returned _ }
  claim never uses Stdout except [print_table]

  all = selected_series(request)
  bytes = most_periods(all) * 12 * typical_cell_bytes
  print_table(growth.detail_header, all, bytes, (edit out, series) => {
    growth.add_details(edit out, series, design)
  })
}

pub fn shear(request: Request) {
  claim before print_table(_, _, _, _) { archive.read returned _ }
  claim never uses Stdout except [print_table]

  // Every figure has a row and a column, since a whole series' spans have them all.
  claim before print_table<Part>(_, given, _, _) {
    any selected_series(_) returned found {
      every at, each in found {
        have_periods(given, at, each.periods.start, each.periods.end)
      }
    }
  }

  claim before by_age.add_period_rows(_, source, _, columns) { columns.covers(source.ages) }

  all = selected_series(request)
  ages = sheared_table.ages_of(all)
  step = sheared_table.periods_per_part(ages)
  parts = sheared_table.parts_of(all, step)
  bytes = min(step, most_periods(all) + 1) * (ages.size() + 4) * typical_cell_bytes
  print_table(Kind.sheared.header(ages), parts, bytes, (edit out, part) => {
    sheared_table.add_part(edit out, all[part.index], part.periods, ages)
  })
}

pub fn unshear(request: Request) {
  claim before print_table(_, _, _, _) { archive.read returned _ }
  claim never uses Stdout except [print_table]

  all = sheared_series(request)
  periods = all_periods(all)
  most_editions = all.map(series => series.edition_count()).max() else 0
  bytes = most_editions * (periods.size() + 4) * typical_cell_bytes
  print_table(Kind.editions.header(periods), all, bytes, (edit out, series) => {
    by_edition.add_rows(edit out, series, periods)
  })
}
