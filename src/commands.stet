// The commands. Each reads and accepts all its input, and only then prints.
import cores
import io
import ./archive { Series }
import ./buffer { Buffer }
import ./by_age
import ./by_edition
import ./growth { Summary }
import ./known
import ./report
import ./request { Request }
import ./selection
import ./sheared_table { Part, have_periods }
import ./sheet { InputError, Kind }
import ./significance { ExactSignificance, FloatSignificance }
import ./span { Span }
import ./studies { Design }

fn selected_series(request: Request) -> List<Series> {
  // These are all that `report`, `growth`, `known` and `shear` work from.
  claim if succeeds {
    every series in result { series.is_whole() }
  }

  claim if succeeds and request.wanted.as_of is some(date) {
    every series in result {
      every entry in series.entries() { selection.is_out_by(entry.heading.edition.date, date) }
    }
  }

  all = archive.read(:editions, request)
  if all.is_empty() {
    fail InputError { message: "no edition was found for that request" }
  }

  all
}

fn print(text: [u8]) { io.with_stdout(add => add(text)) }

// Writes the items on all cores, a batch at a time, and prints each batch in its turn, so that few
// are in memory at once. Returns what `write` returned for each batch.
inline fn print_batches<T, R: Copy + Owned>(
  items: [T],
  batch_size: Size,
  write: concurrent fn(edit Buffer, [T]) -> R,
) -> List<R> {
  cores.fold(
    items.chunks(batch_size).list(),
    :in_order,
    List<R>(),
    batch => {
      var out = Buffer {}
      found = write(edit out, batch)
      (out, found)
    },
    (edit so_far, take written) => {
      (out, found) = take written
      print(out.written())
      so_far.push(found)
    },
  )
}

// About this many bytes are worth handing to a core, and then printing.
const batch_bytes = 256 * 1024

// Prints the parts in batches of about that size. `typical_bytes` is a guess at a part's size.
inline fn print_parts<T>(parts: [T], typical_bytes: Size, write: concurrent fn(edit Buffer, T)) {
  _ = print_batches(parts, batch_bytes.ceil_div(typical_bytes + 1), (edit out, batch) => {
    out.bytes.reserve(batch.size * typical_bytes)
    for part in batch { write(edit out, part) }
  })
}

const typical_cell_bytes = 6

fn most_periods(all: [Series]) -> Size { all.map(series => series.periods.size()).max() else 0 }

pub fn latest_figures(request: Request) {
  claim before print(_) { archive.read returned _ }
  claim never uses Stdout except [print]

  all = selected_series(request)
  print(known.header)
  bytes = most_periods(all) * 8 * typical_cell_bytes
  print_parts(all, bytes, (edit out, series) => known.add_rows(edit out, series))
}

const sections_per_batch = 8

pub fn revision_report(request: Request, max_age: Size, significance: FloatSignificance) {
  claim before print(_) { archive.read returned _ }
  claim never uses Stdout except [print]

  all = selected_series(request)
  flags = print_batches(all, sections_per_batch, (edit out, batch) => {
    batch.filter_map(series => report.add_section(edit out, series, max_age, significance))
  })

  print(report.closing(flags.flatten(), all.size, significance))
}

pub fn growth_summary(request: Request, design: Design, significance: ExactSignificance) {
  claim before print(_) { archive.read returned _ }
  claim never uses Stdout except [print]

  all = selected_series(request)
  var summaries = List.filled(all.size, Summary {})
  summaries.parallel_each((at, edit each) => { each = Summary.of(all[at], design) })
  leans = growth.leans(summaries, significance)

  print(growth.summary_header)
  print_parts(List.filled_by(all.size, at => at), 12 * typical_cell_bytes, (edit out, at) => {
    growth.add_summary(edit out, all[at].name, summaries[at], leans[at])
  })
}

pub fn growth_details(request: Request, design: Design) {
  claim before print_details(_, _) { archive.read returned _ }
  claim never uses Stdout except [print_details]

  print_details(selected_series(request), design)
}

fn print_details(all: [Series], design: Design) {
  proved require every series in all { series.is_whole() }

  print(growth.detail_header)
  bytes = most_periods(all) * 12 * typical_cell_bytes
  print_parts(all, bytes, (edit out, series) => growth.add_details(edit out, series, design))
}

pub fn shear(request: Request) {
  claim before print(_) { archive.read returned _ }
  claim never uses Stdout except [print]

  // Every figure has a row and a column, since a whole series' spans have them all.
  claim before print_parts<Part>(given, _, _) {
    any selected_series(_) returned found {
      every at, each in found {
        have_periods(given, at, each.periods.start, each.periods.end)
      }
    }
  }

  claim before by_age.add_period_rows(_, source, _, columns) { columns.covers(source.ages) }

  all = selected_series(request)
  ages = sheared_table.ages_of(all)
  step = sheared_table.periods_per_part(ages)
  print(Kind.sheared.header(ages))
  bytes = min(step, most_periods(all) + 1) * (ages.size() + 4) * typical_cell_bytes
  print_parts(sheared_table.parts_of(all, step), bytes, (edit out, part) => {
    sheared_table.add_part(edit out, all[part.index], part.periods, ages)
  })
}

pub fn unshear(request: Request) {
  claim before print_editions(_) { archive.read returned _ }
  claim never uses Stdout except [print_editions]

  var all = archive.read(:sheared, request)
  all.retain(series => series.edition_count() > 0)
  print_editions(all)
}

fn print_editions(all: [Series]) {
  proved require every series in all { series.is_whole() }

  var periods: Span = span.empty
  for series in all { periods = periods.union(series.periods) }

  print(Kind.editions.header(periods))
  most_editions = all.map(series => series.edition_count()).max() else 0
  bytes = most_editions * (periods.size() + 4) * typical_cell_bytes
  print_parts(all, bytes, (edit out, series) => by_edition.add_rows(edit out, series, periods))
}
