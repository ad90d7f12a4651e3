// Writes a sheared series as its editions again.
import cpu/simd512
import ./archive { Series }
import ./buffer { Buffer, slack }
import ./digits { max_cell_bytes }
import ./figures
import ./grid { Cell, Filled, Grid }
import ./palette { Figures, Palette, left_out }
import ./reprints { Reprint }
import ./runs
import ./shear
import ./sheet
import ./span { Span }

// Periods are sheared back this many at a time, so that both grids stay in the cache.
const strip_periods = 64

// `periods` has the sheet's columns, which may be more than this series needs.
pub fn add_rows(edit out: Buffer, source: Series, periods: Span) {
  editions = source.reprints()
  (first, last) = (editions[0].month(), editions[editions.size - 1].month())
  months = shear.in_whole_tiles(Span { start: first, end: last + 1 })

  // For each of those months and the one after, the first from then on that has an edition.
  var upcoming = List<Int>()
  for each in editions {
    upcoming.grow_to(each.month() + 1 - months.start, each.month())
  }

  upcoming.push(months.end)

  var found = Figures(), strips = List<Grid>()
  rows = source.period_rows()
  for strip in rows.chunks_by(row => (row.heading.period - source.periods.start) / strip_periods) {
    youngest = strip[0].heading.period + source.ages.start
    start = youngest.clamp(months.start, months.end)
    published = shear.in_whole_tiles(Span { start, end: months.end })
    if published.is_empty() { continue }
    changes = changes_in(strip, published, upcoming[published.start - months.start..], edit found)
    strips.push(shear.unshear(changes, published))
  }

  write_editions(
    edit out,
    sheet.label_of(source.name),
    editions,
    strips,
    Palette.of(found),
    periods,
  )
}

// A table of ages with what each edition of these months changed.
simd fn changes_in(rows: [runs.Row], months: Span, upcoming: [Int], edit found: Figures) -> Grid {
  periods = Span { start: rows[0].heading.period, end: rows[rows.size - 1].heading.period + 1 }
  ages = Span { start: months.start - periods.end + 1, end: months.end - periods.start }
  var changes = Grid.of_blanks(periods, ages)
  for row in rows {
    edit by_month = changes.row(row.heading.period)[periods.end - 1 - row.heading.period..]
    var previous = figures.blank, resumed = 0
    found.make_room(months.size())
    row.each_run(run => {
      // A figure hasn't changed if only skipped editions came between its runs.
      has_changed = (run.figure != previous) | (run.start != resumed)
      by_month[run.start - months.start] = found.add_if(has_changed, run.figure)

      (previous, resumed) = (run.figure, upcoming[run.end - months.start])
      if resumed < months.end { by_month[resumed - months.start] = left_out }
    })
  }

  changes
}

// Each edition's text is that of the one before, rewritten from its first change on.
simd fn write_editions(
  edit out: Buffer,
  label: [u8],
  editions: [Reprint],
  strips: [Grid],
  texts: Palette,
  periods: Span,
) {
  simd512.enable()
  blanks = ",".repeat(periods.size()) + "\n"
  var cells = List<Cell>.filled(periods.size(), left_out), end: Size = 0
  var text = List<u8>.filled(periods.size() * max_cell_bytes + slack, 0)
  var offsets = List<Size>.filled(periods.size() + 1, 0)
  for reprint in editions {
    month = reprint.month()
    var start = end
    for strip in strips {
      if not strip.rows.has(month) { continue }
      before = strip.columns.offset_in(periods)
      var filled = Filled(strip.row(month))
      while filled.next() is some(index) {
        cells[before + index] = filled.cells[index]
        (start, end) = (min(start, before + index), max(end, before + index + 1))
      }
    }

    var size = offsets[start]
    for column in start..end {
      size = texts.write(cells[column], edit text, size)
      offsets[column + 1] = size
    }

    out.add(label)
    digits.add_edition(edit out, reprint.heading.edition)
    out.add(text[..size])
    out.add(blanks.bytes[end..])
  }
}
