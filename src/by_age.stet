// Writes a series with its figures lined up by age: a row for each edition, with no figures, and
// then a row for each period.
import cpu/simd512
import ./archive { Series }
import ./buffer { Buffer }
import ./digits { max_cell_bytes }
import ./grid { Cell, Grid }
import ./palette { Figures, Palette, left_out, skipped }
import ./reprints { Reprint }
import ./shear
import ./sheet
import ./span { Span }

// Periods are sheared this many at a time, so that both grids stay in the cache.
pub const strip_periods = 64

// `ages` has the sheet's columns, which may be more than this series needs.
pub simd fn add_edition_rows(edit out: Buffer, source: Series, ages: Span) {
  label = sheet.label_of(source.name)
  blanks = ",".repeat(ages.size() + 1) + "\n"
  for reprint in source.reprints() {
    out.add(label)
    digits.add_edition(edit out, reprint.heading.edition)
    out.add(blanks)
  }
}

pub fn add_period_rows(edit out: Buffer, source: Series, periods: Span, ages: Span) {
  editions = source.reprints()
  label = concat([sheet.label_of(source.name), ",,"])
  var found = Figures()
  for start in periods.start..periods.end by strip_periods {
    strip = Span { start, end: min(start + strip_periods, periods.end) }
    found.clear()
    changes = changes_in(strip, editions, source.ages, edit found)
    add_rows(edit out, label, shear.shear(changes), changes.rows, Palette.of(found), ages)
  }
}

// A table with a row for each month in which these periods may have figures. It has what each
// edition changed.
simd fn changes_in(strip: Span, all: [Reprint], ages: Span, edit found: Figures) -> Grid {
  first = all.partition_point(each => each.month() < strip.start + ages.start)
  editions = all[first..all.partition_point(each => each.month() < strip.end + ages.end - 1)]
  if editions.is_empty() { return Grid.of_blanks(span.empty, strip) }

  months = Span { start: editions[0].month(), end: editions[editions.size - 1].month() + 1 }
  var changes = Grid.of_blanks(shear.in_whole_tiles(months), strip)
  var next_month = months.start, previous_end = 0
  for reprint in editions {
    (month, given) = (reprint.month(), reprint.heading.periods)
    for missing in next_month..month { changes.row(missing).fill(skipped) }

    start = max(reprint.heading.kept, strip.start)
    end = min(max(given.end, previous_end), strip.end)
    if start < end {
      edit cells = changes.row(month)
      found.make_room(strip_periods)
      if start < given.start or given.end < end {
        cells[start - strip.start..end - strip.start].fill(left_out)
      }

      for period in max(start, given.start)..min(end, given.end) {
        cells[period - strip.start] = found.add_if(true, reprint.figure(period))
      }
    }

    (next_month, previous_end) = (month + 1, given.end)
  }

  changes
}

// Adds the rows of a strip that was sheared from the editions of these months.
simd fn add_rows(
  edit out: Buffer,
  label: [u8],
  changes: Grid,
  months: Span,
  texts: Palette,
  ages: Span,
) {
  simd512.enable()
  for period in changes.rows.start..changes.rows.end {
    out.add(label)
    out.make_room((ages.size() + 1) * max_cell_bytes)
    digits.add_month(edit out, period)

    start = (months.start - period).clamp(ages.start, ages.end)
    published = Span { start, end: (months.end - period).clamp(start, ages.end) }
    cells = changes.row(period)[published.offset_in(changes.columns)..][..published.size()]
    end = write_cells(cells, start - ages.start, texts, edit out.bytes, out.size)
    out.size = texts.write_run(left_out, ages.end - published.end, edit out.bytes, end)
    out.add_word('\n', 1)
  }
}

// Writes some blanks, and then each figure up to the next change. Returns where they end.
inline fn write_cells(
  cells: [Cell],
  blanks: Size,
  texts: Palette,
  edit out: [u8],
  start: Size,
) -> Size {
  var at = start, current = left_out, written = -blanks
  grid.each_filled(cells, (index, cell) => {
    is_skipped = cell == skipped
    at = texts.write_run(current, index - written, edit out, at)

    // The comma is only kept for a skipped month. A branch here would often be mispredicted.
    out[at] = ','
    (at, written) = (at + Int(is_skipped), index + Int(is_skipped))
    current = if is_skipped { current } else { cell }
  })

  texts.write_run(current, cells.size - written, edit out, at)
}
