// Writes a series with its figures lined up by age: a row for each edition, with no figures, and
// then a row for each period.
part proofs/by_age

import cpu/simd512
import ./archive { Series }
import ./buffer { Buffer }
import ./calendar { Month }
import ./digits { max_cell_bytes }
import ./figures { Figure, blank, cell_text }
import ./grid { Cell, Filled, Grid }
import ./palette { Figures, Palette, is_written, no_figure, repeated, skipped, unchanged }
import ./reprints { Reprint, are_rising, have_ages, printed }
import ./shear
import ./sheet
import ./span { Position, Span }

// Periods are sheared this many at a time, so that both grids stay in the cache.
pub const strip_periods = 64

// `ages` has the sheet's columns, which may be more than this series needs.
pub simd fn add_edition_rows(edit out: Buffer, source: Series, ages: Span) {
  label = sheet.label_of(source.name)
  blanks = ",".repeat(ages.size() + 1) + "\n"
  for reprint in source.reprints() {
    out.add(label)
    digits.add_edition(edit out, reprint.heading.edition)
    out.add(blanks)
  }
}

// The figure that a month's edition printed for a period. It's blank if the month was skipped.
spec fn published(all: [Reprint], month: Int, period: Int) -> Figure {
  printed(all, all.find_where(each => each.month() == month) else -1, period)
}

// A period's cells for the ages `start..end`. Each figure stands under the age that it had when it
// was published.
spec fn text_by_age(all: [Reprint], period: Int, start: Int, end: Int) -> [u8] {
  decreases end - start

  if end <= start { return [] }
  text_by_age(all, period, start, end - 1) + cell_text(published(all, period + end - 1, period))
}

pub fn add_period_rows(edit out: Buffer, source: Series, periods: Span, ages: Span) {
  require periods.start >= 0, source.ages.is_empty() or ages.start <= source.ages.start
  proved require source.is_whole()

  editions = source.reprints()
  proof archive.series_has_ages(source, editions)
  label = concat([sheet.label_of(source.name), ",,"])
  var found = Figures()
  for start in periods.start..periods.end by strip_periods {
    strip = Span { start, end: min(start + strip_periods, periods.end) }
    found.clear()
    changes = changes_in(strip, editions, source.ages, edit found)
    sheared = shear.shear(changes)
    proof changes_are_sheared(changes, sheared, found.list(), editions, source.ages, ages)
    add_rows(edit out, label, sheared, changes.rows, Palette.of(found), ages, proof_only(editions))
  }
}

// A table with a row for each month in which these periods may have figures. It has what each
// edition changed.
simd fn changes_in(strip: Span, all: [Reprint], ages: Span, edit found: Figures) -> Grid {
  proved require strip.start >= 0, are_rising(all), have_ages(all, ages)
  claim result.columns == strip and has_changes(result, found.list(), all, result.rows.end)
  claim spans_figures(result.rows, strip, all)

  first = all.partition_point(each => each.month() < strip.start + ages.start)
  last = all.partition_point(each => each.month() < strip.end + ages.end - 1)
  editions = all[first..last]

  if editions.is_empty() { return Grid.of_empty_cells(span.empty, strip) }

  months = Span { start: editions[0].month(), end: editions[editions.size - 1].month() + 1 }
  var changes = Grid.of_empty_cells(shear.in_whole_tiles(months), strip)
  proof padding_is_unchanged(changes, found.list(), all, first)

  var next_month = months.start, previous_end = 0
  for at, reprint in editions {
    // The rows before this edition's say what happened in their months, and the rest are empty.
    invariant has_changes(changes, found.list(), all, next_month)
    invariant next_month == if at == 0 { months.start } else { all[first + at - 1].month() + 1 }
    invariant previous_end == if at == 0 { 0 } else { all[first + at - 1].heading.periods.end }

    month = reprint.month()
    for missing in next_month..month {
      invariant has_changes(changes, found.list(), all, missing)

      spec before = changes
      changes.row(missing).fill(skipped)
      proof month_is_skipped(before, changes, found.list(), all, first + at, missing)
    }

    prove next_month <= month
    proof row_is_unchanged(changes, found.list(), all, month)
    spec (before, listed) = (changes, found.list())
    add_changes(
      edit changes.row(month),
      strip,
      reprint,
      previous_end,
      edit found,
      proof_only(all),
      proof_only(first + at),
    )
    proof month_is_added(before, changes, listed, found.list(), all, first + at)
    (next_month, previous_end) = (month + 1, reprint.heading.periods.end)
  }

  changes
}

// Fills in one edition's row. The edition before it has no figures from `previous_end` on.
inline fn add_changes(
  edit cells: [Cell],
  strip: Span,
  reprint: Reprint,
  previous_end: Int,
  edit found: Figures,
  all: ProofOnly<[Reprint]>,
  index: ProofOnly<Int>,
) {
  proved require 0 <= index < all.size, reprint == all[index]
  proved require cells.size == strip.size(), every cell in cells { cell == unchanged }
  proved require every period in max(previous_end, strip.start)..strip.end {
    printed(all, index - 1, period) == blank
  }

  claim (old found).list().is_prefix_of(found.list())
  claim every period in strip.start..strip.end {
    gives(
      cells[period - strip.start],
      found.list(),
      printed(all, index - 1, period),
      printed(all, index, period),
    )
  }

  given = reprint.heading.periods
  start = max(reprint.heading.kept, strip.start)
  end = min(max(given.end, previous_end), strip.end)
  if start >= end { return }

  found.make_room(strip_periods)
  if start < given.start or given.end < end {
    cells[start - strip.start..end - strip.start].fill(no_figure)
  }

  for period in max(start, given.start)..min(end, given.end) {
    cells[period - strip.start] = found.add_if(true, reprint.figure(period))
  }
}

// Adds the rows of a strip that was sheared from the editions of these months.
simd fn add_rows(
  edit out: Buffer,
  label: [u8],
  changes: Grid,
  months: Span,
  texts: Palette,
  ages: Span,
  all: ProofOnly<[Reprint]>,
) {
  proved require is_sheared(changes, months, texts.figures, all, ages)

  simd512.enable()
  for period in changes.rows.start..changes.rows.end {
    out.add(label)
    out.make_room((ages.size() + 1) * max_cell_bytes)
    digits.add_month(edit out, period)
    add_figures(edit out, changes, period, months, texts, ages, all)
    out.add_word('\n', 1)
  }
}

inline fn add_figures(
  edit out: Buffer,
  changes: Grid,
  period: Position,
  months: Span,
  texts: Palette,
  ages: Span,
  all: ProofOnly<[Reprint]>,
) {
  proved require is_sheared(changes, months, texts.figures, all, ages),
    changes.rows.has(period),
    out.size <= out.bytes.size
  claim out.has_added(old out, text_by_age(all, period, ages.start, ages.end))

  start = (months.start - period).clamp(ages.start, ages.end)
  listed = Span { start, end: (months.end - period).clamp(start, ages.end) }
  cells = changes.row(period)[listed.offset_in(changes.columns)..][..listed.size()]

  end = write_cells(
    cells,
    start - ages.start,
    texts,
    edit out.bytes,
    out.size,
    proof_only(Line { all, period, first_age: ages.start }),
  )
  proof run_is_repeated(all, period, ages.start, listed.end, ages.end, blank)
  out.size = texts.write_run(no_figure, ages.end - listed.end, edit out.bytes, end)
}

// Writes some blanks, and then each figure up to the next change. Returns where they end.
inline fn write_cells(
  cells: [Cell],
  blanks: Size,
  texts: Palette,
  edit out: [u8],
  start: Size,
  line: ProofOnly<Line>,
) -> Size {
  proved require start <= out.size, line.has_cells(cells, blanks, texts.figures)
  claim is_written(out, old out, start, result, line.text(blanks + cells.size))

  var at = start, current = no_figure, written = -blanks, filled = Filled(cells)
  loop {
    invariant filled.cells == cells and -blanks <= written <= filled.passed
    invariant is_written(out, old out, start, at, line.text(blanks + written))
    invariant current < texts.figures.size
      and line.stands(texts.figures[current], blanks + written, blanks + filled.passed)

    spec passed = filled.passed
    next = filled.next()
    proof figure_still_stands(
      line,
      cells,
      blanks,
      texts.figures,
      texts.figures[current],
      written,
      passed,
      next else cells.size,
    )
    index = next else break
    (cell, is_skipped) = (cells[index], cells[index] == skipped)
    at = texts.write_run(current, index - written, edit out, at)
    prove is_written(out, old out, start, at, line.text(blanks + index))

    // The comma is only kept for a skipped month. A branch here would often be mispredicted.
    out[at] = ','
    (at, written) = (at + Int(is_skipped), index + Int(is_skipped))
    current = if is_skipped { current } else { cell }
  }

  texts.write_run(current, cells.size - written, edit out, at)
}
