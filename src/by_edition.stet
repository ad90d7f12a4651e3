// Writes a sheared series as its editions again.
part proofs/by_edition

import cpu/simd512
import ./archive { Series }
import ./buffer { Buffer, slack }
import ./calendar { Month }
import ./digits { max_cell_bytes }
import ./edition { Edition }
import ./figures { Figure, blank, cell_text }

import ./grid { Cell, Filled, Grid }
import ./palette { Figures, Palette, no_figure, unchanged }
import ./reprints { Reprint }
import ./runs
import ./shear
import ./sheet
import ./span { Span }

// Periods are sheared back this many at a time, so that both grids stay in the cache.
const strip_periods = 64

// `periods` has the sheet's columns, which may be more than this series needs.
pub fn add_rows(edit out: Buffer, source: Series, periods: Span) {
  proved require source.is_whole()

  editions = source.reprints()
  proof archive.series_has_ages(source, editions)
  (first, last) = (editions[0].month(), editions[editions.size - 1].month())
  months = shear.in_whole_tiles(Span { start: first, end: last + 1 })

  upcoming = upcoming_editions(editions, months)

  var found = Figures(), strips = List<Grid>()
  rows = source.period_rows()
  for strip in rows.chunks_by(row => (row.heading.period - source.periods.start) / strip_periods) {
    youngest = strip[0].heading.period + source.ages.start
    start = youngest.clamp(months.start, months.end)
    published = shear.in_whole_tiles(Span { start, end: months.end })
    if published.is_empty() { continue }
    changes = changes_in(
      strip,
      published,
      upcoming[published.start - months.start..],
      edit found,
      proof_only(editions),
    )
    strips.push(shear.unshear(changes, published))
  }

  write_editions(
    edit out,
    sheet.label_of(source.name),
    editions,
    strips,
    Palette.of(found),
    periods,
  )
}

// For each of these months and the one after, the first from then on that has an edition.
fn upcoming_editions(editions: [Reprint], months: Span) -> List<Int> {
  proved require reprints.are_rising(editions), editions.size > 0
  proved require months.start <= editions[0].month(),
    months.end == editions[editions.size - 1].month() + 1
  claim is_schedule(result, months, editions)

  var upcoming = List<Int>()
  for at, each in editions {
    invariant upcoming.size == if at == 0 { 0 } else { editions[at - 1].month() + 1 - months.start }
    invariant every index, next in upcoming {
      next < months.end and is_upcoming(next, months.start + index, months.end, editions)
    }

    upcoming.grow_to(each.month() + 1 - months.start, each.month())
  }

  upcoming.push(months.end)
  upcoming
}

// A table of ages with what each edition of these months changed.
simd fn changes_in(
  rows: [runs.Row],
  months: Span,
  upcoming: [Int],
  edit found: Figures,
  editions: ProofOnly<[Reprint]>,
) -> Grid {
  proved require is_schedule(upcoming, months, editions)

  periods = Span { start: rows[0].heading.period, end: rows[rows.size - 1].heading.period + 1 }
  ages = Span { start: months.start - periods.end + 1, end: months.end - periods.start }
  var changes = Grid.of_empty_cells(periods, ages)
  for row in rows {
    edit by_month = changes.row(row.heading.period)[periods.end - 1 - row.heading.period..]
    add_changes(edit by_month, row, months, upcoming, edit found, editions)
  }

  changes
}

spec fn has_edition(editions: [Reprint], month: Int) -> Bool {
  opaque

  any each in editions { each.month() == month }
}

// What a row has from the newest edition in the months `start..end`.
spec fn standing(row: runs.Row, editions: [Reprint], start: Int, end: Int) -> Figure {
  decreases end - start

  if end <= start { return blank }
  if has_edition(editions, end - 1) {
    row.figure(end - 1)
  } else {
    standing(row, editions, start, end - 1)
  }
}

// Whether each edition before `end` has a cell for its figure, or `unchanged` if it's as it was.
spec fn has_changes(
  by_month: [Cell],
  list: [Figure],
  row: runs.Row,
  editions: [Reprint],
  start: Int,
  end: Int,
) -> Bool {
  every month in start..min(end, start + by_month.size) {
    cell = by_month[month - start]
    not has_edition(editions, month)
      or row.figure(month)
        == if cell == unchanged {
          some(standing(row, editions, start, month))
        } else {
          list.get(cell)
        }
  }
}

// Fills in one period's cells.
inline fn add_changes(
  edit by_month: [Cell],
  row: runs.Row,
  months: Span,
  upcoming: [Int],
  edit found: Figures,
  editions: ProofOnly<[Reprint]>,
) {
  proved require is_schedule(upcoming, months, editions)

  // The archive refuses a figure that has no edition, and a second row for a period.
  spec is_accepted = every cell in old by_month { cell == unchanged }
    and every month: Int { row.figure(month) == blank or has_edition(editions, month) }
  claim (old found).list().is_prefix_of(found.list())
  claim if is_accepted {
    has_changes(by_month, found.list(), row, editions, months.start, months.end)
  }

  var previous = blank, resumed = 0, all = row.runs()
  found.make_room(months.size())
  loop {
    invariant if is_accepted {
      has_reached(by_month, found.list(), row, editions, months, all.month, previous, resumed)
    }

    spec (passed, before, listed) = (all.month, by_month, found.list())
    run = all.next() else {
      prove if is_accepted {
        has_changes(by_month, listed, row, editions, months.start, months.end)
      } by {
        blanks_are_passed(
          by_month, listed, row, editions, months, passed, months.end, previous, resumed,
        )
      }

      return
    }

    // A figure hasn't changed if only skipped editions came between its runs.
    has_changed = (run.figure != previous) | (run.start != resumed)
    by_month[run.start - months.start] = found.add_if(has_changed, run.figure)

    next = upcoming[run.end - months.start]
    if next < months.end { by_month[next - months.start] = no_figure }
    prove if is_accepted {
      has_reached(by_month, found.list(), row, editions, months, run.end, run.figure, next)
    } by {
      blanks_are_passed(before, listed, row, editions, months, passed, run.start, previous, resumed)
    }

    (previous, resumed) = (run.figure, next)
  }
}

// What the last of these strips that has a change has for an edition and a period.
spec fn change_in(strips: [Grid], count: Int, month: Int, period: Int) -> Cell {
  if count <= 0 or count > strips.size { return unchanged }
  cell = strips[count - 1].at(month, period)
  if cell == unchanged { change_in(strips, count - 1, month, period) } else { cell }
}

// A period's last change in the first `count` editions. It has no figure until it has had one.
spec fn latest(strips: [Grid], editions: [Reprint], count: Int, period: Int) -> Cell {
  if count <= 0 or count > editions.size { return no_figure }
  cell = change_in(strips, strips.size, editions[count - 1].month(), period)
  if cell == unchanged { latest(strips, editions, count - 1, period) } else { cell }
}

spec fn latest_cells(strips: [Grid], editions: [Reprint], count: Int, periods: Span) -> [Cell] {
  range_list(periods.start, periods.end).map(period => latest(strips, editions, count, period))
}

// The text of the first `count` cells.
spec fn text_of(cells: [Cell], list: [Figure], count: Int) -> [u8] {
  if count <= 0 or count > cells.size { return [] }
  text_of(cells, list, count - 1) + cell_text(list.get(cells[count - 1]) else blank)
}

// Each edition's text is that of the one before, rewritten from its first change on.
simd fn write_editions(
  edit out: Buffer,
  label: [u8],
  editions: [Reprint],
  strips: [Grid],
  texts: Palette,
  periods: Span,
) {
  proved require texts.figures.get(no_figure) == blank

  // Each edition in turn gets a line, with each period's latest figure or blank.
  claim add_line.calls.size == editions.size
  claim before add_line(_, _, published, start, rest) {
    index = add_line.calls.size
    index < editions.size
      and published == editions[index].heading.edition
      and start + rest == text_of(
        latest_cells(strips, editions, index + 1, periods),
        texts.figures,
        periods.size(),
      )
  }

  simd512.enable()
  blanks = List<u8>.filled(periods.size(), ',')
  var cells = List<Cell>.filled(periods.size(), no_figure), end: Size = 0
  var text = List<u8>.filled(periods.size() * max_cell_bytes + slack, 0)
  var offsets = List<Size>.filled(periods.size() + 1, 0)
  for index, reprint in editions {
    invariant add_line.calls.size == index
    invariant every column, cell in cells {
      cell == latest(strips, editions, index, periods.start + column)
    }

    spec (before, old_end) = (cells, end)
    start = apply_changes(edit cells, edit end, strips, reprint.month(), periods)
    proof text_is_kept(text, offsets, before, cells, texts.figures, start, old_end)
    size = rewrite(edit text, edit offsets, cells, start, end, texts)

    proof rest_is_blank(cells, texts.figures, end, cells.size)
    prove cells == latest_cells(strips, editions, index + 1, periods)
    add_line(edit out, label, reprint.heading.edition, text[..size], blanks[end..])
  }
}

inline fn add_line(edit out: Buffer, label: [u8], published: Edition, start: [u8], rest: [u8]) {
  out.add(label)
  digits.add_edition(edit out, published)
  out.add(start)
  out.add(rest)
  out.add_word('\n', 1)
}

// Puts in what an edition changed, and returns the first column that it did, or else the old `end`.
inline fn apply_changes(
  edit cells: [Cell],
  edit end: Size,
  strips: [Grid],
  month: Month,
  periods: Span,
) -> Size {
  proved require is_blank_from(cells, end)
  claim result <= old end <= end
    and is_blank_from(cells, end)
    and cells[..result] == (old cells)[..result]
  claim has_applied(cells, old cells, strips, strips.size, month, periods.start, 0)

  var start = end
  for count, strip in strips {
    invariant start <= old end <= end
      and is_blank_from(cells, end)
      and every column in 0..start { cells[column] == (old cells)[column] }
    invariant has_applied(cells, old cells, strips, count, month, periods.start, 0)

    if not strip.rows.has(month) { continue }
    before = strip.columns.offset_in(periods)
    var filled = Filled(strip.row(month))
    loop {
      invariant has_applied(
        cells,
        old cells,
        strips,
        count,
        month,
        periods.start,
        before + filled.passed,
      )

      index = filled.next() else break
      cells[before + index] = filled.cells[index]
      (start, end) = (min(start, before + index), max(end, before + index + 1))
    }
  }

  start
}

// Writes the cells `start..end` again, and returns the size of all the text.
inline fn rewrite(
  edit text: [u8],
  edit offsets: [Size],
  cells: [Cell],
  start: Size,
  end: Size,
  texts: Palette,
) -> Size {
  proved require start <= end, has_text(text, offsets, cells, texts.figures, start)
  claim has_text(text, offsets, cells, texts.figures, end) and result == offsets[end]

  var size = offsets[start]
  for column in start..end {
    invariant has_text(text, offsets, cells, texts.figures, column) and size == offsets[column]

    size = texts.write(cells[column], edit text, size)
    offsets[column + 1] = size
  }

  size
}
