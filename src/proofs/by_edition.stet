// Why a row's runs give each edition's changes, and those give its text.
part of by_edition

spec fn is_upcoming(next: Int, month: Int, end: Int, editions: [Reprint]) -> Bool {
  month <= next <= end
    and (next == end or has_edition(editions, next))
    and every skipped in month..next { not has_edition(editions, skipped) }
}

spec fn is_schedule(upcoming: [Int], months: Span, editions: [Reprint]) -> Bool {
  upcoming.size == months.size() + 1 and every index, next in upcoming {
    is_upcoming(next, months.start + index, months.end, editions)
  }
}

// Whether the cells are filled in before `end`. After it, only the next edition's is, if that has
// to say that `previous` is left out.
spec fn has_reached(
  by_month: [Cell],
  list: [Figure],
  row: runs.Row,
  editions: [Reprint],
  months: Span,
  end: Int,
  previous: Figure,
  resumed: Int,
) -> Bool {
  has_changes(by_month, list, row, editions, months.start, end)
    and list.get(no_figure) == blank
    and previous == standing(row, editions, months.start, end)
    and (previous == blank or is_upcoming(resumed, end, months.end, editions))
    and every month in max(end, months.start)..min(months.end, months.start + by_month.size) {
      by_month[month - months.start]
        == if previous != blank and month == resumed { no_figure } else { unchanged }
    }
}

proof fn blanks_are_passed(
  by_month: [Cell],
  list: [Figure],
  row: runs.Row,
  editions: [Reprint],
  months: Span,
  start: Int,
  end: Int,
  previous: Figure,
  resumed: Int,
) {
  require has_reached(by_month, list, row, editions, months, start, previous, resumed),
    end <= months.end
  require every month in start..end { row.figure(month) == blank }
  decreases end - start
  claim has_reached(
    by_month,
    list,
    row,
    editions,
    months,
    max(start, end),
    if end <= resumed or end <= start { previous } else { blank },
    resumed,
  )

  if start < end {
    blanks_are_passed(by_month, list, row, editions, months, start, end - 1, previous, resumed)
  }
}

spec fn is_blank_from(cells: [Cell], end: Int) -> Bool {
  0 <= end <= cells.size and every column in end..cells.size { cells[column] == no_figure }
}

// Whether the cells have the changes of the first `count` strips, and those before `end` have the
// next one's too.
spec fn has_applied(
  cells: [Cell],
  before: [Cell],
  strips: [Grid],
  count: Int,
  month: Int,
  first: Int,
  end: Int,
) -> Bool {
  cells.size == before.size and every column in 0..cells.size {
    change = change_in(strips, if column < end { count + 1 } else { count }, month, first + column)
    cells[column] == if change == unchanged { before[column] } else { change }
  }
}

spec fn has_text(text: [u8], offsets: [Size], cells: [Cell], list: [Figure], count: Int) -> Bool {
  0 <= count <= cells.size
    and count < offsets.size
    and appears_at(text, text_of(cells, list, count), 0)
    and every column in 0..count + 1 { offsets[column] == text_of(cells, list, column).size }
}

proof fn text_grows(cells: [Cell], list: [Figure], fewer: Int, count: Int) {
  require 0 <= fewer <= count <= cells.size
  decreases count
  claim text_of(cells, list, fewer).is_prefix_of(text_of(cells, list, count))

  if fewer < count { text_grows(cells, list, fewer, count - 1) }
}

proof fn same_cells_have_same_text(before: [Cell], cells: [Cell], list: [Figure], count: Int) {
  require 0 <= count <= cells.size,
    before.size == cells.size,
    every column in 0..count { cells[column] == before[column] }
  decreases count
  claim every column in 0..count + 1 {
    text_of(cells, list, column) == text_of(before, list, column)
  }

  if count > 0 { same_cells_have_same_text(before, cells, list, count - 1) }
}

proof fn text_is_kept(
  text: [u8],
  offsets: [Size],
  before: [Cell],
  cells: [Cell],
  list: [Figure],
  start: Int,
  end: Int,
) {
  require has_text(text, offsets, before, list, end),
    0 <= start <= end,
    before.size == cells.size,
    cells[..start] == before[..start]
  claim has_text(text, offsets, cells, list, start)

  text_grows(before, list, start, end)
  same_cells_have_same_text(before, cells, list, start)
}

proof fn rest_is_blank(cells: [Cell], list: [Figure], end: Int, count: Int) {
  require is_blank_from(cells, end), end <= count <= cells.size, list.get(no_figure) == blank
  decreases count
  claim text_of(cells, list, count) == text_of(cells, list, end) + repeated_byte(',', count - end)

  if end < count { rest_is_blank(cells, list, end, count - 1) }
}
