// Why a grid of the changes alone gives every figure and every blank of a sheared row.
part of by_age

// What the newest edition had for a period, by the end of a month.
spec fn standing(all: [Reprint], month: Int, period: Int) -> Figure {
  printed(all, (all.find_where(each => each.month() > month) else all.size) - 1, period)
}

// Whether a cell leads from one figure to the next.
spec fn gives(cell: Cell, list: [Figure], before: Figure, after: Figure) -> Bool {
  if cell == unchanged { after == before } else { cell != skipped and list.get(cell) == after }
}

// Whether a cell says what happened to a period in a month.
spec fn tells(cell: Cell, list: [Figure], all: [Reprint], month: Int, period: Int) -> Bool {
  (before, after) = (standing(all, month - 1, period), standing(all, month, period))
  if cell == skipped {
    return after == before and published(all, month, period) == blank
  }

  gives(cell, list, before, after) and published(all, month, period) == after
}

// Whether the rows before `end` are filled in, and the rest are empty.
spec fn has_changes(changes: Grid, list: [Figure], all: [Reprint], end: Int) -> Bool {
  every month in changes.rows.start..changes.rows.end {
    every period in changes.columns.start..changes.columns.end {
      if month < end {
        tells(changes.at(month, period), list, all, month, period)
      } else {
        changes.at(month, period) == unchanged
      }
    }
  }
}

// Whether these periods only have figures in these months.
spec fn spans_figures(months: Span, periods: Span, all: [Reprint]) -> Bool {
  every index in 0..all.size {
    every period in periods.start..periods.end {
      months.start <= all[index].month() < months.end or printed(all, index, period) == blank
    }
  }
}

proof fn padding_is_unchanged(changes: Grid, list: [Figure], all: [Reprint], first: Int) {
  require 0 <= first < all.size, are_rising(all), every cell in changes.cells { cell == unchanged }
  require every index in 0..first {
    every period in changes.columns.start..changes.columns.end {
      printed(all, index, period) == blank
    }
  }

  claim has_changes(changes, list, all, all[first].month())
}

proof fn month_is_skipped(
  before: Grid,
  after: Grid,
  list: [Figure],
  all: [Reprint],
  next: Int,
  month: Int,
) {
  require 0 < next < all.size, are_rising(all), all[next - 1].month() < month < all[next].month()
  require has_changes(before, list, all, month),
    after.differs_only_in(before, month),
    after.rows.has(month)
  require every cell in after.cells_of(month) { cell == skipped }
  claim has_changes(after, list, all, month + 1)

  prove all.find_where(each => each.month() == month) is none
  prove all.find_where(each => each.month() > month) == next
    and all.find_where(each => each.month() > month - 1) == next
}

proof fn row_is_unchanged(changes: Grid, list: [Figure], all: [Reprint], month: Int) {
  require has_changes(changes, list, all, month), changes.rows.has(month)
  claim every cell in changes.cells_of(month) { cell == unchanged }

  prove every period in changes.columns.start..changes.columns.end {
    changes.at(month, period) == unchanged
  }
}

proof fn month_is_added(
  before: Grid,
  after: Grid,
  listed: [Figure],
  list: [Figure],
  all: [Reprint],
  index: Int,
) {
  require 0 <= index < all.size, are_rising(all), listed.is_prefix_of(list)

  spec month = all[index].month()

  require has_changes(before, listed, all, month),
    after.differs_only_in(before, month),
    after.rows.has(month)
  require every period in after.columns.start..after.columns.end {
    gives(
      after.cells_of(month)[period - after.columns.start],
      list,
      printed(all, index - 1, period),
      printed(all, index, period),
    )
  }

  claim has_changes(after, list, all, month + 1)

  prove all.find_where(each => each.month() == month) == index
  prove (all.find_where(each => each.month() > month) else all.size) == index + 1
  prove all.find_where(each => each.month() > month - 1) == index
}

// Whether the sheared changes tell each period's story, from before its first figure.
spec fn is_sheared(
  changes: Grid,
  months: Span,
  list: [Figure],
  all: [Reprint],
  ages: Span,
) -> Bool {
  list.get(no_figure) == blank and every period in changes.rows.start..changes.rows.end {
    every month: Int {
      month >= max(months.start, period + ages.start) or standing(all, month, period) == blank
    }
      and every age in ages.start..ages.end {
        if months.start <= period + age < months.end {
          tells(changes.at(period, age), list, all, period + age, period)
        } else {
          published(all, period + age, period) == blank
        }
      }
  }
}

proof fn cell_is_sheared(changes: Grid, sheared: Grid, one_period: Month, one_age: Position) {
  require every period: Month, age: Position {
    sheared.at(period, age) == changes.at(period + age, period)
  }

  claim sheared.at(one_period, one_age) == changes.at(one_period + one_age, one_period)
}

proof fn changes_are_sheared(
  changes: Grid,
  sheared: Grid,
  list: [Figure],
  all: [Reprint],
  own_ages: Span,
  ages: Span,
) {
  require has_changes(changes, list, all, changes.rows.end),
    spans_figures(changes.rows, changes.columns, all)
  require have_ages(all, own_ages), own_ages.is_empty() or ages.start <= own_ages.start
  require changes.columns.start >= 0, sheared.rows == changes.columns, list.get(no_figure) == blank
  require every period: Month, age: Position {
    sheared.at(period, age) == changes.at(period + age, period)
  }

  claim is_sheared(sheared, changes.rows, list, all, ages)

  prove every period in sheared.rows.start..sheared.rows.end {
    every age in ages.start..ages.end {
      not changes.rows.has(period + age)
        or tells(sheared.at(period, age), list, all, period + age, period)
    }
  } by {
    if changes.rows.has(period + age) { cell_is_sheared(changes, sheared, period, age) }
  }
}

// One period's row of a sheared table. Its columns are counted from `first_age`.
spec data Line { all: [Reprint], period: Int, first_age: Int }

spec fn Line.month(self, column: Int) -> Int { @period + @first_age + column }

spec fn Line.text(self, columns: Int) -> [u8] {
  text_by_age(@all, @period, @first_age, @first_age + columns)
}

// Whether the columns `start..end` have this figure, and it still stands after them.
spec fn Line.stands(self, figure: Figure, start: Int, end: Int) -> Bool {
  standing(@all, @month(end) - 1, @period) == figure
    and every month in @month(start)..@month(end) { published(@all, month, @period) == figure }
}

spec fn Line.has_cells(self, cells: [Cell], blanks: Int, list: [Figure]) -> Bool {
  list.get(no_figure) == blank and @stands(blank, 0, blanks) and every index in 0..cells.size {
    tells(cells[index], list, @all, @month(blanks + index), @period)
  }
}

proof fn run_is_repeated(
  all: [Reprint],
  period: Int,
  first: Int,
  start: Int,
  end: Int,
  figure: Figure,
) {
  require first <= start <= end,
    every age in start..end { published(all, period + age, period) == figure }
  decreases end - start
  claim text_by_age(all, period, first, end)
    == text_by_age(all, period, first, start) + repeated(cell_text(figure), end - start)

  if start < end { run_is_repeated(all, period, first, start, end - 1, figure) }
}

proof fn figure_still_stands(
  line: Line,
  cells: [Cell],
  blanks: Int,
  list: [Figure],
  figure: Figure,
  start: Int,
  passed: Int,
  end: Int,
) {
  require line.has_cells(cells, blanks, list),
    -blanks <= start <= passed,
    0 <= passed <= end <= cells.size
  require line.stands(figure, blanks + start, blanks + passed),
    every index in passed..end { cells[index] == unchanged }
  decreases end - passed
  claim line.stands(figure, blanks + start, blanks + end)
  claim line.text(blanks + end)
    == line.text(blanks + start) + repeated(cell_text(figure), end - start)

  if passed < end {
    figure_still_stands(line, cells, blanks, list, figure, start, passed, end - 1)
  }

  run_is_repeated(
    line.all,
    line.period,
    line.first_age,
    line.first_age + blanks + start,
    line.first_age + blanks + end,
    figure,
  )
}
