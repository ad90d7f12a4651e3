// Part of the plain version, which only tests use.
//
// A table of integers and blanks, in one block of memory.
import ../span { Position, Span }

// A figure, or `blank`.
pub type Cell = Int

// No figure has this value, since the reader refuses it.
pub const blank: Cell = Int.min_value()

// The cells are stored a row at a time.
pub data Grid { rows: Span, columns: Span, cells: List<Cell> }
  where cells.size == rows.size() * columns.size()

pub fn Grid.of_blanks(rows: Span, columns: Span) -> Grid {
  Grid { rows, columns, cells: List.filled(rows.size() * columns.size(), blank) }
}

pub fn Grid.filled_by(rows: Span, columns: Span, cell: fn(Int, Int) -> Cell) -> Grid {
  var cells = List<Cell>()
  for row in rows.start..rows.end {
    for column in columns.start..columns.end { cells.push(cell(row, column)) }
  }

  Grid { rows, columns, cells }
}

// Where a row starts in `cells`.
pub fn Grid.offset(self, row: Position) -> Int { (row - @rows.start) * @columns.size() }

// Everything outside the grid is blank.
pub fn Grid.at(self, row: Int, column: Int) -> Cell {
  if not @rows.has(row) or not @columns.has(column) { return blank }
  @cells[@offset(row) + column - @columns.start]
}

pub fn Grid.row(self, row: Position) -> edit [Cell] {
  require @rows.has(row)

  start = @offset(row)
  @cells[start..start + @columns.size()]
}

// The columns from a row's first figure to its last.
pub fn Grid.filled_columns(self, row: Position) -> Span {
  require @rows.has(row)

  cells = @row(row)
  first = cells.find_where(cell => cell != blank) else return span.empty
  last = cells.find_last_where(cell => cell != blank) else panic("the row has a figure")
  Span { start: @columns.start + first, end: @columns.start + last + 1 }
}

// The grid without the blank columns at either side.
pub fn Grid.cropped(self) -> Grid {
  var columns: Span = span.empty, cells = List<Cell>()
  for row in @rows.start..@rows.end { columns = columns.union(@filled_columns(row)) }
  before = columns.offset_in(@columns)
  for row in @rows.start..@rows.end { cells.extend(@row(row)[before..before + columns.size()]) }
  Grid { rows: @rows, columns, cells }
}

test "cells are found by their labels" {
  var grid = Grid.of_blanks(Span { start: 5, end: 7 }, Span { start: -1, end: 3 })
  grid.row(6).copy_from([blank, 10, 20, blank])
  expect grid.at(6, 1) == 20
  expect grid.at(each(4, 5, 7), 1) == blank
  expect grid.at(5, 4) == blank
  expect grid.filled_columns(6) == Span { start: 0, end: 2 }
  expect grid.filled_columns(5).is_empty()
  expect grid.cropped().cells == [blank, blank, 10, 20]
}
