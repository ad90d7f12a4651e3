// A table in one block of memory.
import masks
import ./span { Position, Span }

// A figure's number in a `Palette`, or `blank`. A vector holds twice as many of these as of Ints.
pub type Cell = u32

pub const blank: Cell = 0

// The cells are stored a row at a time.
pub data Grid { rows: Span, columns: Span, cells: List<Cell> }
  where cells.size == rows.size() * columns.size()

pub fn Grid.of_blanks(rows: Span, columns: Span) -> Grid {
  Grid { rows, columns, cells: List.filled(rows.size() * columns.size(), blank) }
}

// Where a row starts in `cells`.
pub fn Grid.offset(self, row: Position) -> Int { (row - @rows.start) * @columns.size() }

// Everything outside the grid is blank.
pub fn Grid.at(self, row: Int, column: Int) -> Cell {
  if not @rows.has(row) or not @columns.has(column) { return blank }
  @cells[@offset(row) + column - @columns.start]
}

pub fn Grid.row(self, row: Position) -> edit [Cell] {
  require @rows.has(row)

  start = @offset(row)
  @cells[start..start + @columns.size()]
}

// Visits the cells that aren't blank, each with its index.
pub inline fn each_filled(cells: [Cell], visit: fn(Size, Cell)) {
  for start in 0..cells.size by 64 {
    var filled = filled_mask(cells, start)
    while filled != 0 {
      index = start + masks.first_set_bit(filled)
      visit(index, cells[index])
      filled = masks.clear_first_set_bit(filled)
    }
  }
}

// A bit for each cell that isn't blank, among up to 64 from `start`.
inline fn filled_mask(cells: [Cell], start: Size) -> u64 {
  if cells.size < 64 {
    var filled: u64 = 0
    for index, cell in cells { filled |= u64(Int(cell != blank)) << index }
    return filled
  }

  from = min(start, cells.size - 64)
  block = cells[from..from + 64]
  var filled: u64 = 0
  for first in [0, 16, 32, 48] {  // Four masks take fewer instructions than one of 64 bits.
    filled |= u64(masks.bitmask_x16(k => block[first + k] != blank)) << first
  }

  filled >> (start - from)
}

pub spec fn Grid.agrees_with(self, other: Grid) -> Bool {
  @rows == other.rows and @columns == other.columns and every row: Int, column: Int {
    if @rows.has(row) and @columns.has(column) { @at(row, column) == other.at(row, column) }
  }
}

// Every cell has a row and a column, so grids that agree at all of those are equal.
pub proof fn equal_by_labels(a: Grid, b: Grid) {
  require a.agrees_with(b)
  claim a == b

  spec width = a.columns.size()
  prove every index in 0..a.cells.size { a.cells[index] == b.cells[index] } by {
    equal_cell(a, b, a.rows.start + index / width, a.columns.start + index % width, index)
  }
}

proof fn equal_cell(a: Grid, b: Grid, row: Int, column: Int, index: Int) {
  require a.agrees_with(b), a.rows.has(row), a.columns.has(column)
  require index == a.offset(row) + column - a.columns.start
  claim a.cells[index] == b.cells[index]
}

test "cells are found by their labels" {
  var grid = Grid.of_blanks(Span { start: 5, end: 7 }, Span { start: -1, end: 3 })
  grid.row(6).copy_from([blank, 10, 20, blank])
  expect grid.at(6, 1) == 20
  expect grid.at(each(4, 5, 7), 1) == blank
  expect grid.at(5, 4) == blank
}
