// A table in one block of memory.
import masks
import ./span { Position, Span }

// A number that the module `palette` gives a meaning to, or `empty`. A vector holds twice as many
// of these as of Ints.
pub type Cell = u32

pub const empty: Cell = 0

// The cells are stored a row at a time.
pub data Grid { rows: Span, columns: Span, cells: List<Cell> }
  where cells.size == rows.size() * columns.size()

pub fn Grid.of_empty_cells(rows: Span, columns: Span) -> Grid {
  Grid { rows, columns, cells: List.filled(rows.size() * columns.size(), empty) }
}

// Where a row starts in `cells`.
pub fn Grid.offset(self, row: Position) -> Int { (row - @rows.start) * @columns.size() }

// Everything outside the grid is empty.
pub fn Grid.at(self, row: Int, column: Int) -> Cell {
  if not @rows.has(row) or not @columns.has(column) { return empty }
  @cells[@offset(row) + column - @columns.start]
}

pub fn Grid.row(self, row: Position) -> edit [Cell] {
  require @rows.has(row)

  start = @offset(row)
  @cells[start..start + @columns.size()]
}

// Finds the cells that aren't empty, in order. `mask` has those that are left of the 64 before
// `end`, and it has found all those before `passed`.
pub type Filled {
  pub readonly cells: [Cell],
  end: Size = 0,
  mask: u64 = 0,
  pub readonly passed: ProofOnly<Int> = proof_only(0),
}
  claim 0 <= @passed <= @cells.size and @passed <= @end and @end % 64 == 0
  claim are_left(@mask, @cells, @passed, @end)

spec fn is_filled(cells: [Cell], index: Int) -> Bool {
  0 <= index < cells.size and cells[index] != empty
}

spec fn are_left(mask: u64, cells: [Cell], start: Int, end: Int) -> Bool {
  every index in start..end - 64 { not is_filled(cells, index) } and every index in end - 64..end {
    has_bit(mask, index - end + 64) == (index >= start and is_filled(cells, index))
  }
}

pub inline fn Filled.new(cells: [Cell]) -> Filled {
  claim result.cells == cells and result.passed == 0

  Filled { cells }
}

// Returns the next one's index.
pub inline fn Filled.next(edit self) -> Size? {
  claim @cells == old @cells
  claim every index in old @passed..(result else @cells.size) { @cells[index] == empty }
  claim if result is some(index) {
    old @passed <= index < @cells.size and @cells[index] != empty and @passed == index + 1
  }

  while @mask == 0 {
    invariant @passed <= @end and @end % 64 == 0 and are_left(@mask, @cells, @passed, @end)

    if @end >= @cells.size { return none }
    @mask = filled_mask(@cells, @end)
    @end += 64
  }

  index = @end - 64 + masks.first_set_bit(@mask)
  @mask = masks.clear_first_set_bit(@mask)
  @passed = proof_only(index + 1)
  index
}

// A bit for each cell that isn't empty, among up to 64 from `start`.
inline fn filled_mask(cells: [Cell], start: Size) -> u64 {
  proved require start < cells.size, start % 64 == 0
  claim every k in 0..64 { has_bit(result, k) == is_filled(cells, start + k) }

  if cells.size < 64 {
    var filled: u64 = 0
    for index, cell in cells { filled |= u64(Int(cell != empty)) << index }

    return filled
  }

  from = min(start, cells.size - 64)
  block = cells[from..from + 64]
  var filled: u64 = 0
  for first in [0, 16, 32, 48] {  // Four masks take fewer instructions than one of 64 bits.
    filled |= u64(masks.bitmask_x16(k => block[first + k] != empty)) << first
  }

  prove every k in 0..64 { has_bit(filled, k) == (block[k] != empty) }
  filled >> (start - from)
}

// The cells of a row, for claims.
pub spec fn Grid.cells_of(self, row: Int) -> [Cell] {
  require @rows.has(row)
  claim result.size == @columns.size()
  claim every column in @columns.start..@columns.end {
    @at(row, column) == result[column - @columns.start]
  }

  @cells[@offset(row)..@offset(row) + @columns.size()]
}

// Whether it's another grid, apart from one row.
pub spec fn Grid.differs_only_in(self, other: Grid, changed: Int) -> Bool {
  @rows == other.rows
    and @columns == other.columns
    and every row: Int, column: Int { row == changed or @at(row, column) == other.at(row, column) }
}

pub spec fn Grid.agrees_with(self, other: Grid) -> Bool {
  @rows == other.rows and @columns == other.columns and every row: Int, column: Int {
    if @rows.has(row) and @columns.has(column) { @at(row, column) == other.at(row, column) }
  }
}

// Every cell has a row and a column, so grids that agree at all of those are equal.
pub proof fn equal_by_labels(a: Grid, b: Grid) {
  require a.agrees_with(b)
  claim a == b

  spec width = a.columns.size()
  prove every index in 0..a.cells.size { a.cells[index] == b.cells[index] } by {
    equal_cell(a, b, a.rows.start + index / width, a.columns.start + index % width, index)
  }
}

proof fn equal_cell(a: Grid, b: Grid, row: Int, column: Int, index: Int) {
  require a.agrees_with(b), a.rows.has(row), a.columns.has(column)
  require index == a.offset(row) + column - a.columns.start
  claim a.cells[index] == b.cells[index]
}

test "cells are found by their labels" {
  var grid = Grid.of_empty_cells(Span { start: 5, end: 7 }, Span { start: -1, end: 3 })
  grid.row(6).copy_from([empty, 10, 20, empty])
  expect grid.at(6, 1) == 20
  expect grid.at(each(4, 5, 7), 1) == empty
  expect grid.at(5, 4) == empty
}
