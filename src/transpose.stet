// Transposes a diagonal band of cells from one block of memory to another, a tile at a time.
import ./grid { Cell }
import ./span { Span, calendar_months }
import ./tile { side }

type Distance = Int where -2 * calendar_months <= it <= 2 * calendar_months
type Origin = Int where -(1 << 40) <= it <= 1 << 40

// How a table lies in memory. A stride of one less than the table's width skews it.
pub data Layout { origin: Origin, stride: Distance }

pub inline fn Layout.index(self, row: Int, column: Int) -> Int { @origin + row * @stride + column }

// The cells of a rectangle for which `row - column` is in `low..high`.
pub data Band { rows: Span, columns: Span, low: Distance, high: Distance }

inline fn Band.first_row(self, column: Int) -> Int { max(@rows.start, column + @low) }
inline fn Band.end_row(self, column: Int) -> Int { min(@rows.end, column + @high) }

// The band of the source to copy, and where to put it.
pub data Move { band: Band, from: Layout, to: Layout }

inline fn Move.copy_tile(self, source: [Cell], edit target: [Cell], row: Int, column: Int) {
  columns = tile.transposed([
    tile.load(source, @from.index(row, column)),
    tile.load(source, @from.index(row + 1, column)),
    tile.load(source, @from.index(row + 2, column)),
    tile.load(source, @from.index(row + 3, column)),
  ])
  for k in 0..side {
    tile.store(edit target, @to.index(column + k, row), columns[k])
  }
}

inline fn Move.copy_singly(
  self,
  source: [Cell],
  edit target: [Cell],
  start: Int,
  end: Int,
  column: Int,
) {
  for row in start..end {
    target[@to.index(column, row)] = source[@from.index(row, column)]
  }
}

// Copies four columns. Tiles cover the rows that all four have, and the slanted ends go singly.
inline fn Move.copy_strip(self, source: [Cell], edit target: [Cell], first: Int) {
  start = @band.first_row(first + side - 1)
  var end = start
  while end + side <= @band.end_row(first) {
    @copy_tile(source, edit target, end, first)
    end += side
  }

  for column in first..first + side {
    end_row = @band.end_row(column)
    @copy_singly(source, edit target, @band.first_row(column), min(start, end_row), column)
    @copy_singly(source, edit target, end, end_row, column)
  }
}

// Copies each (row, column) of the band to the target's (column, row).
pub simd fn Move.apply(self, source: [Cell], edit target: [Cell]) {
  var first: Int = @band.columns.start
  while first + side <= @band.columns.end {
    @copy_strip(source, edit target, first)
    first += side
  }

  for column in first..@band.columns.end {
    @copy_singly(source, edit target, @band.first_row(column), @band.end_row(column), column)
  }
}
