// Transposes a diagonal band of cells from one block of memory to another, a tile at a time.
import ./grid { Cell }
import ./span { Span, calendar_months }
import ./tile { Lanes, side }

type Distance = Int where -2 * calendar_months <= it <= 2 * calendar_months
type Origin = Int where -(1 << 40) <= it <= 1 << 40

// How a table lies in memory. A stride of one less than the table's width skews it.
pub data Layout { origin: Origin, stride: Distance }

pub inline fn Layout.index(self, row: Int, column: Int) -> Int { @origin + row * @stride + column }

// The cells of a rectangle for which `row - column` is in `low..high`.
pub data Band { rows: Span, columns: Span, low: Distance, high: Distance }

inline fn Band.first_row(self, column: Int) -> Int { max(@rows.start, column + @low) }
inline fn Band.end_row(self, column: Int) -> Int { min(@rows.end, column + @high) }

// The band of the source to copy, and where to put it.
pub data Move { band: Band, from: Layout, to: Layout }

pub spec fn Band.has(self, row: Int, column: Int) -> Bool {
  @rows.start <= row < @rows.end
    and @columns.start <= column < @columns.end
    and @low <= row - column < @high
}

pub spec fn Move.destination(self, row: Int, column: Int) -> Int {
  @to.origin + column * @to.stride + row
}

// No two cells of the band go to the same place.
pub spec fn Move.is_one_to_one(self) -> Bool {
  every r1: Int, c1: Int, r2: Int, c2: Int {
    if @band.has(r1, c1) and @band.has(r2, c2) and c1 != c2 {
      @destination(r1, c1) != @destination(r2, c2)
    }
  }
}

pub spec fn Move.avoids(self, index: Int) -> Bool {
  every row: Int, column: Int {
    if @band.has(row, column) { @destination(row, column) != index }
  }
}

pub spec fn Move.has_copied(self, source: [Cell], target: [Cell], row: Int, column: Int) -> Bool {
  target.get(@destination(row, column)) == source.get(@from.origin + row * @from.stride + column)
}

pub spec fn Move.has_copied_columns(
  self,
  source: [Cell],
  target: [Cell],
  start: Int,
  end: Int,
) -> Bool {
  every row: Int, column: Int {
    if @band.has(row, column) and start <= column < end { @has_copied(source, target, row, column) }
  }
}

// What was copied stays copied, and nothing outside the band has changed.
pub spec fn Move.spoils_nothing(self, source: [Cell], before: [Cell], after: [Cell]) -> Bool {
  after.size == before.size
    and every row: Int, column: Int {
      if @band.has(row, column) and @has_copied(source, before, row, column) {
        @has_copied(source, after, row, column)
      }
    }
    and every index in 0..before.size {
      if @avoids(index) { after[index] == before[index] }
    }
}

inline fn Move.store(
  self,
  source: [Cell],
  edit target: [Cell],
  row: Int,
  column: Int,
  lanes: Lanes,
) {
  proved require @is_one_to_one()
  proved require @band.has(row, column), @band.has(row + side - 1, column)
  proved require every r in row..row + side {
    source.get(@from.origin + r * @from.stride + column) == lanes[r - row]
  }

  claim @spoils_nothing(source, old target, target)
  claim every r in row..row + side { @has_copied(source, target, r, column) }

  tile.store(edit target, @to.index(column, row), lanes)
  proof run_spoils_nothing(self, source, old target, target, row, column)
}

inline fn Move.copy_tile(self, source: [Cell], edit target: [Cell], row: Int, column: Int) {
  proved require @is_one_to_one()
  proved require @band.has(row, column + side - 1), @band.has(row + side - 1, column)
  claim @spoils_nothing(source, old target, target)
  claim every c in column..column + side {
    every r in row..row + side { @has_copied(source, target, r, c) }
  }

  columns = tile.transposed([
    tile.load(source, @from.index(row, column)),
    tile.load(source, @from.index(row + 1, column)),
    tile.load(source, @from.index(row + 2, column)),
    tile.load(source, @from.index(row + 3, column)),
    tile.load(source, @from.index(row + 4, column)),
    tile.load(source, @from.index(row + 5, column)),
    tile.load(source, @from.index(row + 6, column)),
    tile.load(source, @from.index(row + 7, column)),
  ])
  for k in 0..side {
    invariant every c in column..column + k {
      every r in row..row + side { @has_copied(source, target, r, c) }
    }

    @store(source, edit target, row, column + k, columns[k])
  }
}

inline fn Move.copy_singly(
  self,
  source: [Cell],
  edit target: [Cell],
  start: Int,
  end: Int,
  column: Int,
) {
  proved require @is_one_to_one()
  proved require start >= end or (@band.has(start, column) and @band.has(end - 1, column))
  claim @spoils_nothing(source, old target, target)
  claim every r in start..end { @has_copied(source, target, r, column) }

  for row in start..end {
    target[@to.index(column, row)] = source[@from.index(row, column)]
  }
}

// Copies eight columns. Tiles cover the rows that all eight have, and the slanted ends go singly.
inline fn Move.copy_strip(self, source: [Cell], edit target: [Cell], first: Int) {
  proved require @is_one_to_one()
  proved require @band.columns.start <= first <= @band.columns.end - side
  claim @spoils_nothing(source, old target, target)
  claim @has_copied_columns(source, target, first, first + side)

  start = @band.first_row(first + side - 1)
  var end = start
  while end + side <= @band.end_row(first) {
    @copy_tile(source, edit target, end, first)
    end += side
  }

  for column in first..first + side {
    invariant every c in first..first + side {
      every r in start..end { @band.has(r, c) and @has_copied(source, target, r, c) }
    }

    // Each pass finishes one column, by copying what lies above and below its tiles.
    invariant @has_copied_columns(source, target, first, column)

    end_row = @band.end_row(column)
    @copy_singly(source, edit target, @band.first_row(column), min(start, end_row), column)
    @copy_singly(source, edit target, end, end_row, column)
  }
}

// Copies each (row, column) of the band to the target's (column, row).
pub simd fn Move.apply(self, source: [Cell], edit target: [Cell]) {
  proved require @is_one_to_one()
  claim @spoils_nothing(source, old target, target)
  claim @has_copied_columns(source, target, @band.columns.start, @band.columns.end)

  var first: Int = @band.columns.start
  while first + side <= @band.columns.end {
    @copy_strip(source, edit target, first)
    first += side
  }

  for column in first..@band.columns.end {
    invariant @has_copied_columns(source, target, @band.columns.start, column)

    @copy_singly(source, edit target, @band.first_row(column), @band.end_row(column), column)
  }
}

// Writing the right eight cells of one column disturbs no others.
proof fn run_spoils_nothing(
  move: Move,
  source: [Cell],
  before: [Cell],
  after: [Cell],
  row: Int,
  column: Int,
) {
  spec at = move.destination(row, column)

  require move.is_one_to_one(), move.band.has(row, column), move.band.has(row + side - 1, column)
  require after.size == before.size
  require every index in 0..before.size { at <= index < at + side or after[index] == before[index] }
  require every r in row..row + side { move.has_copied(source, after, r, column) }

  claim move.spoils_nothing(source, before, after)

  prove every index in at..at + side { not move.avoids(index) } by {
    spec r = row + index - at
    prove move.band.has(r, column) and move.destination(r, column) == index
  }

  prove every r: Int, c: Int {
    if move.band.has(r, c) and at <= move.destination(r, c) < at + side { c == column }
  } by {
    spec written = row + move.destination(r, c) - at
    prove move.band.has(written, column)
      and move.destination(written, column) == move.destination(r, c)
  }
}
