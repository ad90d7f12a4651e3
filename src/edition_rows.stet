// Reads the figures of a series' rows in a table of editions. Each row is compared as text with the
// one before it, and only parsed from where they differ.
import masks
import ./buffer { Buffer }
import ./figures { Figure, blank, block_bytes }
import ./span { Position, Span }
import ./stretches

// The periods before `kept` are as in the previous row, and the row's other figures are all in
// `periods`. The next line starts at `next_line`.
pub data Change { kept: Position, periods: Span, next_line: Size }

// The previous row's text up to its last figure, the period of its first cell, and the periods from
// its first figure to its last.
pub type Reader {
  previous: Buffer = Buffer {},
  first_column: Position = 0,
  pub readonly filled: Span = span.empty,
}
  claim @filled.is_empty() or @first_column <= @filled.start

pub fn Reader.new() -> Reader { Reader {} }

// Reads the cells that begin at `start`, or returns none if they're refused. It puts each figure of
// the change's periods in its own column of `cells`.
pub inline fn Reader.read(
  edit self,
  text: [u8],
  start: Size,
  columns: Span,
  edit cells: [Figure],
) -> Change? {
  require cells.size == columns.size()
  claim if result is some(change) {
    change.kept <= max(old @filled.end, 0) and change.periods.end == @filled.end
  }

  if columns.start != @first_column { self = Reader { first_column: columns.start } }
  var same = @common_prefix(text, start)
  loop {
    invariant @filled.is_empty()
      or (@filled == old @filled and (same.cells == 0 or columns.start + same.cells < @filled.end))

    rest = try read_rest(text, start + same.bytes, same.cells, edit cells)
    kept = columns.start + same.cells
    keeps_figures = not @filled.is_empty() and @filled.start < kept
    if keeps_figures and rest.end_column == same.cells {
      same = Prefix {}  // The row's last figure is somewhere in the part that wasn't parsed.
      continue
    }

    @remember(text, start, same.bytes, rest.end - start)
    end = columns.start + rest.end_column
    if keeps_figures {
      @filled = Span { start: @filled.start, end }
      return Change { kept, periods: Span { start: kept, end }, next_line: rest.next_line }
    }

    first = cells[same.cells..rest.end_column].find_where(figure => figure != blank)
    @filled = first.map(index => Span { start: kept + index, end }) else span.empty
    return Change { kept: 0, periods: @filled, next_line: rest.next_line }
  }
}

data Prefix { bytes: Size = 0, cells: Size = 0 }

// The whole cells that a row begins with and the previous one did too.
inline fn Reader.common_prefix(self, text: [u8], start: Size) -> Prefix {
  claim result.cells == 0 or @first_column + result.cells < @filled.end

  (previous, size) = (@previous.bytes[..], @previous.size)
  if @filled.is_empty() { return Prefix {} }

  // Both texts go on past `size`, and the row can't match for longer than its line.
  row = text[start..]
  limit = min(size, min(row.size, previous.size) - block_bytes)
  var at: Size = 0
  while at < limit and figures.differences(row, at, previous, at) == 0 { at += block_bytes }

  equal = min(at + masks.first_set_bit(figures.differences(row, at, previous, at)), size)
  if equal == 0 { return Prefix {} }

  // There are usually far fewer cells to count after the first difference than before it.
  var later = 0, from: Size = equal
  while from + block_bytes <= size {
    later += figures.matches(previous, from, ',').count_ones()
    from += block_bytes
  }

  later += (figures.matches(previous, from, ',') & ((u64(1) << (size - from)) - 1)).count_ones()
  bytes = last_comma_before(text, start + equal) - start
  Prefix { bytes, cells: @filled.end - @first_column - later - 1 }
}

inline fn last_comma_before(text: [u8], end: Size) -> Size {
  if end >= block_bytes {
    commas = figures.matches(text, end - block_bytes, ',')
    if commas != 0 { return end - 1 - commas.leading_zeros() }
  }

  text[..end].find_last(',') else panic("a comma was counted")
}

inline fn Reader.remember(edit self, text: [u8], start: Size, from: Size, size: Size) {
  @previous.size = size
  @previous.make_room(0)

  var at = from
  while at < size {
    @previous.bytes[at..at + block_bytes].copy_from(text[start + at..start + at + block_bytes])
    at += block_bytes
  }
}

// Where the last figure that was read ends, as a column and in the text.
data Rest { end_column: Size, end: Size, next_line: Size }

inline fn read_rest(text: [u8], start: Size, first_column: Size, edit cells: [Figure]) -> Rest? {
  if first_column > cells.size { return none }

  var at = start, column = first_column
  if text[at] == ',' and stretches.read(text, at, edit cells[column..]) is some((count, after)) {
    (at, column) = (after, column + count)
  }

  var end = at, end_column = column
  while text[at] == ',' {
    if column >= cells.size { return none }
    if text[at + 1] == ',' {
      count = figures.count_empty(text, at)
      if column + count < cells.size { cells[column..column + count].fill(blank) }
      (at, column) = (at + count, column + count)
    } else {
      (figure, after) = try figures.read(text, at)
      cells[column] = figure
      (at, column) = (after, column + 1)
      if figure != blank { (end, end_column) = (at, column) }
    }
  }

  if column != cells.size { return none }
  Rest { end_column, end, next_line: at + 1 + Int(text[at] == '\r') }
}
