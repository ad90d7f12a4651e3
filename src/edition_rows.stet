// Reads the figures of a series' rows in a table of editions. Each row is compared as text with the
// one before it, and only parsed from where they differ.
part proofs/edition_rows

import masks
import ./buffer { Buffer }
import ./figures { Figure, blank, vector_bytes, comma_of, figure_of, is_row }
import ./span { Position, Span }
import ./stretches

// The periods before `kept` are as in the previous row, and the row's other figures are all in
// `periods`. The next line starts at `next_line`.
pub data Change { kept: Position, periods: Span, next_line: Size }

// The previous row's text up to its last figure, the period of its first cell, and the periods from
// its first figure to its last.
pub type Reader {
  previous: Buffer = Buffer {},
  first_column: Position = 0,
  pub readonly filled: Span = span.empty,
  line: ProofOnly<List<u8>> = proof_only([]),
  line_start: ProofOnly<Size> = proof_only(0),
}
  claim @filled.is_empty()
    or (has_figures(@line, @line_start, @first_column, @filled)
      and has_text(@previous, @line, @line_start, @filled.end - @first_column))

// What the last row that it read had for a period.
pub spec fn Reader.figure(self, period: Int) -> Figure {
  opaque

  claim @filled.start <= period < @filled.end or result == blank

  if @filled.start <= period < @filled.end {
    figure_of(@line, @line_start, period - @first_column) else blank
  } else {
    blank
  }
}

pub fn Reader.new() -> Reader { Reader {} }

// Reads the cells that begin at `start`, or returns none if they're refused. It puts each figure of
// the change's periods in its own column of `cells`.
pub inline fn Reader.read(
  edit self,
  text: [u8],
  start: Size,
  columns: Span,
  edit cells: [Figure],
) -> Change? {
  require cells.size == columns.size()

  // A row is refused exactly when it has a bad cell, or too many or too few.
  claim (result is not none) == is_row(text, start, columns.size())

  // The reader then has each of its figures, and no others.
  claim if result is not none {
    every period: Int {
      @figure(period)
        == if columns.start <= period < columns.end {
          figure_of(text, start, period - columns.start)
        } else {
          blank
        }
    }
  }

  // They're the ones that were kept, and the ones in `cells`.
  claim if result is some(change) {
    every period: Size {
      @figure(period)
        == if period < change.kept {
          (old self).figure(period)
        } else if change.periods.start <= period < change.periods.end {
          cells[period - columns.start]
        } else {
          blank
        }
    }
  }

  claim if result is some(change) {
    change.kept <= max(old @filled.end, 0)
      and change.periods.end == @filled.end
      and (@filled.is_empty() or columns.start <= @filled.start < @filled.end <= columns.end)
  }

  if columns.start != @first_column { self = Reader { first_column: columns.start } }
  var same = @common_prefix(text, start)
  loop {
    invariant @is_prefix(same, text, start)

    rest = try read_rest(text, start + same.bytes, same.cells, edit cells, proof_only(start))
    kept = columns.start + same.cells
    keeps_figures = not @filled.is_empty() and @filled.start < kept
    if keeps_figures and rest.end_column == same.cells {
      same = Prefix {}  // The row's last figure is somewhere in the part that wasn't parsed.
      continue
    }

    remember(edit @previous, text, start, same.bytes, rest.end - start)
    (@line, @line_start) = (proof_only(text), proof_only(start))
    end = columns.start + rest.end_column
    if keeps_figures {
      @filled = Span { start: @filled.start, end }
      return Change { kept, periods: Span { start: kept, end }, next_line: rest.next_line }
    }

    first = cells[same.cells..rest.end_column].find_where(figure => figure != blank)
    @filled = first.map(index => Span { start: kept + index, end }) else span.empty
    return Change { kept: 0, periods: @filled, next_line: rest.next_line }
  }
}

data Prefix { bytes: Size = 0, cells: Size = 0 }

// The whole cells that a row begins with and the previous one did too.
inline fn Reader.common_prefix(self, text: [u8], start: Size) -> Prefix {
  claim @is_prefix(result, text, start)

  (previous, size) = (@previous.bytes[..], @previous.size)
  if @filled.is_empty() { return Prefix {} }

  // Both texts go on past `size`, and the row can't match for longer than its line.
  row = text[start..]
  limit = min(size, min(row.size, previous.size) - vector_bytes)
  var at: Size = 0
  while at < limit and figures.differences(row, at, previous, at) == 0 { at += vector_bytes }

  equal = min(at + masks.first_set_bit(figures.differences(row, at, previous, at)), size)
  if equal == 0 { return Prefix {} }

  prove buffer.start_alike(row, previous, equal)

  // There are usually far fewer cells to count after the first difference than before it.
  later = count_commas(previous, equal, size)
  bytes = last_comma_before(text, start + equal) - start
  proof prefix_is_shared(self, text, start, equal, bytes, later)
  Prefix { bytes, cells: @filled.end - @first_column - later - 1 }
}

inline fn count_commas(text: [u8], start: Size, end: Size) -> Int {
  proved require start <= end
  claim result == commas_in(text, start, end)

  var count = 0, from: Size = start
  while from + vector_bytes <= end {
    invariant start <= from <= end and count == commas_in(text, start, from)

    commas = figures.matches(text, from, ',')
    proof bits_are_commas(commas, text, start, from, vector_bytes)
    count += commas.count_ones()
    from += vector_bytes
  }

  commas = figures.matches(text, from, ',')
  proof last_bits_are_commas(commas, text, start, from, end - from)
  count + (commas & ((u64(1) << (end - from)) - 1)).count_ones()
}

inline fn last_comma_before(text: [u8], end: Size) -> Size {
  claim result < end <= text.size and text[result] == ','
  claim every at in result + 1..end { text[at] != ',' }

  if end >= vector_bytes {
    commas = figures.matches(text, end - vector_bytes, ',')
    if commas != 0 {
      proof last_bit_is_found(commas)

      return end - 1 - commas.leading_zeros()
    }
  }

  text[..end].find_last(',') else panic("a comma was counted")
}

inline fn remember(edit previous: Buffer, text: [u8], start: Size, from: Size, size: Size) {
  proved require is_copy(previous.bytes, text, start, from)
  claim previous.size == size and is_copy(previous.bytes, text, start, size)

  previous.size = size
  previous.make_room(0)

  var at = from
  while at < size {
    previous.bytes[at..at + vector_bytes].copy_from(text[start + at..start + at + vector_bytes])
    at += vector_bytes
  }
}

// Where the last figure that was read ends, as a column and in the text.
data Rest { end_column: Size, end: Size, next_line: Size }

inline fn read_rest(
  text: [u8],
  start: Size,
  first_column: Size,
  edit cells: [Figure],
  row: ProofOnly<Size>,
) -> Rest? {
  proved require start == comma_of(text, row, first_column), are_read(text, row, first_column)
  claim (result is not none) == is_row(text, row, cells.size)
  claim if result is some(rest) {
    has_read(cells, text, row, first_column, rest.end_column, rest.end, cells.size)
  }

  if first_column > cells.size { return none }

  var at = start, column = first_column
  if text[at] == ',' and stretches.read(text, at, edit cells[column..]) is some((count, after)) {
    prove every next in column..column + count + 1 {
      comma_of(text, row, next) == comma_of(text, at, next - column)
    }

    (at, column) = (after, column + count)
  }

  var end = at, end_column = column
  while text[at] == ',' {
    invariant at == comma_of(text, row, column) and are_read(text, row, column)
    invariant has_read(cells, text, row, first_column, end_column, end, column)
    invariant column >= cells.size or every empty in end_column..column { cells[empty] == blank }

    if column >= cells.size { return none }
    if text[at + 1] == ',' {
      count = figures.count_empty(text, at)
      proof figures.cells_are_empty(text, row, column, count)
      if column + count < cells.size { cells[column..column + count].fill(blank) }
      (at, column) = (at + count, column + count)
    } else {
      (figure, after) = try figures.read(text, at)
      cells[column] = figure
      (at, column) = (after, column + 1)
      if figure != blank { (end, end_column) = (at, column) }
    }
  }

  if column != cells.size { return none }
  Rest { end_column, end, next_line: at + 1 + Int(text[at] == '\r') }
}
