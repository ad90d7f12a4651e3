// Why a row's unchanged start needn't be parsed again.
part of edition_rows

spec fn are_read(text: [u8], start: Int, count: Int) -> Bool {
  every column in 0..count { figure_of(text, start, column) is not none }
}

// Whether `cells` has the figures from `first` to the last, and the rest before `count` are blank.
spec fn has_read(
  cells: [Figure],
  text: [u8],
  start: Int,
  first: Int,
  end_column: Int,
  end: Int,
  count: Int,
) -> Bool {
  0 <= first <= end_column <= min(count, cells.size)
    and end == comma_of(text, start, end_column)
    and (end_column == first or cells[end_column - 1] != blank)
    and every column in first..end_column { figure_of(text, start, column) == cells[column] }
    and every column in end_column..count { figure_of(text, start, column) == blank }
}

spec fn has_figures(text: [u8], start: Int, first_column: Int, filled: Span) -> Bool {
  first_column <= filled.start
    and text.size <= Size.max_items()
    and are_read(text, start, filled.end - first_column)
    and every column in 0..filled.start - first_column { figure_of(text, start, column) == blank }
}

spec fn is_copy(bytes: [u8], text: [u8], start: Int, size: Int) -> Bool {
  0 <= start and size <= bytes.size and every at in 0..size { text.get(start + at) == bytes[at] }
}

spec fn has_text(previous: Buffer, text: [u8], start: Int, count: Int) -> Bool {
  start + previous.size == comma_of(text, start, count)
    and is_copy(previous.bytes, text, start, previous.size)
}

spec fn Reader.is_prefix(self, same: Prefix, text: [u8], start: Int) -> Bool {
  start + same.bytes == comma_of(text, start, same.cells)
    and is_copy(@previous.bytes, text, start, same.bytes)
    and (same.cells == 0
      or (@filled.start < @filled.end and @first_column + same.cells < @filled.end))
    and are_read(text, start, same.cells)
    and every column in 0..same.cells {
      figure_of(text, start, column) == figure_of(@line, @line_start, column)
    }
}

spec fn commas_in(text: [u8], start: Int, end: Int) -> Int {
  decreases end - start
  claim result >= 0

  if end <= start {
    0
  } else {
    commas_in(text, start, end - 1) + Int(text.get(end - 1) == ',')
  }
}

proof fn bits_are_commas(commas: u64, text: [u8], start: Int, from: Int, count: Int) {
  require start <= from, 0 <= count <= 64
  require every k in 0..count { has_bit(commas, k) == (text.get(from + k) == ',') }
  decreases count
  claim commas_in(text, start, from + count)
    == commas_in(text, start, from) + count_ones(commas, count)

  if count > 0 { bits_are_commas(commas, text, start, from, count - 1) }
}

proof fn last_bits_are_commas(commas: u64, text: [u8], start: Int, from: Int, count: Int) {
  require start <= from, 0 <= count < 64
  require every k in 0..64 { has_bit(commas, k) == (text.get(from + k) == ',') }

  spec low = commas & ((u64(1) << count) - 1)
  claim commas_in(text, start, from + count) == commas_in(text, start, from) + low.count_ones()

  bits_are_commas(low, text, start, from, count)
  prove every bits in count..65 { count_ones(low, bits) == count_ones(low, count) }
}

proof fn last_bit_is_found(bits: u64) {
  require bits != 0
  claim 0 <= bits.leading_zeros() <= 63 and has_bit(bits, 63 - bits.leading_zeros())
  claim every k in 0..64 { k < 64 - bits.leading_zeros() or not has_bit(bits, k) }
}

proof fn commas_add_up(text: [u8], start: Int, middle: Int, end: Int) {
  require start <= middle <= end
  decreases end - middle
  claim commas_in(text, start, end) == commas_in(text, start, middle) + commas_in(text, middle, end)

  if middle < end { commas_add_up(text, start, middle, end - 1) }
}

proof fn only_one_comma(text: [u8], comma: Int, end: Int) {
  require comma < end, text.get(comma) == ',', every at in comma + 1..end { text.get(at) != ',' }
  decreases end - comma
  claim commas_in(text, comma, end) == 1

  if comma + 1 < end { only_one_comma(text, comma, end - 1) }
}

proof fn copies_count_alike(bytes: [u8], text: [u8], start: Int, from: Int, size: Int) {
  require 0 <= from, is_copy(bytes, text, start, size)
  decreases size - from
  claim commas_in(bytes, from, size) == commas_in(text, start + from, start + size)

  if from < size { copies_count_alike(bytes, text, start, from, size - 1) }
}

// Each comma begins a cell, which can be found by counting back from the end.
proof fn comma_has_column(text: [u8], start: Int, count: Int, comma: Int) {
  spec end = comma_of(text, start, count)

  require are_read(text, start, count), start <= comma < end, text.get(comma) == ','
  decreases count

  spec column = count - commas_in(text, comma, end)
  claim 0 <= column < count and comma_of(text, start, column) == comma

  spec last = comma_of(text, start, count - 1)
  only_one_comma(text, last, end)
  if comma < last {
    comma_has_column(text, start, count - 1, comma)
    commas_add_up(text, comma, last, end)
  }
}

// Two texts that are the same up to a comma have the same cells before it.
proof fn cells_are_shared(line: [u8], line_start: Int, text: [u8], start: Int, count: Int) {
  spec size = comma_of(line, line_start, count) - line_start

  require count >= 0, are_read(line, line_start, count + 1), start >= 0, line_start >= 0
  require text.size <= Size.max_items(), line.size <= Size.max_items()
  require every at in start..start + size + 1 { text.get(at) == line.get(line_start + at - start) }
  decreases count

  claim comma_of(text, start, count) == start + size
  claim every column in 0..count {
    figure_of(text, start, column) == figure_of(line, line_start, column)
  }

  if count > 0 { cells_are_shared(line, line_start, text, start, count - 1) }
}

proof fn prefix_is_shared(
  reader: Reader,
  text: [u8],
  start: Size,
  equal: Size,
  bytes: Int,
  later: Int,
) {
  require not reader.filled.is_empty(),
    0 < equal <= reader.previous.size,
    text.size <= Size.max_items()
  require start <= text.size, buffer.start_alike(text[start..], reader.previous.bytes, equal)
  require later == commas_in(reader.previous.bytes, equal, reader.previous.size)
  require 0 <= bytes < equal,
    text[start + bytes] == ',',
    every at in start + bytes + 1..start + equal { text[at] != ',' }

  spec cells = reader.filled.end - reader.first_column - later - 1
  claim cells >= 0 and reader.is_prefix(Prefix { bytes, cells }, text, start)

  spec (line, from) = (reader.line, reader.line_start)

  copies_count_alike(reader.previous.bytes, line, from, equal, reader.previous.size)
  only_one_comma(line, from + bytes, from + equal)
  commas_add_up(line, from + bytes, from + equal, from + reader.previous.size)
  comma_has_column(line, from, reader.filled.end - reader.first_column, from + bytes)
  cells_are_shared(line, from, text, start, cells)
}
