// Reads the figures of a CSV row. Each has a comma before it, so ",5,,-7" is a 5, a blank and a -7.
//
// These functions read a word or a vector at a time. So the row has to end with a line feed, and
// the text has to go on for `buffer.slack` bytes after that.
part proofs/figures

import masks
import ./sheet { Kind, Problem }
import ./span { Span }

// An integer, or `blank`.
pub type Figure = Int

// No integer in a sheet has this value, since the reader refuses it.
pub const blank: Figure = Int.min_value()

// Text is searched and copied this many bytes at a time.
pub const vector_bytes = 64
pub const each_byte: u64 = 0x0101_0101_0101_0101

// Whether `start..end` is all of this figure's text, and the cell has only quotes and spaces
// besides.
spec fn stands_alone(figure: Int, cell: [u8], start: Int, end: Int) -> Bool {
  if not (0 <= start <= end <= cell.size) { return false }
  word = cell[start..end]
  is_spelled = if figure == blank {
    word == "" or word == "NA" or word == "#N/A"
  } else {
    parsed_int(word) == figure
  }

  is_spelled
    and every at in 0..cell.size { start <= at < end or cell[at] == '"' or cell[at].is_space() }
}

fn parse(text: [u8]) -> Figure? {
  claim never panics
  claim terminates
  claim if text.is_empty() { result == blank }
  claim if parsed_int(text) is some(number) and blank < number <= Int.max_value() {
    result == number
  }

  // No part of a cell is ever ignored or rounded away.
  claim if result is some(found) {
    any start in 0..text.size + 1 {
      any end in 0..text.size + 1 { stands_alone(found, text, start, end) }
    }
  }

  bare = (text.trim_chars(" ").strip_prefix("\"")?.strip_suffix("\"") else text).trim()
  proof only_the_margins_are_dropped(text, bare)
  if sheet.is_blank(bare) { return blank }
  figure = try bare.to_int()
  if figure == blank { none } else { figure }
}

pub spec fn ends_cell(text: [u8], at: Int) -> Bool {
  text.get(at) == ',' or text.get(at) == '\n' or (text.get(at) == '\r' and text.get(at + 1) == '\n')
}

// Where the cell that starts here ends.
pub spec fn cell_end(text: [u8], start: Int) -> Int {
  decreases text.size - start
  claim result >= start and (result >= text.size or ends_cell(text, result))
  claim every at in start..result { not ends_cell(text, at) }
  claim result <= max(start, text.size)

  if start >= text.size or ends_cell(text, start) { start } else { cell_end(text, start + 1) }
}

// What the cell after a comma means, or none if it's refused.
pub spec fn figure_after(text: [u8], comma: Int) -> Figure? {
  opaque

  claim result is none or (text.get(comma) == ',' and blank <= (result else 0) <= Int.max_value())

  if text.get(comma) != ',' or text.size > Size.max_items() { return none }
  parse(text[comma + 1..cell_end(text, comma + 1)])
}

// The comma before one of the cells that begin at `start`.
pub spec fn comma_of(text: [u8], start: Int, column: Int) -> Int {
  claim result >= start + max(column, 0)

  if column <= 0 { start } else { cell_end(text, comma_of(text, start, column - 1) + 1) }
}

pub spec fn figure_of(text: [u8], start: Int, column: Int) -> Figure? {
  figure_after(text, comma_of(text, start, column))
}

// Whether there are exactly this many cells, and none is refused.
pub spec fn is_row(text: [u8], start: Int, count: Int) -> Bool {
  text.get(comma_of(text, start, count)) != ','
    and every column in 0..count { figure_of(text, start, column) is not none }
}

// How a figure is written.
pub spec fn cell_text(figure: Figure) -> [u8] {
  if figure == blank { [','] } else { [','] + signed_decimal(figure) }
}

// Every integer and every blank is read as it was written.
pub proof fn cell_reads_back(text: [u8], comma: Int, figure: Figure) {
  spec end = comma + cell_text(figure).size

  require blank <= figure <= Int.max_value(), text.size <= Size.max_items()
  require appears_at(text, cell_text(figure), comma), ends_cell(text, end)

  claim figure_after(text, comma) == figure and cell_end(text, comma + 1) == end

  if figure != blank { prove text[comma + 1..end] == signed_decimal(figure) }
}

// The number whose digits are the bytes of a little-endian word.
inline fn number_of(digits: u64) -> Int {
  claim if every k in 0..8 { byte_of(digits, k) <= 9 } { result == value_of(digits) }

  pairs = ((digits *% (10 * 0x100 + 1)) >> 8) & 0x00ff_00ff_00ff_00ff
  fours = ((pairs *% (100 * 0x1_0000 + 1)) >> 16) & 0x0000_ffff_0000_ffff
  Int((fours *% (10_000 * 0x1_0000_0000 + 1)) >> 32)
}

simd fn read_any(text: [u8], comma: Size) -> (Figure, Size)? {
  claim if text[comma] == ',' { is_read(result, text, comma) }

  var end: Size = comma + 1
  while (matches(text, end, ',') | matches(text, end, '\n')) == 0 {
    invariant end > comma
      and every at in comma + 1..end { text.get(at) != ',' and text.get(at) != '\n' }

    end += vector_bytes
  }

  end += masks.first_set_bit(matches(text, end, ',') | matches(text, end, '\n'))
  prove every at in comma + 1..end { text[at] != ',' and text[at] != '\n' }
  if is_line_end(text, end - 1) { end -= 1 }  // The CR of a CR LF isn't part of the cell.
  prove if text[comma] == ',' { end == cell_end(text, comma + 1) }
  (try parse(text[comma + 1..end]), end)
}

pub spec fn is_read(found: (Figure, Size)?, text: [u8], comma: Int) -> Bool {
  (figure, end) = found else return figure_after(text, comma) is none
  figure_after(text, comma) == figure and end == cell_end(text, comma + 1) and end < text.size
}

// Returns the figure after a comma and where its cell ends, or none if it isn't an integer.
pub inline fn read(text: [u8], comma: Size) -> (Figure, Size)? {
  claim if text[comma] == ',' { is_read(result, text, comma) }

  if read_digits(text, comma + 1) is some(found) { return found }

  if text[comma + 1] == '-' and read_digits(text, comma + 2) is some((size, end)) {
    proof number_is_read(text, comma, comma + 2, end, size)
    return (-size, end)
  }

  read_any(text, comma)
}

// Reads the rest of a cell, if that's one to eight digits.
inline fn read_digits(text: [u8], start: Size) -> (Figure, Size)? {
  claim if result is some((number, end)) {
    end < text.size and is_number(text, start, end, number) and ends_cell(text, end)
  }

  digits = text.load_le64(start) ^ (each_byte * '0')

  // A digit's high half is now zero, and that of a comma or a line ending isn't.
  count = (digits & (each_byte * 0xf0)).trailing_zeros() / 8
  if count == 0 { return none }

  // The shift drops the bytes after the number, and gives it leading zeros.
  aligned = digits <<% (64 - 8 * count)
  if ((aligned +% each_byte * 6) & (each_byte * 0xf0)) != 0 { return none }

  proof aligned_digits(text, start, count, aligned)
  end = start + count
  if text[end] == ',' or is_line_end(text, end) { (number_of(aligned), end) } else { none }
}

// Returns the figure after a comma, if it's only digits and the next comma is `stride` bytes on.
pub inline fn read_exactly(text: [u8], comma: Size, stride: Size) -> Figure? {
  claim if result is some(figure) {
    2 <= stride <= 9
      and text.get(comma + stride) == ','
      and is_number(text, comma + 1, comma + stride, figure)
  }

  if not (2 <= stride <= 9) { return none }
  cell = text[comma..comma + 10]
  digits = (cell.load_le64(1) ^ (each_byte * '0')) <<% (72 - 8 * stride)
  if ((digits | (digits +% each_byte * 6)) & (each_byte * 0xf0)) != 0 { return none }
  proof aligned_digits(text, comma + 1, stride - 1, digits)
  if cell[stride] == ',' { number_of(digits) } else { none }
}

pub inline fn is_line_end(text: [u8], at: Size) -> Bool {
  text[at] == '\n' or (text[at] == '\r' and text[at + 1] == '\n')
}

// A bit for each byte of a vector that's equal to this one.
pub inline fn matches(text: [u8], at: Size, byte: u8) -> u64 {
  claim at + vector_bytes <= text.size
  claim every k in 0..vector_bytes { has_bit(result, k) == (text[at + k] == byte) }

  vector = text[at..at + vector_bytes]
  masks.bitmask_x64(k => vector[k] == byte)
}

// A bit for each byte that differs between two vectors.
pub inline fn differences(text: [u8], at: Size, other: [u8], other_at: Size) -> u64 {
  claim at + vector_bytes <= text.size and other_at + vector_bytes <= other.size
  claim every k in 0..vector_bytes { has_bit(result, k) == (text[at + k] != other[other_at + k]) }

  (a, b) = (text[at..at + vector_bytes], other[other_at..other_at + vector_bytes])
  masks.bitmask_x64(k => a[k] != b[k])
}

// How many empty cells there are, starting with the one after this comma.
pub inline fn count_empty(text: [u8], comma: Size) -> Size {
  claim comma + result < text.size and every at in comma + 1..comma + result { text[at] == ',' }
  claim result == 0 or ends_cell(text, comma + result)
  claim (result == 0) == not ends_cell(text, comma + 1)
  claim result == 0 or text[comma + result] != ',' or not ends_cell(text, comma + result + 1)

  var end: Size = comma + 1
  while matches(text, end, ',') == u64.max_value() {
    invariant end > comma and every at in comma + 1..end { text.get(at) == ',' }

    end += vector_bytes
  }

  end += masks.first_set_bit(~matches(text, end, ','))
  end - comma - Int(not is_line_end(text, end))
}

pub inline fn start_of_next_line(text: [u8], start: Size) -> Size {
  var at: Size = start
  while matches(text, at, '\n') == 0 { at += vector_bytes }
  at + masks.first_set_bit(matches(text, at, '\n')) + 1
}

// The text from here to the end of its line, without the line ending.
pub fn rest_of_line(text: [u8], start: Size) -> [u8] {
  line = text[start..].cut('\n').0
  line.strip_suffix("\r") else line
}

// Says why a row's figures, which begin at `start`, couldn't be read. Every comma ends a cell
// here, even in quotes, as it did for the reader. The module `quoting` compares the rules.
pub fn problem(kind: Kind, columns: Span, text: [u8], start: Size) -> Problem {
  cells = rest_of_line(text, start).split(',').list()
  found = cells.size - 1
  if found != columns.size() { return kind.wrong_count(kind.label_count + found, columns) }
  index = cells[1..].find_where(cell => parse(cell) is none) else panic("the row was refused")
  kind.not_an_integer(columns.start + index)
}
