// Reads the figures of a CSV row. Each has a comma before it, so ",5,,-7" is a 5, a blank and a -7.
//
// These functions read a word or a vector at a time. So the row has to end with a line feed, and
// the text has to go on for `buffer.slack` bytes after that.
import masks
import ./sheet { Kind, Problem }
import ./span { Span }

// An integer, or `blank`.
pub type Figure = Int

// No integer in a sheet has this value, since the reader refuses it.
pub const blank: Figure = Int.min_value()

pub const block_bytes = 64
pub const each_byte: u64 = 0x0101_0101_0101_0101

// R writes a blank as NA, and Excel as #N/A.
fn parse(text: [u8]) -> Figure? {
  bare = (text.strip_prefix("\"")?.strip_suffix("\"") else text).trim()
  if bare.is_empty() or bare == "NA" or bare == "#N/A" { return blank }
  figure = try bare.to_int()
  if figure == blank { none } else { figure }
}

// The number whose digits are the bytes of a little-endian word.
inline fn number_of(digits: u64) -> Int {
  pairs = ((digits *% (10 * 0x100 + 1)) >> 8) & 0x00ff_00ff_00ff_00ff
  fours = ((pairs *% (100 * 0x1_0000 + 1)) >> 16) & 0x0000_ffff_0000_ffff
  Int((fours *% (10_000 * 0x1_0000_0000 + 1)) >> 32)
}

simd fn read_any(text: [u8], comma: Size) -> (Figure, Size)? {
  var end: Size = comma + 1
  while (matches(text, end, ',') | matches(text, end, '\n')) == 0 { end += block_bytes }
  end += masks.first_set_bit(matches(text, end, ',') | matches(text, end, '\n'))
  if is_line_end(text, end - 1) { end -= 1 }  // The CR of a CR LF isn't part of the cell.
  (try parse(text[comma + 1..end]), end)
}

// Returns the figure after a comma and where its cell ends, or none if it isn't an integer.
pub inline fn read(text: [u8], comma: Size) -> (Figure, Size)? {
  if read_digits(text, comma + 1) is some(found) { return found }
  if text[comma + 1] == '-' and read_digits(text, comma + 2) is some((size, end)) {
    return (-size, end)
  }

  read_any(text, comma)
}

// Reads the rest of a cell, if that's one to eight digits.
inline fn read_digits(text: [u8], start: Size) -> (Figure, Size)? {
  digits = text.load_le64(start) ^ (each_byte * '0')

  // A digit's high half is now zero, and that of a comma or a line ending isn't.
  count = (digits & (each_byte * 0xf0)).trailing_zeros() / 8
  if count == 0 { return none }

  // The shift drops the bytes after the number, and gives it leading zeros.
  aligned = digits <<% (64 - 8 * count)
  if ((aligned +% each_byte * 6) & (each_byte * 0xf0)) != 0 { return none }

  end = start + count
  if text[end] == ',' or is_line_end(text, end) { (number_of(aligned), end) } else { none }
}

// Returns the figure after a comma, if it's only digits and the next comma is `stride` bytes on.
pub inline fn read_exactly(text: [u8], comma: Size, stride: Size) -> Figure? {
  if not (2 <= stride <= 9) { return none }
  cell = text[comma..comma + 10]
  digits = (cell.load_le64(1) ^ (each_byte * '0')) <<% (72 - 8 * stride)
  if ((digits | (digits +% each_byte * 6)) & (each_byte * 0xf0)) != 0 { return none }
  if cell[stride] == ',' { number_of(digits) } else { none }
}

pub inline fn is_line_end(text: [u8], at: Size) -> Bool {
  text[at] == '\n' or (text[at] == '\r' and text[at + 1] == '\n')
}

// A bit for each byte of a block that's equal to this one.
pub inline fn matches(text: [u8], at: Size, byte: u8) -> u64 {
  block = text[at..at + block_bytes]
  masks.bitmask_x64(k => block[k] == byte)
}

// A bit for each byte that differs between two blocks.
pub inline fn differences(text: [u8], at: Size, other: [u8], other_at: Size) -> u64 {
  (a, b) = (text[at..at + block_bytes], other[other_at..other_at + block_bytes])
  masks.bitmask_x64(k => a[k] != b[k])
}

// How many empty cells there are, starting with the one after this comma.
pub inline fn count_empty(text: [u8], comma: Size) -> Size {
  var end: Size = comma + 1
  while matches(text, end, ',') == u64.max_value() { end += block_bytes }
  end += masks.first_set_bit(~matches(text, end, ','))
  end - comma - Int(not is_line_end(text, end))
}

pub inline fn start_of_next_line(text: [u8], start: Size) -> Size {
  var at: Size = start
  while matches(text, at, '\n') == 0 { at += block_bytes }
  at + masks.first_set_bit(matches(text, at, '\n')) + 1
}

// The text from here to the end of its line, without the line ending.
pub fn rest_of_line(text: [u8], start: Size) -> [u8] {
  line = text[start..].cut('\n').0
  line.strip_suffix("\r") else line
}

// Says why a row's figures, which begin at `start`, couldn't be read.
pub fn problem(kind: Kind, columns: Span, text: [u8], start: Size) -> Problem {
  cells = rest_of_line(text, start).split(',').list()
  found = cells.size - 1
  if found != columns.size() { return kind.wrong_count(kind.label_count + found, columns) }
  index = cells[1..].find_where(cell => parse(cell) is none) else panic("the row was refused")
  kind.not_an_integer(columns.start + index)
}
