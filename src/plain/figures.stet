// Part of the plain version, which only tests use.
//
// Reads and writes the figures of one CSV row. Each figure has a comma before it, so
// ",5,,-7" is a 5, a blank and a -7.
import masks
import ./grid { Cell, blank }

pub type Problem = wrong_count(found: Size) | not_an_integer(index: Size)

const vector_bytes = 64
const each_byte: u64 = 0x0101_0101_0101_0101

// R writes a blank as NA, and Excel as #N/A.
fn parse_cell(text: [u8]) -> Cell? {
  bare = (text.trim_chars(" ").strip_prefix("\"")?.strip_suffix("\"") else text).trim()
  if bare.is_empty() or bare == "NA" or bare == "#N/A" { return blank }
  figure = try bare.to_int()
  if figure == blank { none } else { figure }
}

// The number in the first `count` bytes of a little-endian word, if they're all digits.
inline fn word_to_number(word: u64, count: Int) -> Int? {
  require 1 <= count <= 8

  // The shift drops the bytes after the number, and gives it leading zeros.
  digits = (word ^ (each_byte * '0')) <<% (64 - 8 * count)
  if ((digits | (digits +% each_byte * 6)) & (each_byte * 0xf0)) != 0 { return none }

  pairs = ((digits *% (10 * 0x100 + 1)) >> 8) & 0x00ff_00ff_00ff_00ff
  fours = ((pairs *% (100 * 0x1_0000 + 1)) >> 16) & 0x0000_ffff_0000_ffff
  Int((fours *% (10_000 * 0x1_0000_0000 + 1)) >> 32)
}

// `parse_cell(text[start..end])`, with a fast path for up to eight digits.
inline fn parse_cell_at(text: [u8], start: Size, end: Size) -> Cell? {
  if start + 9 <= text.size {
    sign_size = Int(text[start] == '-')
    count = end - start - sign_size
    if 1 <= count <= 8 and word_to_number(text.load_le64(start + sign_size), count) is some(n) {
      return n * (1 - 2 * sign_size)
    }
  }

  if start == end { blank } else { parse_cell(text[start..end]) }
}

simd fn count_commas(text: [u8]) -> Size {
  var count = 0, at = 0
  while at + vector_bytes <= text.size {
    count += masks.bitmask_x64(k => text[at + k] == ',').count_ones()
    at += vector_bytes
  }

  count + text[at..].count(byte => byte == ',')
}

// Fills `cells`, and fails unless the text has exactly that many.
pub simd fn parse(text: [u8], edit cells: [Cell]) {
  require text.is_empty() or text[0] == ','

  found = count_commas(text)
  if found != cells.size { fail Problem.wrong_count(found) }

  var index: Size = 0, start: Size = 1, at: Size = 1
  while at + vector_bytes <= text.size {
    var commas = masks.bitmask_x64(k => text[at + k] == ',')
    if commas == u64.max_value() and start == at {  // Half of a triangle is blank.
      cells[index..index + vector_bytes].fill(blank)
      index += vector_bytes
      start += vector_bytes
      commas = 0
    }

    while commas != 0 {
      end = at + masks.first_set_bit(commas)
      cells[index] = parse_cell_at(text, start, end) else fail Problem.not_an_integer(index)
      index += 1
      start = end + 1
      commas = masks.clear_first_set_bit(commas)
    }

    at += vector_bytes
  }

  for rest in index..cells.size {
    var end = start
    while end < text.size and text[end] != ',' { end += 1 }
    cells[rest] = parse_cell_at(text, start, end) else fail Problem.not_an_integer(rest)
    start = end + 1
  }
}

pub fn format(cells: [Cell]) -> List<u8> {
  var text = List<u8>()
  for cell in cells {
    text.push(',')
    if cell != blank { text.extend_number(cell, 10) }
  }

  text
}
