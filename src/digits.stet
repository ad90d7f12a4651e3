// Writes numbers and dates a word at a time. The caller makes room for them.
import ./buffer { Buffer }
import ./calendar { Month }
import ./edition { Edition }
import ./figures { Figure, blank }

// A comma, a sign and 19 digits.
pub const max_cell_bytes = 21

const zeros: u64 = 0x3030_3030_3030_3030
const eight_digits = 100_000_000

// A number's four digits, from 0 to 9, as the bytes of a little-endian word. Each step splits every
// group of digits in two. The multiplications divide by 100 and by 10.
inline fn spread_four(number: u32) -> u32 {
  hundreds = (number *% 10_486) >> 20
  pairs = ((number -% hundreds *% 100) <<% 16) | hundreds
  tens = ((pairs *% 103) >> 10) & 0x000f_000f
  ((pairs -% tens *% 10) <<% 8) | tens
}

// For one number at a time, looking is faster than computing.
const groups = List.filled_by(10_000, number => spread_four(u32(number)))

// Like `spread_four`, for eight digits.
inline fn spread(number: Int) -> u64 {
  require 0 <= number < eight_digits

  u64(groups[number / 10_000]) | (u64(groups[number % 10_000]) << 32)
}

// A comma and a figure as a word, or 0 if they don't fit. It has no branches, so a loop of these
// can be vectorized.
pub inline fn short_cell(figure: Figure) -> u64 {
  fits = (figure > -1_000_000) & (figure < 10_000_000)
  size = u32.wrap(max(figure, 0 -% figure))  // The answer is only used if the figure fits.
  high = size / 10_000
  all = u64(spread_four(high)) | (u64(spread_four(size -% high *% 10_000)) << 32)

  var unused: u64 = 8
  for limit in [10, 100, 1000, 10_000, 100_000, 1_000_000] {
    unused += if size < limit { 8 } else { 0 }
  }

  text = (all ^ zeros) >> Int(unused)
  signed = if figure < 0 { (text <<% 8) | '-' } else { text }
  if fits { (signed <<% 8) | ',' } else if figure == blank { ',' } else { 0 }
}

// How many bytes of text a word holds.
pub inline fn text_size(word: u64) -> Int { 8 - word.leading_zeros() / 8 }

// Adds a comma, and the figure unless it's blank.
pub inline fn add_cell(edit out: Buffer, figure: Figure) {
  out.add_word(',', 1)
  if figure == blank { return }
  out.add_word('-', Int(figure < 0))
  add_number(edit out, Int(figure.abs()))
}

pub inline fn add_number(edit out: Buffer, number: Int) {
  require number >= 0

  if number < eight_digits {
    add_short_number(edit out, number)
  } else {
    add_long_number(edit out, number)
  }
}

inline fn add_short_number(edit out: Buffer, number: Int) {
  word = spread(number)
  unused = min(word.trailing_zeros() / 8, 7)
  out.add_word((word ^ zeros) >> (8 * unused), 8 - unused)
}

fn add_long_number(edit out: Buffer, number: Int) {
  high = number / eight_digits
  if high < eight_digits {
    add_short_number(edit out, high)
  } else {
    add_long_number(edit out, high)
  }

  out.add_word(spread(number % eight_digits) ^ zeros, 8)
}

// The text "2024-01-".
inline fn month_word(year: Int, month: Int) -> u64 {
  (u64(groups[year]) | (u64(groups[month * 10]) << 32)) ^ "0000-00-".bytes.load_le64(0)
}

pub inline fn add_month(edit out: Buffer, month: Month) {
  out.add_word(month_word(month / 12, month % 12 + 1), 7)
}

// Adds the date, a comma and the base.
pub inline fn add_edition(edit out: Buffer, published: Edition) {
  Edition { date, base } = published
  out.add_word(month_word(date.year, date.month), 8)
  rest = spread(date.day * 1_000_000 + (base else 0) * 10) ^ "00,00000".bytes.load_le64(0)
  out.add_word(rest, if base is none { 3 } else { 7 })
}
