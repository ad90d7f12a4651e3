// Writes numbers and dates a word at a time. The caller makes room for them.
import hint
import ./buffer { Buffer }
import ./calendar { Month }
import ./edition { Edition }
import ./figures { Figure, blank }

// A comma, a sign and 19 digits.
pub const max_cell_bytes = 21

const zeros: u64 = 0x3030_3030_3030_3030
const eight_digits = 100_000_000

// A number's eight digits, from 0 to 9, as the bytes of a little-endian word.
inline fn spread(number: Int) -> u64 {
  require 0 <= number < eight_digits

  // Each step splits every group of digits in two. The multiplications divide by 100 and by 10.
  fours = u64(number / 10_000) | (u64(number % 10_000) << 32)
  hundreds = ((fours *% 10_486) >> 20) & 0x0000_007f_0000_007f
  pairs = ((fours -% hundreds *% 100) <<% 16) | hundreds
  tens = ((pairs *% 103) >> 10) & 0x000f_000f_000f_000f
  ((pairs -% tens *% 10) <<% 8) | tens
}

// A comma and a figure as a word, and how many bytes they take, if it's from 1 to 9,999,999.
pub inline fn short_cell(figure: Figure) -> (u64, Size)? {
  if not (0 < figure < eight_digits / 10) { return none }

  // One leading zero is kept, and becomes the comma.
  word = spread(figure)
  unused = word.trailing_zeros() / 8 - 1
  ((word >> (8 * unused)) ^ (zeros ^ u64('0' ^ ',')), 8 - unused)
}

// Adds a comma, and the figure unless it's blank.
pub inline fn add_cell(edit out: Buffer, figure: Figure) {
  if short_cell(figure) is some((word, size)) {
    out.add_word(word, size)
  } else {
    add_any_cell(edit out, figure)
  }
}

fn add_any_cell(edit out: Buffer, figure: Figure) {
  hint.no_inline()
  out.add_word(',', 1)
  if figure == blank { return }
  out.add_word('-', Int(figure < 0))
  add_number(edit out, Int(figure.abs()))
}

pub fn add_number(edit out: Buffer, number: Int) {
  require number >= 0

  if number >= eight_digits {
    add_number(edit out, number / eight_digits)
    out.add_word(spread(number % eight_digits) ^ zeros, 8)
  } else {
    word = spread(number)
    unused = min(word.trailing_zeros() / 8, 7)
    out.add_word((word ^ zeros) >> (8 * unused), 8 - unused)
  }
}

// The text "2024-01-".
inline fn month_word(year: Int, month: Int) -> u64 {
  spread(year * 10_000 + month * 10) ^ "0000-00-".bytes.load_le64(0)
}

pub inline fn add_month(edit out: Buffer, month: Month) {
  out.add_word(month_word(month / 12, month % 12 + 1), 7)
}

// Adds the date, a comma and the base.
pub inline fn add_edition(edit out: Buffer, published: Edition) {
  Edition { date, base } = published
  out.add_word(month_word(date.year, date.month), 8)
  rest = spread(date.day * 1_000_000 + (base else 0) * 10) ^ "00,00000".bytes.load_le64(0)
  out.add_word(rest, if base is none { 3 } else { 7 })
}
