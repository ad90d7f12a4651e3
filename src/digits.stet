// Writes numbers and dates a word at a time. The caller makes room for them.
part proofs/digits

import time { Date }
import ./buffer { Buffer }
import ./calendar { Month }
import ./edition { Edition }
import ./figures { Figure, blank, byte_of, cell_text, value_of }
import ./tally { Hundredths }

// A comma, a sign and 19 digits.
pub const max_cell_bytes = 21

// A comma, a sign, a point and the 39 digits of an i128.
pub const max_hundredths_bytes = 42

const zeros: u64 = 0x3030_3030_3030_3030
const eight_digits = 100_000_000

// A number's four digits, from 0 to 9, as the bytes of a little-endian word. Each step splits every
// group of digits in two. The multiplications divide by 100 and by 10.
inline fn spread_four(number: u32) -> u32 {
  claim if number < 10_000 { is_group(result, number) }

  hundreds = (number *% 10_486) >> 20
  pairs = ((number -% hundreds *% 100) <<% 16) | hundreds
  tens = ((pairs *% 103) >> 10) & 0x000f_000f
  ((pairs -% tens *% 10) <<% 8) | tens
}

// For one number at a time, looking is faster than computing.
const groups = List.filled_by(10_000, number => spread_four(u32(number)))

// Like `spread_four`, for eight digits.
inline fn spread(number: Int) -> u64 {
  require 0 <= number < eight_digits
  claim is_spread(result, number)

  proof group_is_spread(number / 10_000)
  proof group_is_spread(number % 10_000)
  u64(groups[number / 10_000]) | (u64(groups[number % 10_000]) << 32)
}

// Whether a word has this text, and only zeros after it.
pub spec fn spells(word: u64, text: [u8]) -> Bool {
  text.size <= 8 and every k in 0..8 {
    byte_of(word, k) == if k < text.size { text[k] } else { 0 }
  }
}

// A comma and a figure as a word, or 0 if they don't fit. It has no branches, so a loop of these
// can be vectorized.
pub inline fn short_cell(figure: Figure) -> u64 {
  claim result == 0 or spells(result, cell_text(figure))

  fits = (figure > -1_000_000) & (figure < 10_000_000)
  size = u32.wrap(max(figure, 0 -% figure))  // The answer is only used if the figure fits.
  high = size / 10_000
  all = u64(spread_four(high)) | (u64(spread_four(size -% high *% 10_000)) << 32)

  var unused: u64 = 8
  for limit in [10, 100, 1000, 10_000, 100_000, 1_000_000] {
    unused += if size < limit { 8 } else { 0 }
  }

  text = (all ^ zeros) >> Int(unused)
  signed = if figure < 0 { (text <<% 8) | '-' } else { text }
  prove if fits { spells((signed <<% 8) | ',', cell_text(figure)) } by {
    groups_join(spread_four(high), spread_four(size -% high *% 10_000), size)
    prove unused % 8 == 0 and is_padding(all, Int(unused) / 8)
    shifted_digits(all, Int(unused) / 8, size)
    one_byte_before(text, decimal(size), '-')
    one_byte_before(signed, signed_decimal(figure), ',')
  }

  if fits { (signed <<% 8) | ',' } else if figure == blank { ',' } else { 0 }
}

// How many bytes of text a word holds.
pub inline fn text_size(word: u64) -> Int { 8 - word.leading_zeros() / 8 }

// Adds a comma, and the figure unless it's blank.
pub inline fn add_cell(edit out: Buffer, figure: Figure) {
  claim out.has_added(old out, cell_text(figure)) and out.bytes.size == old out.bytes.size

  out.add_word(',', 1)
  if figure == blank { return }
  out.add_word('-', Int(figure < 0))
  add_number(edit out, Int(figure.abs()))
}

pub inline fn add_number(edit out: Buffer, number: Int) {
  require number >= 0
  claim out.has_added(old out, decimal(number)) and out.bytes.size == old out.bytes.size

  if number < eight_digits {
    add_short_number(edit out, number)
  } else {
    add_long_number(edit out, number)
  }
}

inline fn add_short_number(edit out: Buffer, number: Int) {
  claim number >= 0
    and out.has_added(old out, decimal(number))
    and out.bytes.size == old out.bytes.size

  word = spread(number)
  unused = min(word.trailing_zeros() / 8, 7)
  prove is_padding(word, unused)
  proof shifted_digits(word, unused, number)
  out.add_word((word ^ zeros) >> (8 * unused), 8 - unused)
}

fn add_long_number(edit out: Buffer, number: Int) {
  proved require number >= eight_digits
  claim out.has_added(old out, decimal(number)) and out.bytes.size == old out.bytes.size

  high = number / eight_digits
  if high < eight_digits {
    add_short_number(edit out, high)
  } else {
    add_long_number(edit out, high)
  }

  low = spread(number % eight_digits)
  proof eight_more_digits(number, low)
  out.add_word(low ^ zeros, 8)
}

// Adds an amount with its two places, and without its sign.
pub fn add_size(edit out: Buffer, amount: Hundredths) {
  if Int.of(amount.units.abs()) is some(size) {
    add_number(edit out, size / 100)
    out.add_word(u64('.' | (('0' + size / 10 % 10) << 8) | (('0' + size % 10) << 16)), 3)
  } else {
    out.add("{amount.units.abs() / 100}.{Int(amount.units.abs() % 100).zero_pad(2)}")
  }
}

// The text "2024-01-".
inline fn month_word(year: Int, month: Int) -> u64 {
  (u64(groups[year]) | (u64(groups[month * 10]) << 32)) ^ "0000-00-".bytes.load_le64(0)
}

pub inline fn add_month(edit out: Buffer, month: Month) {
  out.add_word(month_word(month / 12, month % 12 + 1), 7)
}

pub inline fn add_date(edit out: Buffer, date: Date) {
  out.add_word(month_word(date.year, date.month), 8)
  out.add_word(u64(groups[date.day * 100]) ^ zeros, 2)
}

// Adds the date, a comma and the base.
pub inline fn add_edition(edit out: Buffer, published: Edition) {
  Edition { date, base } = published
  out.add_word(month_word(date.year, date.month), 8)
  rest = spread(date.day * 1_000_000 + (base else 0) * 10) ^ "00,00000".bytes.load_le64(0)
  out.add_word(rest, if base is none { 3 } else { 7 })
}
