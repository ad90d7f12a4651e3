// Facts about a row's text, which the proofs of its readers share.
part of figures

pub spec fn byte_of(word: u64, k: Int) -> Int {
  if 0 <= k < 8 { Int((word >> (8 * k)) & 0xff) } else { 0 }
}

// The number whose digits are a word's bytes, with the last one highest.
pub spec fn value_of(digits: u64) -> Int {
  10_000_000 * byte_of(digits, 0)
    + 1_000_000 * byte_of(digits, 1)
    + 100_000 * byte_of(digits, 2)
    + 10_000 * byte_of(digits, 3)
    + 1000 * byte_of(digits, 4)
    + 100 * byte_of(digits, 5)
    + 10 * byte_of(digits, 6)
    + byte_of(digits, 7)
}

pub proof fn bytes_are_loaded(text: [u8], start: Int) {
  require 0 <= start <= text.size - 8
  claim every k in 0..8 { byte_of(text.load_le64(start), k) == text[start + k] }
}

// Whether `start..end` has only the digits of this number, and at most eight.
pub spec fn is_number(text: [u8], start: Int, end: Int, number: Int) -> Bool {
  0 <= start < end <= min(start + 8, text.size)
    and every at in start..end { '0' <= text[at] <= '9' }
    and number == value_of_digits(text[start..end], 10)
    and 0 <= number < 100_000_000
}

// The digit this many places before `end`, or 0 if that's before `start`.
pub spec fn digit_before(text: [u8], start: Int, end: Int, places: Int) -> Int {
  if start <= end - 1 - places { (text.get(end - 1 - places) else 0) - '0' } else { 0 }
}

pub proof fn digits_add_up(text: [u8], start: Int, end: Int, number: Int) {
  require 0 <= start < end <= min(start + 8, text.size)
  require every k in 0..8 { 0 <= digit_before(text, start, end, k) <= 9 }
  require number
    == digit_before(text, start, end, 0)
      + 10 * digit_before(text, start, end, 1)
      + 100 * digit_before(text, start, end, 2)
      + 1000 * digit_before(text, start, end, 3)
      + 10_000 * digit_before(text, start, end, 4)
      + 100_000 * digit_before(text, start, end, 5)
      + 1_000_000 * digit_before(text, start, end, 6)
      + 10_000_000 * digit_before(text, start, end, 7)
  claim is_number(text, start, end, number)

  last_digit(text, start, end, 2)
}

proof fn last_digit(text: [u8], start: Int, end: Int, places: Int) {
  require 0 <= start < end <= text.size,
    places >= 0,
    every at in start..end { '0' <= text[at] <= '9' }
  claim value_of_digits(text[start..max(end - places, start)], 10)
    == 10 * value_of_digits(text[start..max(end - places - 1, start)], 10)
      + digit_before(text, start, end, places)
}

proof fn aligned_bytes(word: u64, count: Int, aligned: u64) {
  require 1 <= count <= 8, aligned == (word ^ (each_byte * '0')) <<% (64 - 8 * count)
  require every k in 0..8 { byte_of(aligned, k) <= 9 }
  claim every k in 0..8 {
    byte_of(aligned, k) == if k < 8 - count { 0 } else { byte_of(word, k + count - 8) - '0' }
  }
}

proof fn aligned_digits(text: [u8], start: Int, count: Int, aligned: u64) {
  require 0 <= start <= text.size - 8, 1 <= count <= 8
  require aligned == (text.load_le64(start) ^ (each_byte * '0')) <<% (64 - 8 * count)
  require ((aligned | (aligned +% each_byte * 6)) & (each_byte * 0xf0)) == 0
  claim every k in 0..8 { byte_of(aligned, k) <= 9 }
  claim is_number(text, start, start + count, value_of(aligned))

  aligned_bytes(text.load_le64(start), count, aligned)
  bytes_are_loaded(text, start)
  prove every k in 0..8 {
    digit_before(text, start, start + count, k) == byte_of(aligned, 7 - k)
  }

  digits_add_up(text, start, start + count, value_of(aligned))
}

proof fn only_the_margins_are_dropped(cell: [u8], bare: [u8]) {
  spec quoted = cell.trim_chars(" ").strip_prefix("\"")?.strip_suffix("\"")

  require bare == (quoted else cell).trim()

  spec before = if quoted is some(inside) {
    cell.trim_end_chars(" ").size - inside.size - 1
  } else {
    0
  }

  spec start = before + spaces_from(quoted else cell, 0)
  spec end = start + bare.size
  claim if bare == "" or bare == "NA" or bare == "#N/A" { stands_alone(blank, cell, start, end) }
  claim if parsed_int(bare) is some(number) and number != blank {
    stands_alone(number, cell, start, end)
  }

  spec inside = quoted else cell
  prove cell[before..before + inside.size] == inside
  prove every at in 0..cell.size {
    before <= at < before + inside.size or cell[at] == '"' or cell[at] == ' '
  }

  prove every at in 0..inside.size { start <= before + at < end or inside[at].is_space() }
}

// A cell that's only digits, perhaps after a minus, means what they say.
pub proof fn number_is_read(text: [u8], comma: Int, start: Int, end: Int, size: Int) {
  require is_number(text, start, end, size),
    ends_cell(text, end),
    text.size <= Size.max_items(),
    comma >= 0
  require start == comma + 1 or (start == comma + 2 and text[comma + 1] == '-')
  claim cell_end(text, comma + 1) == end
  claim if text[comma] == ',' {
    figure_after(text, comma) == if start == comma + 1 { size } else { -size }
  }
}

// Passes over what `count_empty` found.
pub proof fn cells_are_empty(text: [u8], start: Int, column: Int, count: Int) {
  spec comma = comma_of(text, start, column)

  require column >= 0, count >= 0, text.size <= Size.max_items(), ends_cell(text, comma + count)
  require every at in comma..comma + count { text.get(at) == ',' }
  decreases count

  claim comma_of(text, start, column + count) == comma + count
  claim every empty in column..column + count { figure_of(text, start, empty) == blank }

  if count > 0 { cells_are_empty(text, start, column, count - 1) }
}
