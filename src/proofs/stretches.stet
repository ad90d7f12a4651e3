// Why a stretch's cells are read as they would be singly.
part of stretches

// Until the cells have been checked, all that's known is where the commas are.
spec fn next_comma(text: [u8], start: Int) -> Int {
  decreases text.size - start
  claim start <= result <= max(start, text.size)
    and (result >= text.size or text.get(result) == ',')
  claim every at in start..result { text.get(at) != ',' }

  if start >= text.size or text.get(start) == ',' { start } else { next_comma(text, start + 1) }
}

spec fn nth_comma(text: [u8], comma: Int, count: Int) -> Int {
  if count <= 0 { comma } else { next_comma(text, nth_comma(text, comma, count - 1) + 1) }
}

// Whether the cell after this comma is short, and the word has its last eight bytes.
spec fn is_gathered(word: Int, text: [u8], comma: Int) -> Bool {
  opaque

  end = next_comma(text, comma + 1)
  comma + 2 <= end <= comma + 9
    and 8 <= end < text.size
    and u64.wrap(word) == text.load_be64(end - 8)
}

spec fn are_gathered(words: [Figure], text: [u8], comma: Int, count: Int) -> Bool {
  count <= words.size and every column in 0..count {
    is_gathered(words[column], text, nth_comma(text, comma, column))
  }
}

// Whether these are the commas after `last`, which is one of them or else just before the vector.
spec fn are_left(commas: u64, all: u64, last: Int) -> Bool {
  (last == -1 or (0 <= last < 64 and has_bit(all, last)))
    and every k in 0..64 { has_bit(commas, k) == (k > last and has_bit(all, k)) }
}

proof fn cells_are_short(commas: u64) {
  require are_short_cells(commas)
  claim not has_bit(commas, 0)
    and every k in 0..63 { not (has_bit(commas, k) and has_bit(commas, k + 1)) }
  claim every k in 0..56 {
    has_bit(commas, k)
      or has_bit(commas, k + 1)
      or has_bit(commas, k + 2)
      or has_bit(commas, k + 3)
      or has_bit(commas, k + 4)
      or has_bit(commas, k + 5)
      or has_bit(commas, k + 6)
      or has_bit(commas, k + 7)
      or has_bit(commas, k + 8)
  }
}

proof fn next_is_near(commas: u64, all: u64, last: Int) {
  require are_short_cells(all), are_left(commas, all, last), commas.count_ones() > 0
  claim last + 2 <= masks.first_set_bit(commas) <= min(last + 9, 63)
  claim masks.clear_first_set_bit(commas).count_ones() == commas.count_ones() - 1

  cells_are_short(all)
  prove commas != 0
}

spec fn reversed_value(digits: u64) -> Int {
  byte_of(digits, 0)
    + 10 * byte_of(digits, 1)
    + 100 * byte_of(digits, 2)
    + 1000 * byte_of(digits, 3)
    + 10_000 * byte_of(digits, 4)
    + 100_000 * byte_of(digits, 5)
    + 1_000_000 * byte_of(digits, 6)
    + 10_000_000 * byte_of(digits, 7)
}

spec fn is_converted(word: Int, figure: Int) -> Bool {
  opaque

  figure_in(u64.wrap(word)).0 == figure and figure_in(u64.wrap(word)).1 == 0
}

// A word whose cell has this size, and no flaw, ends in digits that may have a minus before them.
proof fn digits_are_found(word: u64, size: Int, digits: u64, is_negative: Bool) {
  require 1 <= size <= 8, digits_in(word) == (digits, is_negative, 0)
  require every k in 0..8 { k > size or (byte_of(word, k) == ',') == (k == size) }

  spec count = size - Int(is_negative)
  claim count >= 1 and (not is_negative or byte_of(word, count) == '-')
  claim every k in 0..8 {
    byte_of(digits, k) <= 9
      and byte_of(digits, k) == if k < count { byte_of(word, k) - '0' } else { 0 }
  }
}

proof fn word_is_cell(word: Int, figure: Int, text: [u8], comma: Int) {
  require is_gathered(word, text, comma),
    is_converted(word, figure),
    text.get(comma) == ',',
    text.size <= Size.max_items()
  claim figure != blank and figures.figure_after(text, comma) == figure
  claim figures.cell_end(text, comma + 1) == next_comma(text, comma + 1)
    and text.get(next_comma(text, comma + 1)) == ','

  spec end = next_comma(text, comma + 1)
  spec (digits, is_negative, _) = digits_in(u64.wrap(word))
  spec start = comma + 1 + Int(is_negative)
  prove every k in 0..8 { byte_of(text.load_be64(end - 8), k) == text[end - 1 - k] }
  digits_are_found(u64.wrap(word), end - comma - 1, digits, is_negative)
  prove every k in 0..8 {
    figures.digit_before(text, start, end, k) == byte_of(digits, k)
  }

  figures.digits_add_up(text, start, end, reversed_value(digits))
  prove number_in(digits) == reversed_value(digits)
  figures.number_is_read(text, comma, start, end, reversed_value(digits))
}

proof fn words_are_cells(words: [Figure], cells: [Figure], text: [u8], comma: Int, count: Int) {
  require 0 <= count <= cells.size,
    are_gathered(words, text, comma, count),
    text.get(comma) == ',',
    text.size <= Size.max_items()
  require every column in 0..count { is_converted(words[column], cells[column]) }
  decreases count
  claim nth_comma(text, comma, count) == comma_of(text, comma, count)
    and text.get(comma_of(text, comma, count)) == ','
  claim every column in 0..count {
    cells[column] != blank and figure_of(text, comma, column) == cells[column]
  }

  if count > 0 {
    words_are_cells(words, cells, text, comma, count - 1)
    word_is_cell(words[count - 1], cells[count - 1], text, comma_of(text, comma, count - 1))
  }
}
