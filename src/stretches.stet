// Reads a long stretch of plain figures with vectors, as after a change of base.
part proofs/stretches

import masks
import ./figures { Figure, blank, vector_bytes, byte_of, comma_of, each_byte, figure_of }

const batch = 8

// Reads cells from this comma on, for as long as they come in batches of short ones that aren't
// empty. Returns how many it read and where they end, or none if one wasn't a plain integer.
pub inline fn read(text: [u8], comma: Size, edit cells: [Figure]) -> (Size, Size)? {
  claim if result is some((count, end)) and text.get(comma) == ',' {
    count <= cells.size and end == comma_of(text, comma, count) and every column in 0..count {
      cells[column] != blank and figure_of(text, comma, column) == cells[column]
    }
  }

  var count: Size = 0, at = comma
  while at >= 8 and count + batch <= cells.size {
    window = text[at - 7..at + 1 + vector_bytes]
    commas = figures.matches(window, 8, ',')
    if not are_short_cells(commas) { break }

    size =
      gather(window, commas, edit cells[count..count + batch], proof_only(text), proof_only(at))
    prove every column in count..count + batch + 1 {
      nth_comma(text, at, column - count) == nth_comma(text, comma, column)
    }

    (count, at) = (count + batch, at + size)
  }

  spec words = cells
  if not convert(edit cells[..count]) { return none }
  prove if text.get(comma) == ',' {
    at == comma_of(text, comma, count) and every column in 0..count {
      cells[column] != blank and figure_of(text, comma, column) == cells[column]
    }
  } by {
    words_are_cells(words, cells, text, comma, count)
  }

  (count, at)
}

// For now a cell gets the eight bytes before its end, with its last digit lowest. Returns how much
// text the batch takes. The window has the eight bytes up to the comma at `at`, and then a vector.
inline fn gather(
  window: [u8],
  all_commas: u64,
  edit words: [Figure],
  text: ProofOnly<[u8]>,
  at: ProofOnly<Int>,
) -> Size {
  proved require words.size == batch, are_short_cells(all_commas)
  proved require 8 <= at,
    at + 1 + vector_bytes <= text.size,
    window == text[at - 7..at + 1 + vector_bytes]
  proved require every k in 0..vector_bytes { has_bit(all_commas, k) == (text[at + 1 + k] == ',') }
  claim are_gathered(words, text, at, batch) and at + result == nth_comma(text, at, batch)

  var commas = all_commas, end = -1
  for k in 0..batch {
    invariant -1 <= end < vector_bytes and at + 1 + end == nth_comma(text, at, k)
    invariant are_gathered(words, text, at, k)

    proof next_is_near(commas, all_commas, end)
    spec last = end
    end = masks.first_set_bit(commas)
    prove every between in at + 2 + last..at + 1 + end { text[between] != ',' } by {
      prove not has_bit(commas, between - at - 1)
    }

    prove next_comma(text, at + 2 + last) == at + 1 + end
    prove window.load_be64(end) == text.load_be64(at + end - 7)
    words[k] = Int.wrap(window.load_be64(end))
    commas = masks.clear_first_set_bit(commas)
  }

  end + 1
}

// Turns each word into its figure. Returns false if one wasn't a plain integer.
inline fn convert(edit cells: [Figure]) -> Bool {
  proved require cells.size % batch == 0
  claim if result {
    every at in 0..cells.size { is_converted((old cells)[at], cells[at]) }
  }

  var flaws = [u64(0); batch]
  for first in 0..cells.size by batch {
    invariant every at in first..cells.size { cells[at] == (old cells)[at] }
    invariant every at in 0..min(first, cells.size) {
      flaws[at % batch] != 0 or is_converted((old cells)[at], cells[at])
    }

    convert_batch(edit cells[first..first + batch], edit flaws)
  }

  cells.is_empty() or flaws == [0; batch]
}

inline fn convert_batch(edit words: [Figure], edit flaws: [u64; batch]) {
  claim batch <= words.size and every k in 0..batch {
    flaws[k] != 0 or ((old flaws)[k] == 0 and is_converted((old words)[k], words[k]))
  }

  for k in 0..batch {
    (figure, flaw) = figure_in(u64.wrap(words[k]))
    words[k] = figure
    flaws[k] |= flaw
  }
}

// Whether a vector with these commas holds a batch of cells, all of one to eight bytes.
inline fn are_short_cells(commas: u64) -> Bool {
  var near = commas | (commas >> 1)
  near |= near >> 2
  near |= (near >> 4) | (commas >> 8)
  empty = commas & ((commas <<% 1) | 1)
  commas.count_ones() >= batch and (empty | (~near <<% 8)) == 0
}

// Returns the figure that ends a word, and a number that's 0 only if there is one.
inline fn figure_in(word: u64) -> (Figure, u64) {
  (digits, is_negative, flaw) = digits_in(word)
  size = number_in(digits)
  (Int.wrap(if is_negative { 0 -% size } else { size }), flaw)
}

inline fn digits_in(word: u64) -> (u64, Bool, u64) {
  bytes = word ^ (each_byte * '0')
  others = (bytes | (bytes +% each_byte * 6)) & (each_byte * 0xf0)

  // This is the low bit of the byte before the digits, if that's a comma or a minus.
  unit = (others & (0 -% others)) >> 4
  (comma, minus) = (u64(',' ^ '0'), u64('-' ^ '0'))
  is_negative = (bytes & (unit *% 0xff)) != unit *% comma
  bad_sign = (bytes & (unit *% 0xffff)) ^ (unit *% (comma * 0x100 + minus))
  flaw = (unit & ~(each_byte - 1)) | if is_negative { bad_sign } else { 0 }

  (bytes & (unit -% 1), is_negative, flaw)
}

// The number whose digits are a word's bytes, with the last one lowest.
inline fn number_in(digits: u64) -> u64 {
  claim if every k in 0..8 { byte_of(digits, k) <= 9 } { result == reversed_value(digits) }

  pairs = digits -% ((digits >> 8) & 0x00ff_00ff_00ff_00ff) *% (0x100 - 10)
  fours = pairs -% ((pairs >> 16) & 0x0000_ffff_0000_ffff) *% (0x1_0000 - 100)
  fours -% (fours >> 32) *% (0x1_0000_0000 - 10_000)
}
