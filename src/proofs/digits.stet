// Why the words of digits spell a number in decimal.
part of digits

spec fn is_group(group: u32, number: Int) -> Bool {
  (a, b, c, d) = (byte_of(group, 0), byte_of(group, 1), byte_of(group, 2), byte_of(group, 3))
  a <= 9 and b <= 9 and c <= 9 and d <= 9 and 1000 * a + 100 * b + 10 * c + d == number
}

spec fn is_spread(word: u64, number: Int) -> Bool {
  value_of(word) == number and every k in 0..8 { byte_of(word, k) <= 9 }
}

proof fn group_is_spread(number: Int) {
  require 0 <= number < 10_000
  claim groups.size == 10_000 and is_group(groups[number], number)
}

proof fn groups_join(high: u32, low: u32, number: Int) {
  require is_group(high, number / 10_000), is_group(low, number % 10_000)
  claim is_spread(u64(high) | (u64(low) << 32), number)
}

// Whether the first `count` digits are all the leading zeros.
spec fn is_padding(word: u64, count: Int) -> Bool {
  0 <= count <= 7
    and (count == 7 or byte_of(word, count) != 0)
    and every k in 0..8 { k >= count or byte_of(word, k) == 0 }
}

proof fn digits_become_text(word: u64) {
  require every k in 0..8 { byte_of(word, k) <= 9 }
  claim every k in 0..8 { byte_of(word ^ zeros, k) == byte_of(word, k) + '0' }
}

proof fn bytes_are_shifted(word: u64, count: Int) {
  require 0 <= count <= 7
  claim every k in 0..8 { byte_of(word >> (8 * count), k) == byte_of(word, k + count) }
}

proof fn shifted_digits(word: u64, unused: Int, number: Int) {
  require is_spread(word, number), is_padding(word, unused)
  claim spells((word ^ zeros) >> (8 * unused), decimal(number))
    and decimal(number).size == 8 - unused

  digits_become_text(word)
  bytes_are_shifted(word ^ zeros, unused)
  spec text = range_list(0, 8).map(k => u8(byte_of(word ^ zeros, k)))
  prove every k in 0..8 {
    figures.digit_before(text, unused, 8, k) == byte_of(word, 7 - k)
  }

  figures.digits_add_up(text, unused, 8, number)
  one_decimal(text[unused..8])
}

proof fn one_byte_before(word: u64, text: [u8], byte: u8) {
  claim if spells(word, text) and text.size < 8 { spells((word <<% 8) | byte, [byte] + text) }

  prove every k in 0..8 {
    byte_of((word <<% 8) | byte, k) == if k == 0 { Int(byte) } else { byte_of(word, k - 1) }
  }
}

// The number that's made by putting the first `count` digits of a word after `high`.
spec fn with_digits(high: Int, word: u64, count: Int) -> Int {
  claim high < 0 or result >= high

  if count <= 0 {
    high
  } else {
    10 * with_digits(high, word, count - 1) + byte_of(word, count - 1)
  }
}

proof fn more_digits(high: Int, word: u64, count: Int) {
  require high >= 1, 0 <= count <= 8, every k in 0..8 { byte_of(word, k) <= 9 }
  decreases count

  spec (start, text) = (decimal(high), decimal(with_digits(high, word, count)))
  claim text.size == start.size + count and start.is_prefix_of(text)
  claim every at in start.size..text.size { text[at] == byte_of(word, at - start.size) + '0' }

  if count > 0 { more_digits(high, word, count - 1) }
}

proof fn eight_more_digits(number: Int, low: u64) {
  require number >= eight_digits, is_spread(low, number % eight_digits)

  spec (start, text) = (decimal(number / eight_digits), decimal(number))
  claim text.size == start.size + 8 and start.is_prefix_of(text)
  claim every at in start.size..text.size { text[at] == byte_of(low ^ zeros, at - start.size) }

  digits_become_text(low)
  more_digits(number / eight_digits, low, 8)
  prove with_digits(number / eight_digits, low, 8) == number
}
