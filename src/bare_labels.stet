// Reads the labels after a series' name a word at a time, if they have no quotes or spaces. Each
// function returns the comma after them too, or none if they need the CSV reader.
import time { Date }
import ./calendar { Month }
import ./edition { Edition }
import ./figures { each_byte }

// Eight bytes of text, in which a 0 stands for any digit. Adding `excess` to a word's difference
// from them spills into the high half of each byte that doesn't match.
data Pattern { bytes: u64, excess: u64 }

fn Pattern.new(text: Str) -> Pattern {
  excess = text.bytes.map(byte => if byte == '0' { u8(6) } else { 15 })
  Pattern { bytes: text.bytes.load_le64(0), excess: excess.load_le64(0) }
}

// Returns a word in which each byte is the two-digit number that starts there.
inline fn Pattern.read(self, text: [u8], at: Size) -> u64? {
  digits = text.load_le64(at) ^ @bytes
  if ((digits | (digits +% @excess)) & (each_byte * 0xf0)) != 0 { return none }
  digits *% 10 +% (digits >> 8)
}

inline fn two_digits(pairs: u64, at: Int) -> Int { Int((pairs >> (8 * at)) & 0xff) }

inline fn four_digits(pairs: u64, at: Int) -> Int {
  two_digits(pairs, at) * 100 + two_digits(pairs, at + 2)
}

const year_and_month = Pattern("0000-00-")
const day_and_base = Pattern("00,0000,")
const day_alone = Pattern("-00-00,,")
const period = Pattern("0000-00,")

// Reads a date and a base.
pub inline fn edition_at(text: [u8], at: Size) -> (Edition, Size)? {
  front = try year_and_month.read(text, at)
  (year, month) = (four_digits(front, 0), two_digits(front, 5))
  if day_and_base.read(text, at + 8) is some(back) {
    date = try Date.of(year, month, two_digits(back, 0))
    return (Edition { date, base: four_digits(back, 3) }, at + 15)
  }

  back = try day_alone.read(text, at + 4)
  (Edition { date: try Date.of(year, month, two_digits(back, 4)), base: none }, at + 11)
}

// Reads an empty edition, an empty base and a period.
pub inline fn period_at(text: [u8], at: Size) -> (Month, Size)? {
  if text[at] != ',' or text[at + 1] != ',' { return none }
  pairs = try period.read(text, at + 2)
  month = two_digits(pairs, 5)
  if 1 <= month <= 12 { (four_digits(pairs, 0) * 12 + month - 1, at + 9) } else { none }
}
