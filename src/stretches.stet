// Reads a long stretch of plain figures with vectors, as after a change of base.
import masks
import ./figures { Figure, block_bytes, each_byte }

const batch = 8

// Reads cells from this comma on, for as long as they come in batches of short ones that aren't
// empty. Returns how many it read and where they end, or none if one wasn't a plain integer.
pub inline fn read(text: [u8], comma: Size, edit cells: [Figure]) -> (Size, Size)? {
  var count: Size = 0, at = comma
  while at >= 8 and count + batch <= cells.size {
    window = text[at - 7..at + 1 + block_bytes]
    var commas = figures.matches(window, 8, ',')
    if not are_short_cells(commas) { break }

    // For now a cell gets the eight bytes before its end, with its last digit lowest.
    edit words = cells[count..count + batch]
    var end = 0
    for k in 0..batch {
      end = masks.first_set_bit(commas)
      words[k] = Int.wrap(window.load_be64(end))
      commas = masks.clear_first_set_bit(commas)
    }

    (count, at) = (count + batch, at + 1 + end)
  }

  var flaws = [u64(0); batch]
  for first in 0..count by batch {
    edit words = cells[first..first + batch]
    for k in 0..batch {
      (figure, flaw) = figure_in(u64.wrap(words[k]))
      words[k] = figure
      flaws[k] |= flaw
    }
  }

  if count == 0 or flaws == [0; batch] { (count, at) } else { none }
}

// Whether a block with these commas holds a batch of cells, all of one to eight bytes.
inline fn are_short_cells(commas: u64) -> Bool {
  var near = commas | (commas >> 1)
  near |= near >> 2
  near |= (near >> 4) | (commas >> 8)
  empty = commas & ((commas <<% 1) | 1)
  commas.count_ones() >= batch and (empty | (~near <<% 8)) == 0
}

// Returns the figure that ends a word, and a number that's 0 only if there is one.
inline fn figure_in(word: u64) -> (Figure, u64) {
  bytes = word ^ (each_byte * '0')
  others = (bytes | (bytes +% each_byte * 6)) & (each_byte * 0xf0)

  // This is the low bit of the byte before the digits, if that's a comma or a minus.
  unit = (others & (0 -% others)) >> 4
  (comma, minus) = (u64(',' ^ '0'), u64('-' ^ '0'))
  is_negative = (bytes & (unit *% 0xff)) != unit *% comma
  bad_sign = (bytes & (unit *% 0xffff)) ^ (unit *% (comma * 0x100 + minus))
  flaw = (unit & ~(each_byte - 1)) | if is_negative { bad_sign } else { 0 }

  digits = bytes & (unit -% 1)
  pairs = digits -% ((digits >> 8) & 0x00ff_00ff_00ff_00ff) *% (0x100 - 10)
  fours = pairs -% ((pairs >> 16) & 0x0000_ffff_0000_ffff) *% (0x1_0000 - 100)
  size = fours -% (fours >> 32) *% (0x1_0000_0000 - 10_000)
  (Int.wrap(if is_negative { 0 -% size } else { size }), flaw)
}
