// Finds where a row's runs of equal cells break, by comparing its text with itself one cell further
// back. No block waits for the one before it, as it would in a search for one run at a time.
import masks
import ./figures { block_bytes }

const max_blocks = 64

// `find` needs this many items.
pub const capacity = (max_blocks + 1) * block_bytes

// Takes the comma that ends a figure of `stride` bytes, and returns how many breaks it found. Each
// is the distance from there to the comma that ends a cell.
//
// Up to the first break, and from one whose cell is a figure of that size to the next, there are
// only copies of that figure, and then perhaps one empty cell. Other breaks mean nothing, and may
// lie past the end of the line.
pub inline fn find(text: [u8], comma: Size, stride: Size, edit ends: [u16]) -> Int {
  require ends.size == capacity, 2 <= stride <= comma

  (ahead, behind) = (text[comma + 1..], text[comma + 1 - stride..text.size - stride])

  // These carry the previous block's last bits.
  var was_comma: u64 = 1, was_empty: u64 = 0, was_changed: u64 = 0, count = 0
  for block in 0..max_blocks {
    at = block * block_bytes
    commas = figures.matches(ahead, at, ',')
    changes = figures.differences(ahead, at, behind, at)

    // Adding a bit to a cell's other bytes carries it to the comma after them. A changed comma
    // counts for the cells on both sides.
    seeds = ((changes <<% 1) | was_changed) & ~commas
    sum = seeds +% ~commas
    changed = (sum | changes | (changes <<% 1) | was_changed) & commas
    empty = commas & ((commas <<% 1) | was_comma)
    second_empty = empty & ((empty <<% 1) | was_empty)
    (was_comma, was_empty) = (commas >> 63, empty >> 63)
    was_changed = (changes >> 63) | u64(Int(sum < seeds))

    // Few blocks have more than two breaks, so two are stored without a branch.
    var found = changed & ~empty & (second_empty -% 1)
    end = count + found.count_ones()
    loop {
      for k in 0..2 {
        ends[count + k] = u16(at + 1 + masks.first_set_bit(found))
        found = masks.clear_first_set_bit(found)
      }

      count += 2
      if found == 0 { break }
    }

    count = end
    if (second_empty | figures.matches(ahead, at, '\n')) != 0 { break }
  }

  count
}
