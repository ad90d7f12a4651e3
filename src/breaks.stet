// Finds where a row's runs of equal cells break, by comparing its text with itself one cell further
// back. No vector waits for the one before it, as it would in a search for one run at a time.
part proofs/breaks

import masks
import ./figures { vector_bytes }

const max_vectors = 64

// `find` needs this many items.
pub const capacity = (max_vectors + 1) * vector_bytes

// Takes the comma that ends a figure of `stride` bytes, and returns how many breaks it found. Each
// is the distance from there to the comma that ends a cell.
//
// Up to the first break, and from one whose cell is a figure of that size to the next, there are
// only copies of that figure, and then perhaps one empty cell. Other breaks mean nothing, and may
// lie past the end of the line.
pub inline fn find(text: [u8], comma: Size, stride: Size, edit ends: [u16]) -> Int {
  require ends.size == capacity, 2 <= stride <= comma
  proved require text.get(comma) == ',', text.get(comma - 1) != ','
  spec search = Search { text, comma, stride }
  claim search.is_listed(ends, result)

  (ahead, behind) = (text[comma + 1..], text[comma + 1 - stride..text.size - stride])
  var carried = Carried { comma: 1, empty: 0, changed: 0 }, count = 0
  for vector in 0..max_vectors {
    invariant last_of(ends, count) <= vector * vector_bytes
      and search.is_quiet(last_of(ends, count), vector * vector_bytes + 1)

    at = vector * vector_bytes
    commas = figures.matches(ahead, at, ',')
    changes = figures.differences(ahead, at, behind, at)
    Vector { found, second_empty, next } = breaks_in(commas, changes, carried)
    proof vector_is_searched(search, at, commas, changes, carried)
    carried = next
    count = add_ends(edit ends, count, at, found, proof_only(search), proof_only(second_empty == 0))
    if (second_empty | figures.matches(ahead, at, '\n')) != 0 { break }
  }

  count
}

// The previous vector's last bits.
data Carried { comma: u64, empty: u64, changed: u64 }

// A vector's breaks, the ends of its empty cells that follow another, and its last bits.
data Vector { found: u64, second_empty: u64, next: Carried }

inline fn breaks_in(commas: u64, changes: u64, was: Carried) -> Vector {
  // Adding a bit to a cell's other bytes carries it to the comma after them. A changed comma
  // counts for the cells on both sides.
  seeds = ((changes <<% 1) | was.changed) & ~commas
  sum = seeds +% ~commas
  changed = (sum | changes | (changes <<% 1) | was.changed) & commas
  empty = commas & ((commas <<% 1) | was.comma)
  second_empty = empty & ((empty <<% 1) | was.empty)
  next = Carried {
    comma: commas >> 63,
    empty: empty >> 63,
    changed: (changes >> 63) | u64(Int(sum < seeds)),
  }

  Vector { found: changed & ~empty & (second_empty -% 1), second_empty, next }
}

// Lists the breaks of the vector at `at`, and returns the new count.
inline fn add_ends(
  edit ends: [u16],
  start: Int,
  at: Int,
  all: u64,
  search: ProofOnly<Search>,
  is_whole: ProofOnly<Bool>,
) -> Int {
  proved require start >= 0,
    0 <= at < capacity,
    search.is_listed(ends, start),
    last_of(ends, start) <= at
  proved require search.is_quiet(last_of(ends, start), at + 1), search.has_mask(all, at, is_whole)
  claim result >= 0
    and search.is_listed(ends, result)
    and last_of(ends, result) <= at + vector_bytes
  claim not is_whole or search.is_quiet(last_of(ends, result), at + 1 + vector_bytes)

  // Few vectors have more than two breaks, so two are stored without a branch.
  end = start + all.count_ones()
  var found = all, count = start
  loop {
    invariant start <= count and search.is_listing(ends, min(count, end), end, all, found, at)

    for k in 0..2 {
      spec before = ends
      ends[count + k] = u16(at + 1 + masks.first_set_bit(found))
      proof one_more_end(search, before, ends, count + k, end, all, found, at, is_whole)
      found = masks.clear_first_set_bit(found)
    }

    count += 2
    if found == 0 { break }
  }

  proof all_are_listed(search, ends, end, all, at, is_whole)
  end
}
