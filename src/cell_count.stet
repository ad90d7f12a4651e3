// Counts the cells of a row whose figures aren't read. It takes text as the module `figures` does.
import masks
import ./figures { vector_bytes, matches }
import ./quoting
import ./sheet { Kind, Problem }
import ./span { Span }

// Returns where the next line starts, if this one has `count` commas from `start` on, and quotes
// can't hide any. Most rows pass this, and only the rest need `problem`.
pub inline fn skip_plain_row(text: [u8], start: Size, count: Size) -> Size? {
  var at = start, found = 0, quoted: u64 = 0
  loop {
    ends = matches(text, at, '\n')
    in_line = (ends -% 1) & ~ends
    (commas, quotes) = (matches(text, at, ',') & in_line, matches(text, at, '"'))
    if (quotes | quoted) != 0 {
      quoted ^= after_odd_count(quotes)
      if (commas & quoted) != 0 { return none }
      quoted = 0 -% (quoted >> 63)
    }

    found += commas.count_ones()
    if ends != 0 {
      return if found == count { at + masks.first_set_bit(ends) + 1 } else { none }
    }

    at += vector_bytes
  }
}

// Sets each bit that has an odd number of these bits at or below it.
inline fn after_odd_count(bits: u64) -> u64 {
  var odd = bits
  for step in 0..6 { odd ^= odd <<% (1 << step) }
  odd
}

// Says what's wrong with the number of cells that begin at `start`, if anything is.
pub fn problem(kind: Kind, columns: Span, text: [u8], start: Size) -> Problem? {
  found = count_in(figures.rest_of_line(text, start)) else return Problem("a quote isn't closed")
  if found == columns.size() { none } else { kind.wrong_count(kind.label_count + found, columns) }
}

// Each cell has a comma before it. Returns none if there's no telling where one ends.
fn count_in(cells: [u8]) -> Size? {
  var rest = cells, count = 0
  while rest.cut(',').1 is some(cell) {
    count += 1
    rest = try quoting.after_cell(cell)
  }

  count
}
