// Says where a row's figures are, so that it can be kept without its blanks. Each mark covers 32
// cells. It has a bit for each that has a figure, and above those, how many figures came before.
import masks
import ./figures { Figure, blank }

pub const cells_per_mark = 32

// There's also a mark for the place after the last cell, which says how many figures there are.
pub inline fn count_for(cells: Size) -> Size { cells / cells_per_mark + 1 }

// These two take a cell's place in the row, and the mark that covers it.
pub inline fn has_figure(mark: Int, at: Size) -> Bool {
  ((u64.wrap(mark) >> (at % cells_per_mark)) & 1) != 0
}

pub inline fn figures_before(mark: Int, at: Size) -> Int {
  earlier = u64.wrap(mark) & ((u64(1) << (at % cells_per_mark)) - 1)
  (mark >> cells_per_mark) + earlier.count_ones()
}

// How many of the first `count` cells have figures.
pub spec fn filled_in(cells: [Figure], count: Int) -> Int {
  claim 0 <= result <= max(count, 0)

  if count <= 0 { return 0 }
  filled_in(cells, count - 1) + Int((cells.get(count - 1) else blank) != blank)
}

pub spec fn is_right(mark: Int, cells: [Figure], at: Size) -> Bool {
  0 <= mark <= Int.max_value()
    and has_figure(mark, at) == ((cells.get(at) else blank) != blank)
    and figures_before(mark, at) == filled_in(cells, at)
}

pub spec fn are_marks(all: [Int], cells: [Figure]) -> Bool {
  all.size == cells.size / cells_per_mark + 1 and every at: Size {
    at > cells.size or is_right(all[at / cells_per_mark], cells, at)
  }
}

pub spec fn are_figures(filled: [Figure], cells: [Figure], count: Int) -> Bool {
  count <= cells.size and every at in 0..count {
    cells[at] == blank or filled.get(filled_in(cells, at)) == cells[at]
  }
}

pub simd fn of(cells: [Figure]) -> List<Int> {
  require cells.size < 1 << 20
  claim are_marks(result, cells) and every mark in result { 0 <= mark < 1 << 52 }

  var all = List<Int>(), before = 0
  for index in 0..count_for(cells.size) {
    invariant all.size == index and before == filled_in(cells, index * cells_per_mark)
    invariant every at: Size {
      at >= index * cells_per_mark or is_right(all[at / cells_per_mark], cells, at)
    }

    covered = cells[index * cells_per_mark..]
    bits = masks.bitmask_x32(k => k < covered.size and covered[k] != blank)
    mark = (before << cells_per_mark) + bits
    proof mark_is_right(mark, before, bits, cells, index)
    all.push(mark)
    before += bits.count_ones()
  }

  all
}

pub fn without_blanks(cells: [Figure]) -> List<Figure> {
  claim result.size == filled_in(cells, cells.size) and are_figures(result, cells, cells.size)
  claim every figure in result { cells.has(figure) }

  // Each cell is stored, and a blank is then overwritten. A branch would often be mispredicted.
  var filled = List.filled(cells.size, blank), count = 0
  for figure in cells {
    filled[count] = figure
    count += Int(figure != blank)
  }

  filled.truncate(count)
  filled
}

proof fn mark_is_right(mark: Int, before: Int, bits: u32, cells: [Figure], index: Int) {
  spec start = index * cells_per_mark

  require 0 <= start < 1 << 20, before == filled_in(cells, start), mark == (before << 32) + bits
  require every k in 0..32 {
    has_bit(bits, k) == ((cells.get(start + k) else blank) != blank)
  }

  claim every at in start..start + cells_per_mark { is_right(mark, cells, at) } by {
    bits_are_counted(bits, cells, start, at - start)
    mark_has_both(mark, before, bits, at, at - start)
  }

  claim before + bits.count_ones() == filled_in(cells, start + cells_per_mark) by {
    bits_are_counted(bits, cells, start, 32)
  }
}

proof fn mark_has_both(mark: Int, before: Int, bits: u32, at: Size, k: Int) {
  require 0 <= before < 1 << 20, mark == (before << 32) + bits, k == at % 32
  claim has_figure(mark, at) == has_bit(bits, k)
  claim figures_before(mark, at) == before + count_ones(bits, k)

  prove (u64.wrap(mark) & ((u64(1) << k) - 1)) == (u64(bits) & ((u64(1) << k) - 1))

  low_bits_count(bits, k)
}

proof fn low_bits_count(bits: u64, count: Int) {
  require 0 <= count <= 32

  spec low = bits & ((u64(1) << count) - 1)
  claim low.count_ones() == count_ones(bits, count)

  prove every k in 0..count + 1 { count_ones(low, k) == count_ones(bits, k) }
  prove every k in count..65 { count_ones(low, k) == count_ones(low, count) }
}

proof fn bits_are_counted(bits: u32, cells: [Figure], start: Int, count: Int) {
  require start >= 0, 0 <= count <= 32
  require every k in 0..32 {
    has_bit(bits, k) == ((cells.get(start + k) else blank) != blank)
  }

  decreases count
  claim filled_in(cells, start + count) == filled_in(cells, start) + count_ones(bits, count)

  if count > 0 { bits_are_counted(bits, cells, start, count - 1) }
}
