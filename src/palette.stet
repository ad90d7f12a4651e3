// The text of each figure that a grid's cells stand for. A figure is formatted once, however many
// editions print it.
import cpu/simd512
import ./buffer { Buffer }
import ./digits { max_cell_bytes }
import ./figures { Figure, blank, block_bytes }
import ./grid { Cell }

// A grid only has the cells that differ from the edition before, and `grid.blank` in the rest. So
// a figure that's left out needs a cell of its own, and so does a month with no edition.
pub const left_out: Cell = 1
pub const skipped: Cell = 2

// Figures are gathered first, so that vectors can format them together.
pub type Figures { all: List<Figure>, size: Size }

pub fn Figures.new() -> Figures { Figures { all: [blank, blank, blank], size: skipped + 1 } }

pub fn Figures.clear(edit self) { @size = skipped + 1 }

pub inline fn Figures.make_room(edit self, count: Size) {
  if @size + count > @all.size { @all.grow_to(2 * (@size + count), 0) }
}

// Returns a cell for the figure if it's wanted, and otherwise a blank one, without a branch.
pub inline fn Figures.add_if(edit self, is_wanted: Bool, figure: Figure) -> Cell {
  cell = u32(@size)
  @all[@size] = figure
  @size += Int(is_wanted)
  if is_wanted { cell } else { grid.blank }
}

// Each cell has a word, which is its comma and its figure if they fit. Otherwise its low byte is
// their size, which is less than a comma, and the rest says where they are in `long`.
pub type Palette { words: List<u64>, long: Buffer }

pub simd fn Palette.of(source: Figures) -> Palette {
  simd512.enable()
  all = source.all[..source.size]
  var words = List<u64>.filled(all.size, 0), long = Buffer {}
  for index in 0..all.size { words[index] = digits.short_cell(all[index]) }

  var next: Size = 0
  while words[next..].find_where(word => word == 0) is some(distance) {
    (index, start) = (next + distance, long.size)
    long.make_room(max_cell_bytes)
    digits.add_cell(edit long, all[index])
    words[index] = u64((start << 8) | (long.size - start))
    next = index + 1
  }

  Palette { words, long }
}

inline fn is_short(word: u64) -> Bool { u8.wrap(word) == ',' }

// Writes a cell's text, and returns where that ends. It may spoil the next block.
pub inline fn Palette.write(self, cell: Cell, edit out: [u8], start: Size) -> Size {
  word = @words[cell]
  if is_short(word) {
    out.store_le64(start, word)
    return start + digits.text_size(word)
  }

  from = Int(word >> 8)
  out[start..start + 32].copy_from(@long.bytes[from..from + 32])
  start + u8.wrap(word)
}

// For each size of a short text, which of its bytes goes in each lane of a block, and how many
// lanes hold whole copies.
const lane_sources =
  List.filled_by(9 * block_bytes, at => { u8(at % block_bytes % max(at / block_bytes, 1)) })

const whole_lanes: [u8; 9] = [64, 64, 64, 63, 64, 60, 60, 63, 64]

// Writes a cell's text `count` times, and returns where that ends. It may spoil the next two
// blocks.
pub inline fn Palette.write_run(self, cell: Cell, count: Int, edit out: [u8], start: Size) -> Size {
  word = @words[cell]
  var at = start
  if not is_short(word) {
    for _ in 0..count { at = @write(cell, edit out, at) }
    return at
  }

  size = digits.text_size(word)
  var text = [u8(0); 16], block = [u8(0); block_bytes]
  text.store_le64(0, word)
  for k in 0..block_bytes { block[k] = text[lane_sources[size * block_bytes + k] % 16] }

  // Most runs fit in two blocks, so the loop's branch is seldom taken.
  (step, end) = (Int(whole_lanes[size]), start + count * size)
  loop {
    edit room = out[at..at + step + block_bytes]
    for k in 0..block_bytes { room[k] = block[k] }
    for k in 0..block_bytes { room[step + k] = block[k] }
    at += 2 * step
    if at >= end { return end }
  }
}

test "a run is its figure's text, over and over" (figure: Figure, count: u8) {
  var all = Figures(), out = List<u8>.filled(256 * max_cell_bytes + buffer.slack, 0)
  all.make_room(1)
  cell = all.add_if(true, figure)
  end = Palette.of(all).write_run(cell, count, edit out, 0)
  expect out[..end] == (if figure == blank { "," } else { ",{figure}" }).repeat(count)
}
