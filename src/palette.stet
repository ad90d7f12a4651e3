// The text of each figure that a grid's cells stand for. A figure is formatted once, however many
// editions print it.
import ./buffer { Buffer }
import ./digits { max_cell_bytes }
import ./figures { Figure, blank, block_bytes }
import ./grid { Cell }

// An entry has a comma and a figure, and its last byte says how many bytes those take.
const entry_bytes = 32

// A grid only has the cells that differ from the edition before, and `grid.blank` in the rest. So
// a figure that's left out needs a cell of its own, and so does a month with no edition.
pub const left_out: Cell = 1
pub const skipped: Cell = 2

pub type Palette { entries: Buffer }

pub fn Palette.new() -> Palette {
  var palette = Palette { entries: Buffer {} }
  for _ in 0..=skipped { _ = palette.add(blank) }
  palette
}

pub fn Palette.clear(edit self) { @entries.size = (skipped + 1) * entry_bytes }

pub inline fn Palette.add(edit self, figure: Figure) -> Cell {
  start = @entries.size
  @entries.make_room(entry_bytes)
  digits.add_cell(edit @entries, figure)
  @entries.bytes[start + entry_bytes - 1] = u8(@entries.size - start)
  @entries.size = start + entry_bytes
  u32(start / entry_bytes)
}

inline fn Palette.entry(self, cell: Cell) -> [u8] {
  start = Int(cell) * entry_bytes
  @entries.bytes[start..start + entry_bytes]
}

// Writes a cell's text, and returns where that ends. It may spoil the next block.
pub inline fn Palette.write(self, cell: Cell, edit out: [u8], start: Size) -> Size {
  entry = @entry(cell)
  out[start..start + entry_bytes].copy_from(entry)
  start + entry[entry_bytes - 1]
}

// For each size of text, which of its bytes goes in each lane of a block, and how many lanes hold
// whole copies.
const lane_sources = List.filled_by(256 * block_bytes, at => {
  u8(at % block_bytes % (at / block_bytes).clamp(1, max_cell_bytes))
})

const whole_lanes = List.filled_by(256, size => u8(block_bytes.round_down(max(size, 1))))

// Writes a cell's text `count` times, and returns where that ends. It may spoil the next two
// blocks.
pub inline fn Palette.write_run(self, cell: Cell, count: Int, edit out: [u8], start: Size) -> Size {
  entry = @entry(cell)
  size = Int(entry[entry_bytes - 1])
  var text = [u8(0); entry_bytes], block = [u8(0); block_bytes]
  for k in 0..entry_bytes { text[k] = entry[k] }
  for k in 0..block_bytes {
    block[k] = text[lane_sources[size * block_bytes + k] % entry_bytes]
  }

  // Most runs fit in two blocks, so the loop's branch is seldom taken.
  (step, end) = (Int(whole_lanes[size]), start + count * size)
  var at = start
  loop {
    edit room = out[at..at + step + block_bytes]
    for k in 0..block_bytes { room[k] = block[k] }
    for k in 0..block_bytes { room[step + k] = block[k] }
    at += 2 * step
    if at >= end { return end }
  }
}

test "a run is its figure's text, over and over" (figure: Figure, count: u8) {
  var palette = Palette(), out = List<u8>.filled(256 * max_cell_bytes + buffer.slack, 0)
  cell = palette.add(figure)
  end = palette.write_run(cell, count, edit out, 0)
  expect out[..end] == (if figure == blank { "," } else { ",{figure}" }).repeat(count)
}
