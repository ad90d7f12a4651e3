// The text of each figure that a grid's cells stand for. A figure is formatted once, however many
// editions print it.
import cpu/simd512
import ./buffer { Buffer, start_alike }
import ./digits { max_cell_bytes }
import ./figures { Figure, blank, vector_bytes, byte_of, cell_text }
import ./grid { Cell }

// The commands' grids only have what differs from the edition before, so an empty cell is not a
// blank figure. A blank has a cell of its own, and so does a month with no edition.
pub const unchanged: Cell = grid.empty
pub const no_figure: Cell = 1
pub const skipped: Cell = 2

// Figures are gathered first, so that vectors can format them together.
pub type Figures { all: List<Figure>, size: Size }
  claim skipped < @size <= @all.size and every cell in 0..skipped + 1 { @all[cell] == blank }

// The figure that each cell stands for.
pub spec fn Figures.list(self) -> [Figure] {
  claim result.size > skipped and result[no_figure] == blank

  @all[..@size]
}

pub fn Figures.new() -> Figures { Figures { all: [blank, blank, blank], size: skipped + 1 } }

pub fn Figures.clear(edit self) { @size = skipped + 1 }

pub inline fn Figures.make_room(edit self, count: Size) {
  claim @list() == (old self).list()

  if @size + count > @all.size { @all.grow_to(2 * (@size + count), 0) }
}

// Returns a cell for the figure if it's wanted, and otherwise `unchanged`, without a branch.
pub inline fn Figures.add_if(edit self, is_wanted: Bool, figure: Figure) -> Cell {
  claim @list() == if is_wanted { (old self).list() + [figure] } else { (old self).list() }
  claim result == if is_wanted { (old self).list().size } else { unchanged }

  cell = u32(@size)
  @all[@size] = figure
  @size += Int(is_wanted)
  if is_wanted { cell } else { unchanged }
}

// Each cell has a word, which is its comma and its figure if they fit. Otherwise its low byte is
// their size, which is less than a comma, and the rest says where they are in `long`.
pub type Palette { words: List<u64>, long: Buffer, pub readonly figures: ProofOnly<List<Figure>> }
  claim @words.size == @figures.size
  claim every cell in 0..@words.size { stands_for(@words[cell], @long, @figures[cell]) }

spec fn stands_for(word: u64, long: Buffer, figure: Figure) -> Bool {
  (text, from, size) = (cell_text(figure), Int(word >> 8), byte_of(word, 0))
  if size == ',' { return digits.spells(word, text) }
  size == text.size
    and size <= max_cell_bytes
    and from + size <= long.size
    and appears_at(long.bytes, text, from)
}

pub simd fn Palette.of(source: Figures) -> Palette {
  claim result.figures == source.list()

  simd512.enable()
  all = source.all[..source.size]
  var words = List<u64>.filled(all.size, 0), long = Buffer {}
  for index in 0..all.size {
    invariant every cell in 0..index {
      words[cell] == 0 or digits.spells(words[cell], cell_text(all[cell]))
    }

    words[index] = digits.short_cell(all[index])
  }

  var next: Size = 0
  while words[next..].find_where(word => word == 0) is some(distance) {
    invariant next <= words.size and every cell in 0..words.size {
      (cell >= next and words[cell] == 0) or stands_for(words[cell], long, all[cell])
    }

    (index, start) = (next + distance, long.size)
    long.make_room(max_cell_bytes)
    digits.add_cell(edit long, all[index])
    words[index] = u64((start << 8) | (long.size - start))
    next = index + 1
  }

  Palette { words, long, figures: proof_only(all) }
}

inline fn is_short(word: u64) -> Bool { u8.wrap(word) == ',' }

// Whether the text was written at `start`, and nothing before it has changed.
pub spec fn is_written(out: [u8], before: [u8], start: Int, end: Int, text: [u8]) -> Bool {
  out.size == before.size
    and start_alike(out, before, start)
    and end == start + text.size
    and appears_at(out, text, start)
}

pub spec fn repeated(text: [u8], count: Int) -> [u8] {
  claim result.size == max(count, 0) * text.size

  if count <= 0 { [] } else { repeated(text, count - 1) + text }
}

proof fn repeats_in_turn(text: [u8], count: Int) {
  require text.size > 0
  decreases count
  claim every at in 0..repeated(text, count).size {
    repeated(text, count)[at] == text[at % text.size]
  }

  if count > 0 { repeats_in_turn(text, count - 1) }
}

proof fn size_of_short(word: u64, figure: Figure) {
  require digits.spells(word, cell_text(figure))
  claim digits.text_size(word) == cell_text(figure).size
}

// Writes a cell's text, and returns where that ends. It may spoil the next vector.
pub inline fn Palette.write(self, cell: Cell, edit out: [u8], start: Size) -> Size {
  claim cell < @figures.size and is_written(out, old out, start, result, cell_text(@figures[cell]))

  word = @words[cell]
  if is_short(word) {
    out.store_le64(start, word)
    proof size_of_short(word, @figures[cell])
    return start + digits.text_size(word)
  }

  from = Int(word >> 8)
  out[start..start + 32].copy_from(@long.bytes[from..from + 32])
  start + u8.wrap(word)
}

// For each size of a short text, which of its bytes goes in each lane of a vector, and how many
// lanes hold whole copies.
const lane_sources =
  List.filled_by(9 * vector_bytes, at => { u8(at % vector_bytes % max(at / vector_bytes, 1)) })

const whole_lanes: [u8; 9] = [64, 64, 64, 63, 64, 60, 60, 63, 64]

proof fn lanes_repeat(size: Int) {
  require 1 <= size <= 8
  claim whole_lanes[size] % size == 0 and 0 < whole_lanes[size] <= vector_bytes
  claim every k in 0..vector_bytes { lane_sources[size * vector_bytes + k] == k % size }
}

proof fn copies_line_up(out: [u8], before: [u8], vector: [u8], text: [u8], start: Int, at: Int) {
  require 1 <= text.size <= 8, 0 <= start <= at, (at - start) % text.size == 0
  require vector.size == vector_bytes,
    every k in 0..vector_bytes { vector[k] == text[k % text.size] }
  require start_alike(out, before, at), appears_at(out, vector, at)
  require every place in start..at { before[place] == text[(place - start) % text.size] }
  claim every place in start..at + vector_bytes { out[place] == text[(place - start) % text.size] }
}

// Writes a cell's text `count` times, and returns where that ends. It may spoil the next two
// vectors.
pub inline fn Palette.write_run(self, cell: Cell, count: Int, edit out: [u8], start: Size) -> Size {
  claim cell < @figures.size
  claim if count >= 0 and start <= out.size {
    is_written(out, old out, start, result, repeated(cell_text(@figures[cell]), count))
  }

  word = @words[cell]
  var at = start
  if not is_short(word) {
    for done in 0..count {
      invariant start > out.size
        or is_written(out, old out, start, at, repeated(cell_text(@figures[cell]), done))

      at = @write(cell, edit out, at)
    }

    return at
  }

  size = digits.text_size(word)
  var text = [u8(0); 16], vector = [u8(0); vector_bytes]
  text.store_le64(0, word)
  spec wanted = cell_text(@figures[cell])
  proof size_of_short(word, @figures[cell])
  proof figures.bytes_are_loaded(text, 0)
  proof lanes_repeat(size)
  for k in 0..vector_bytes { vector[k] = text[lane_sources[size * vector_bytes + k] % 16] }

  proof repeats_in_turn(wanted, count)

  // Most runs fit in two vectors, so the loop's branch is seldom taken.
  (step, end) = (Int(whole_lanes[size]), start + count * size)
  loop {
    invariant start <= at
      and (at - start) % size == 0
      and start_alike(out, old out, min(start, out.size))

    spec before = out
    add_two_vectors(edit out, at, step, vector)
    proof copies_line_up(before[..at] + vector, before, vector, wanted, start, at)
    proof copies_line_up(out, before[..at] + vector, vector, wanted, start, at + step)
    at += 2 * step
    if at >= end { return end }
  }
}

inline fn add_two_vectors(edit out: [u8], at: Size, step: Size, vector: [u8; vector_bytes]) {
  claim at + step + vector_bytes <= out.size and start_alike(out, old out, at)
  claim every place in at..at + min(step, vector_bytes) { out[place] == vector[place - at] }
  claim appears_at(out, vector, at + step)

  edit room = out[at..at + step + vector_bytes]
  for k in 0..vector_bytes { room[k] = vector[k] }
  for k in 0..vector_bytes { room[step + k] = vector[k] }
}

test "a run is its figure's text, over and over" (figure: Figure, count: u8) {
  var all = Figures(), out = List<u8>.filled(256 * max_cell_bytes + buffer.slack, 0)
  all.make_room(1)
  cell = all.add_if(true, figure)
  end = Palette.of(all).write_run(cell, count, edit out, 0)
  expect out[..end] == (if figure == blank { "," } else { ",{figure}" }).repeat(count)
}
