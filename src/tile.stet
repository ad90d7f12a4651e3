// Transposes eight rows of eight cells in vector registers. With AVX2 a tile takes eight loads, 24
// shuffles and eight stores.
import ./grid { Cell }

pub const side = 8

pub type Lanes = [Cell; side]
pub type Tile = [Lanes; side]

pub inline fn load(cells: [Cell], at: Int) -> Lanes {
  require 0 <= at <= cells.size - side
  claim every k in 0..side { result[k] == cells[at + k] }

  var lanes = [u32(0); side]
  for k in 0..side { lanes[k] = cells[at + k] }
  lanes
}

pub inline fn store(edit cells: [Cell], at: Int, lanes: Lanes) {
  require 0 <= at <= cells.size - side
  claim every i in 0..cells.size {
    cells[i] == if at <= i < at + side { lanes[i - at] } else { (old cells)[i] }
  }

  for k in 0..side { cells[at + k] = lanes[k] }
}

// Each of these is one instruction.
inline fn low_lanes(a: Lanes, b: Lanes) -> Lanes {
  [a[0], b[0], a[1], b[1], a[4], b[4], a[5], b[5]]
}

inline fn high_lanes(a: Lanes, b: Lanes) -> Lanes {
  [a[2], b[2], a[3], b[3], a[6], b[6], a[7], b[7]]
}

inline fn low_pairs(a: Lanes, b: Lanes) -> Lanes {
  [a[0], a[1], b[0], b[1], a[4], a[5], b[4], b[5]]
}

inline fn high_pairs(a: Lanes, b: Lanes) -> Lanes {
  [a[2], a[3], b[2], b[3], a[6], a[7], b[6], b[7]]
}

inline fn low_halves(a: Lanes, b: Lanes) -> Lanes {
  [a[0], a[1], a[2], a[3], b[0], b[1], b[2], b[3]]
}

inline fn high_halves(a: Lanes, b: Lanes) -> Lanes {
  [a[4], a[5], a[6], a[7], b[4], b[5], b[6], b[7]]
}

// Transposes the left and right halves of four rows separately.
inline fn transposed_halves(a: Lanes, b: Lanes, c: Lanes, d: Lanes) -> [Lanes; 4] {
  (top_low, top_high) = (low_lanes(a, b), high_lanes(a, b))
  (bottom_low, bottom_high) = (low_lanes(c, d), high_lanes(c, d))
  [
    low_pairs(top_low, bottom_low),
    high_pairs(top_low, bottom_low),
    low_pairs(top_high, bottom_high),
    high_pairs(top_high, bottom_high),
  ]
}

pub inline fn transposed(rows: Tile) -> Tile {
  claim every i in 0..side {
    every j in 0..side { result[i][j] == rows[j][i] }
  }

  top = transposed_halves(rows[0], rows[1], rows[2], rows[3])
  bottom = transposed_halves(rows[4], rows[5], rows[6], rows[7])
  [
    low_halves(top[0], bottom[0]),
    low_halves(top[1], bottom[1]),
    low_halves(top[2], bottom[2]),
    low_halves(top[3], bottom[3]),
    high_halves(top[0], bottom[0]),
    high_halves(top[1], bottom[1]),
    high_halves(top[2], bottom[2]),
    high_halves(top[3], bottom[3]),
  ]
}

test "each cell changes places with its mirror image" (rows: Tile) {
  columns = transposed(rows)
  for cell in 0..side * side {
    expect columns[cell / side][cell % side] == rows[cell % side][cell / side]
  }
}
