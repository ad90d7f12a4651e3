// Transposes four rows of four cells in vector registers. With AVX2 a tile takes four loads, eight
// shuffles and four stores.
import ./grid { Cell }

pub const side = 4

pub type Lanes = [Cell; side]
pub type Tile = [Lanes; side]

pub inline fn load(cells: [Cell], at: Int) -> Lanes {
  require 0 <= at <= cells.size - side
  claim every k in 0..side { result[k] == cells[at + k] }

  var lanes = [0; side]
  for k in 0..side { lanes[k] = cells[at + k] }
  lanes
}

pub inline fn store(edit cells: [Cell], at: Int, lanes: Lanes) {
  require 0 <= at <= cells.size - side
  claim every i in 0..cells.size {
    cells[i] == if at <= i < at + side { lanes[i - at] } else { (old cells)[i] }
  }

  for k in 0..side { cells[at + k] = lanes[k] }
}

// Each of these is one instruction.
inline fn even_lanes(a: Lanes, b: Lanes) -> Lanes { [a[0], b[0], a[2], b[2]] }
inline fn odd_lanes(a: Lanes, b: Lanes) -> Lanes { [a[1], b[1], a[3], b[3]] }
inline fn low_halves(a: Lanes, b: Lanes) -> Lanes { [a[0], a[1], b[0], b[1]] }
inline fn high_halves(a: Lanes, b: Lanes) -> Lanes { [a[2], a[3], b[2], b[3]] }

pub inline fn transposed(rows: Tile) -> Tile {
  claim every i in 0..side {
    every j in 0..side { result[i][j] == rows[j][i] }
  }

  top_even = even_lanes(rows[0], rows[1])
  top_odd = odd_lanes(rows[0], rows[1])
  bottom_even = even_lanes(rows[2], rows[3])
  bottom_odd = odd_lanes(rows[2], rows[3])
  [
    low_halves(top_even, bottom_even),
    low_halves(top_odd, bottom_odd),
    high_halves(top_even, bottom_even),
    high_halves(top_odd, bottom_odd),
  ]
}

expect transposed([[0, 1, 2, 3], [4, 5, 6, 7], [8, 9, 10, 11], [12, 13, 14, 15]])
  == [[0, 4, 8, 12], [1, 5, 9, 13], [2, 6, 10, 14], [3, 7, 11, 15]]
