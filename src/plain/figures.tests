import random

fn parsed(text: [u8], count: Size) -> List<Cell> {
  var cells = List.filled(count, 99)
  parse(text, edit cells)
  cells
}

test "figures and blanks, as other programs write them" {
  expect parsed(`,5,,-7,"8", 9 ,+1,007,NA,#N/A,""`, 10)
    == [5, blank, -7, 8, 9, 1, 7, blank, blank, blank]
  expect parsed("", 0) == []
}

test "a row with a cell too many or too few is refused" {
  expect parsed(",1,2", each(1, 3)) fails :wrong_count(2)
}

test "what isn't an integer is refused, wherever it falls in a vector" {
  bad = each("1.5", "-", "--1", "1e3", "1 2", "/", ":", "9223372036854775808", "{blank}")
  for before in 0..70 {
    text = ",".repeat(before) + ",{bad}" + ",1".repeat(20)
    expect parsed(text, before + 21) fails Problem.not_an_integer(before)
  }
}

test "the fast path agrees with the plain one, whatever byte is in each place" {
  size = each(1..=9)
  for place in 0..size {
    for byte in 0..256 {
      var text = copy "9081726354,".bytes
      text[place] = u8(byte)
      expect parse_cell_at(text, 0, size) == parse_cell(text[..size])
    }
  }
}

test "any cells read back as they were written" (cells: List<Cell>) {
  expect parsed(format(cells), cells.size) == cells
}

test "a long row reads back, with figures of every length and runs of blanks" (seed: u64) {
  var rng = random.new(seed), cells: List<Cell> = [Int.max_value(), -Int.max_value()]
  for _ in 0..100 {
    if rng.below(10) == 0 { cells.grow_by(rng.below(200), blank) }
    cells.push(rng.below(10.pow(rng.below(19))) * (1 - 2 * rng.below(2)))
  }

  cells.grow_by(rng.below(200), blank)
  expect parsed(format(cells), cells.size) == cells
}
