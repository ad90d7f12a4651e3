import random
import ./buffer { slack }

fn read_back(row: Str, width: Size) -> List<Figure>? {
  var log = Log(), reach = List<u16>.filled(width, 0), cells = List.filled(width, blank)
  var scratch = List<u16>.filled(breaks.capacity, 0)
  heading = Heading { period: 5, row: 9, first_age: -6 }
  text = concat([row, "\n", ",".repeat(slack)])
  next_line = try log.read(heading, text, 0, edit reach, edit scratch)
  expect next_line == row.size + 1
  _ = log.read(heading.next(), text, 0, edit reach, edit scratch)
  log.shrink()

  rows = log.rows()
  expect rows.map(each => each.heading) == [heading, heading.next()]
  rows[1].each_run(run => cells[run.start..run.end].fill(run.figure))
  cells
}

test "a figure isn't taken for a copy of one that it begins with" {
  expect read_back(",1,1,12,1,,1,NA,NA,1\r", 9) == [1, 1, 12, 1, blank, 1, blank, blank, 1]
}

test "a row is refused for a cell too many, too few or not an integer" {
  expect read_back(each(",1,1", ",1,1,1,1", ",,,,", ",1,1,1.5", ""), 3) is none
}

test "the next line isn't taken for a copy of a row's last cell" {
  expect read_back(",1,5\n5", 3) is none
}

test "runs and gaps of any length read back" (seed: u64) {
  var rng = random.new(seed), cells: List<Figure> = [Int.max_value(), -Int.max_value()]
  for _ in 0..12 {
    figure = if rng.below(3) == 0 { blank } else { rng.below(10.pow(rng.below(19))) - 5 }
    cells.grow_by(rng.below([3, 3, 20, 20, 600, 2 * max_gap][rng.below(6)]), figure)
  }

  row = cells.map(cell => if cell == blank { "," } else { ",{cell}" }).join("")
  expect read_back(row, cells.size) == cells
}

test "short runs of similar cells read back, wherever they fall in a vector" (seed: u64) {
  var rng = random.new(seed), cells = List<Figure>()
  usual = [1, 11, 111, 1_111_111][rng.below(4)]
  for _ in 0..60 {
    odd = [blank, usual / 10, usual * 10 + 1, -usual][rng.below(4)]
    cells.grow_by(1 + rng.below(12), if rng.below(25) == 0 { odd } else { usual + rng.below(2) })
    if rng.below(3) == 0 { cells.push(blank) }
  }

  row = cells.map(cell => if cell == blank { "," } else { ",{cell}" }).join("")
  expect read_back(row, cells.size) == cells
}
