import random
import ./buffer { slack }

fn padded(row: Str) -> List<u8> { concat([row, "\n", ",".repeat(slack)]) }

fn read_rows(rows: [Str], width: Size) -> List<Change?> {
  var reader = Reader(), cells = List.filled(width, 0)
  rows.map(row => reader.read(padded(row), 0, Span { start: 0, end: width }, edit cells))
}

test "only the cells from the first change on are read" {
  expect read_rows([",1,2,3,", ",1,25,3,4"], 4)[1]
    == Change { kept: 1, periods: Span { start: 1, end: 4 }, next_line: 10 }
}

test "a row is refused for a cell too many, too few or not an integer" {
  expect read_rows([",1,2,3", each(",1,2", ",1,2,3,", ",1,2,3.5", ",1,,,", "")], 3)[1] is none
}

test "a row keeps nothing from one whose columns started earlier" {
  var reader = Reader(), cells = [0, 0]
  _ = reader.read(padded(",1,2"), 0, Span { start: 0, end: 2 }, edit cells)
  expect reader.read(padded(",1,2"), 0, Span { start: 1, end: 3 }, edit cells)?.kept == 0
}

test "the changes add up to each row" (seed: u64) {
  var rng = random.new(seed)
  width = 1 + rng.below(150)
  var reader = Reader(), cells = List.filled(width, 99)
  var row = List.filled(width, blank), rebuilt = List.filled(width, blank)
  for _ in 0..30 {
    from = rng.below(width)
    figure = if rng.below(2) == 0 { blank } else { rng.below(10.pow(rng.below(19))) - 5 }
    row[from..].first_items(1 + rng.below(width)).fill(figure)

    text = padded(row.map(cell => if cell == blank { "," } else { ",{cell}" }).join(""))
    change = reader.read(text, 0, Span { start: 0, end: width }, edit cells) else panic("refused")
    Span { start, end } = change.periods
    rebuilt[change.kept..].fill(blank)
    rebuilt[start..end].copy_from(cells[start..end])
    expect rebuilt == row
    expect reader.filled.start == (row.find_where(cell => cell != blank) else 0)
    expect reader.filled.end - 1 == (row.find_last_where(cell => cell != blank) else -1)
  }
}
