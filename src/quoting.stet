// Where a cell ends, given that quotes can hide commas. There are three rules, which agree on any
// row that can be read in full. They're meant to differ on a bad one:
//
// - `end_of_cells` heeds every quote. It's for cells that go to the CSV reader next, which refuses
//   a stray quote wherever the cut falls, and for guesses that only affect speed.
// - `after_cell` only heeds the quotes that open a cell. It's for a row that an option leaves out,
//   whose mistakes are forgiven, so that a stray quote can't hide its date or change its count.
// - The readers of figures heed none, since no figure has a comma in it. `figures.problem` does the
//   same, so that its message is about the cells that they saw.

// Where the first `count` cells of a line end.
pub fn end_of_cells(line: [u8], count: Size) -> Size {
  var commas = 0, is_quoted = false
  for at, byte in line {
    if byte == '"' { is_quoted = not is_quoted }
    if byte == ',' and not is_quoted { commas += 1 }
    if commas == count { return at }
  }

  line.size
}

// What follows the first of these cells: the next one's comma and the rest, or else nothing.
// Returns none if a comma follows a quote that's never closed, since it may or may not end the
// cell.
pub fn after_cell(cells: [u8]) -> [u8]? {
  var rest = cells.trim_start()

  // A quote that's doubled closes one quoted stretch, and opens the next.
  while rest.strip_prefix("\"") is some(quoted) {
    rest = quoted.cut('"').1 else return if quoted.has(',') { none } else { "".bytes }
  }

  rest[rest.find_or_end(',')..]
}
