// What follows a line's first cell, by `end_of_cells` and by `after_cell`.
fn rests(line: Str) -> (Text, Text?) {
  (line[end_of_cells(line, 1)..], after_cell(line).map(rest => rest.utf8_lossy()))
}

test rests {
  `a,b`          => (",b", ",b")
  `a`            => ("", "")
  ` "a,""b," ,c` => (",c", ",c")
  `5",6",7`      => (",7", `,6",7`)
  `"a"x",b`      => ("", ",b")
  `"a`           => ("", "")
  `"a,""b`       => ("", "")
  `"a,b`         => ("", none)
}
