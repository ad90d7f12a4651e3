import random
import ./buffer { slack }

test count_in {
  ""               => 0
  `,,`             => 2
  `,"1,000",`      => 2
  `, "1,"",2" x,3` => 2
  `,5",6",7`       => 3
  `,1,"2`          => 2
  `,1,"2a,3`       => none
}

test "a row is only skipped if it has the right number of cells" (seed: u64) {
  var rng = random.new(seed)
  for _ in 0..20 {
    parts = [",", ",", "12", ",\"12\"", ",\"\"", "1234567890123456", "\""]
    var row = ""
    for _ in 0..rng.below(60) { row.add(parts[rng.below(parts.size - rng.below(2))]) }
    text = concat([row, "\n\",", " ".repeat(slack)])
    count = row.count(",") + [0, 0, 1][rng.below(3)]
    hides_none = row.split(',').list().reversed()[1..].all(cell => cell.count("\"") % 2 == 0)
    if skip_plain_row(text, 0, count) is some(next_line) {
      expect next_line == row.size + 1 and count_in(row) == count
    } else {
      expect count != row.count(",") or not hides_none
    }
  }
}
