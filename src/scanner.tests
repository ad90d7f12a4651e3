import random
import time { Date }
import ./buffer { slack }

fn scanned(rows: Str, wanted: Selection = Selection {}) -> Scanner {
  var scanner = Scanner(:editions, wanted)
  columns = Span { start: 24_288, end: 24_291 }
  scanner.add_lines(columns, concat([rows, " ".repeat(slack)]), 0, rows.size)
  scanner
}

test "a series has one track, however its labels are written" {
  rows = "a,2024-02-15,,1,,\nb,2024-03-15,2020,,2,\n\n\"a\", 2024-04-15 ,,1,2,\r\n"
  expect scanned(rows).into_tracks().map(each => (each.name, each.editions.count, each.ages))
    == [("a", 2, Span { start: 1, end: 4 }), ("b", 1, Span.only(1))]
}

test "a row that's left out has its labels checked and its cells counted, but not read" {
  wanted = Selection { series: "b" }
  expect scanned("a,2024-02-15,,oops,,\n", wanted).into_tracks().is_empty()
  expect scanned("a,2024-02-15,,oops,,\na,2024-02-30,,1,,\n", wanted).fault?.row == 1
  expect scanned("a,2024-02-15,,oops,,\na,2024-03-15,,1,\n", wanted).fault?.row == 1
}

test "a bad row is still refused unless its date can be read, and is after --as-of" {
  row = each(
    "a,2024-02-15,20x5,1,,",
    ",2024-02-14,,1,,",
    "a,2024-13-15,,1,,",
    "a,2024-03-15x,,1,,",
    "2024-03-15",
    "a,,2024-03-15,1,,",
    "a,\"2024-03-15,,1,,",
    "\"a,2024-03-15,,1,,",
    "\"a,2024-03-15,\",2024-02-15,20x5,1,,",
    "\"a\"\",2024-03-15,\",2024-02-15,20x5,1,,",
  )
  fault = scanned("{row}\n").fault
  expect fault is not none
  expect scanned("{row}\n", Selection { as_of: Date.parse("2024-02-15") }).fault == fault
}

test "a sheared series covers just the months that have figures" (seed: u64) {
  var rng = random.new(seed), scanner = Scanner(:sheared, Selection {}), months = Set<Int>()
  width = [3, 10, 1200][rng.below(3)]
  for _ in 0..1 + rng.below(6) {
    (period, first_age) = (24_288 + rng.below(6), rng.below(6) - 2)
    var cells = List<Text>.filled(width, ",")
    for _ in 0..rng.below(3) {
      start = rng.below([min(width, 4), width][rng.below(2)])
      end = start + 1 + rng.below(width - start)
      cells[start..end].fill(",{rng.below(2)}")
      for column in start..end { months.add(period + first_age + column) }
    }

    row = "a,,,{calendar.month_text(period)}{cells.join("")}\n"
    ages = Span { start: first_age, end: first_age + width }
    scanner.add_lines(ages, concat([row, " ".repeat(slack)]), 0, row.size)
  }

  covered = scanner.into_tracks()[0].covered
    .flat_map(((start, end)) => List.filled_by(end - start, index => start + index))
  expect covered == months.keys().sorted()
}

test "the first fault of the earliest stage is kept" {
  expect scanned("a,May,,1,,\n,2024-02-15,,1,,\nb\n").fault
    == Fault { stage: :labels, row: 1, problem: Problem("the series has no name") }
}
