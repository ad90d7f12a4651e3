import ./schedule { Entry }
import ./series { Series }
import ./sheets { Input }

fn analysis_of(rows: [Str]) -> Analysis {
  header = "series,edition,base,2024-01,2024-02,2024-03,2024-04\n"
  input = Input { name: "in", bytes: concat([header, rows.join("\n")]) }
  Analysis.of(Triangle.of(Series.read(sheets.read(:editions, input).map(row => Entry.parse(row)))))
}

test "after a skipped edition, revisions count at the age of the new figure" {
  found = analysis_of([
    "a,2024-02-15,,10,,,",
    "a,2024-04-15,,11,20,30,",
    "a,2024-05-15,,11,22,34,40",
  ])
  expect found.ages == Span { start: 1, end: 5 }
  expect found.by_age.map(each => (each.count, each.up())) == [(0, 0), (1, 1), (2, 2), (1, 0)]
  expect found.first_estimates.count == 3
}

test "history isn't a first estimate, whether it's in the oldest edition or added later" {
  found = analysis_of([
    "a,2024-04-15,,,20,30,",
    "a,2024-05-15,,10,19,31,40",
    "a,2024-06-15,,9,18,33,42",
  ])
  expect (found.first_estimates.up(), found.first_estimates.down()) == (2, 0)
  expect found.first_estimates.mean().text() == "2.50"
}

test "a series that was only rebased has no revisions" {
  found = analysis_of([
    "a,2024-02-15,2015,10,,,",
    "a,2024-03-15,2015,10,20,,",
    "a,2024-05-15,2020,5,10,15,20",
    "a,2024-06-15,2020,5,10,15,20",
  ])
  expect found.by_age.sum(each => each.count) == 5
  for each in found.by_age + [found.first_estimates] { expect each.up() + each.down() == 0 }
}
