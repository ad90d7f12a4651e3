import ./history { History }

fn tally_of(before: Int, afters: [Int]) -> Tally {
  var tally = Tally()
  for after in afters {
    revision = History { figures: [before, after], bases: [none, none] }.revision_at(1)
    tally.add(revision else panic("both are figures"))
  }

  tally
}

test "the statistics of a few revisions" {
  var tally = tally_of(-200, [-200, -197, -201])
  tally.merge(tally_of(100, [107]))
  expect (tally.count, tally.up(), tally.down()) == (4, 2, 1)
  expect tally.median().signed_text() == "+1.50"
  expect tally.mean().signed_text() == "+2.25"
  expect tally.mean_size().text() == "2.75"
  expect tally.relative_size()?.text() == "1.57"
}

test "a figure of zero has no relative revision" { expect tally_of(0, [5]).relative_size() is none }

test "the largest revisions add up exactly" {
  most = Int.max_value()
  tally = tally_of(most, [-most, -most, -most])
  expect each(tally.mean(), tally.median()).signed_text() == "-18446744073709551614.00"
}

type Small = Int where -2 <= it <= 2

test "the median is that of the sorted revisions" (first: Small, rest: List<Small>) {
  amounts = (rest.map(each => Int(each)) + [first]).sorted()
  expect tally_of(0, amounts.reversed()).median().units
    == 50 * (amounts[(amounts.size - 1) / 2] + amounts[amounts.size / 2])
}

test "a half is rounded away from zero, and zero has no sign" {
  expect Hundredths.of_ratio(-1, 200).signed_text() == "-0.01"
  expect Hundredths.of_ratio(each(-1, 1), 201).signed_text() == "0.00"
}
