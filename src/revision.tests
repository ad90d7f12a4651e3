// Returns the revision that each figure made, and the total.
fn amounts(estimates: [(Figure, BaseCode)]) -> (List<i128?>, i128?) {
  var history = History(), found = List<i128?>()
  for index, (figure, base) in estimates {
    found.push(history.add(Estimate { figure, base }, index, false)?.amount())
  }

  (found, history.total_revision()?.amount())
}

test "a change of base isn't a revision, but the changes on each side of it are" {
  expect amounts([(100, 2015), (101, 2015), (50, 2020), (53, 2020)]) == ([none, 1, none, 3], 1)
}

test "going back to an earlier base is a change of base too" {
  expect amounts([(100, 2015), (50, 2020), (104, 2015), (105, 2015)])
    == ([none, none, none, 1], none)
}
