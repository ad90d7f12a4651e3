// Returns the revision at each age, and the total.
fn amounts(figures: List<Cell>, bases: List<Base>) -> (List<i128?>, i128?) {
  history = History { figures, bases }
  by_age = List.filled_by(figures.size, index => history.revision_at(index)?.amount())
  (by_age, history.total_revision()?.amount())
}

test "a revision spans a skipped edition" {
  expect amounts([blank, 10, 12, blank, 11, 11], List<Base>.filled(6, none))
    == ([none, none, 2, none, -1, 0], 1)
}

test "a change of base isn't a revision, but the changes on each side of it are" {
  expect amounts([100, 101, 50, 53], [2015, 2015, 2020, 2020]) == ([none, 1, none, 3], 1)
}

test "a change of base isn't a revision even if the edition that made it left the figure out" {
  expect amounts([100, blank, 50], [2015, 2020, 2020]) == ([none, none, none], none)
}

test "going back to an earlier base is a change of base too" {
  expect amounts([100, 50, 104], [2015, 2020, 2015]) == ([none, none, none], none)
}

test "the largest revision is exact" {
  expect amounts([-Int.max_value(), Int.max_value()], [none, none]).1 == 2 * i128(Int.max_value())
}
