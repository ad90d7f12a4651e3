import ./revision { Estimate }

fn tally_of(before: Int, afters: [Int]) -> Tally {
  var tally = Tally()
  for after in afters {
    found = Revision.between(
      Estimate { figure: before, base: 2020 },
      Estimate { figure: after, base: 2020 },
    )
    tally.add(found else panic("both are figures"))
  }

  tally
}

test "the statistics of a few revisions" {
  var tally = tally_of(-200, [-193, -197, -201])
  tally.add_unchanged(Level { count: 1, total: 100 })
  found = tally.statistics() else panic("there are revisions")
  expect (found.count, found.up, found.down) == (4, 2, 1)
  expect (found.median.units, found.mean.units, found.mean_size.units) == (150, 225, 275)
  expect found.relative_size?.units == 157
}

test "the largest revisions add up exactly" {
  most = Int.max_value()
  found = tally_of(most, [-most, -most, -most]).statistics()
  expect each(found?.mean, found?.median)?.units == -200 * i128(most)
}

test "the median is that of the sorted revisions" (small: List<i32>, large: u32, unchanged: u8) {
  amounts = small.map(amount => Int(amount)).repeat(each(1, 9)) + [Int(large)]
  var tally = tally_of(0, amounts)
  tally.add_unchanged(Level { count: unchanged % 4 })
  all = (amounts + List.filled(unchanged % 4, 0)).sorted()
  expect tally.statistics()?.median.units == 50 * (all[(all.size - 1) / 2] + all[all.size / 2])
}
