import random
import ./grid { Cell, empty }

type Side = Int where 0 <= it <= 40
type Shape = full | triangle | band | sparse

fn span_of(start: Side, size: Side) -> Months { Span { start, end: start + size } }

// Nearly every figure is different, so that one in the wrong place is noticed.
fn sample(months: Months, periods: Months, shape: Shape, seed: u64) -> Grid {
  var rng = random.new(seed), cells = List<Cell>()
  for month in months.start..months.end {
    for period in periods.start..periods.end {
      is_filled = match shape {
        :full => true
        :triangle => period < month
        :band => 2 <= month - period < 11
        :sparse => rng.below(4) == 0
      }

      figure = if rng.below(30) == 0 { u32.max_value() } else { u32(1 + month * 100 + period) }
      cells.push(if is_filled { figure } else { empty })
    }
  }

  Grid { rows: months, columns: periods, cells }
}

fn check_both_ways(editions: Grid) {
  sheared = shear(editions)
  expect sheared.rows == editions.columns

  var plain = List<Cell>()
  for period in sheared.rows.start..sheared.rows.end {
    for age in sheared.columns.start..sheared.columns.end {
      plain.push(editions.at(period + age, period))
    }
  }

  expect sheared.cells == plain
  expect round_trip(editions) == editions
}

test "a skipped edition leaves an empty diagonal" {
  editions = Grid {
    rows: span_of(1, 3),
    columns: span_of(0, 3),
    cells: [10, empty, empty, empty, empty, empty, 11, 20, 30],
  }

  expect shear(editions) == Grid {
    rows: span_of(0, 3),
    columns: Span { start: -1, end: 4 },
    cells: [0, 0, 10, 0, 11, 0, 0, 0, 20, 0, 0, 0, 30, 0, 0],
  }
}

test "any table is lined up by age, and restored" (
  months: (Side, Side),
  periods: (Side, Side),
  shape: Shape,
  seed: u64,
) {
  check_both_ways(sample(span_of(months.0, months.1), span_of(periods.0, periods.1), shape, seed))
}

test "tables of every small size are lined up by age, and restored" {
  shape = each(Shape.all)
  for months in 0..=18 {
    for periods in 0..=18 {
      check_both_ways(sample(span_of(3, months), span_of(0, periods), shape, 1))
    }
  }
}
