import time { Date }
import ./edition { Base }
import ./figures { blank }

fn units(earlier: Figure, figure: Figure) -> i128? { rate(earlier, figure)?.units }

test units {
  1000, 1010         => 100
  1020, 1019         => -10
  20_000, 20_001     => 1
  20_000, 19_999     => -1
  20_001, 20_002     => 0
  1_000_000, 999_960 => 0
}

test "the largest rates are exact" {
  most = Int.max_value()
  expect units(1, most) == 10_000 * i128(most - 1)
  expect units(most, 1) == -10_000
}

test "there's no rate unless both figures are above zero" {
  (bad, other) = (each(0, -5, blank), each(5, 0, -5, blank))
  expect rate(bad, other) is none and rate(other, bad) is none
}

fn reading(base: Base, rate: i128?) -> Reading {
  Reading {
    edition: Edition { date: Date { year: 2024, month: 3, day: 15 }, base },
    rate: rate.map(units => Hundredths { units }),
  }
}

fn status_of(first: Reading, later: Reading?) -> Status {
  Study { period: 0, first, later }.status()
}

test "a period has the first status that fits" {
  expect status_of(reading(2015, none), none) == :pending
  expect status_of(reading(2015, none), reading(2020, 5)) == :rebased
  expect status_of(reading(2015, 4), reading(2020, 5)) == :rebased
  expect status_of(reading(2015, none), reading(2015, 5)) == :no_rate
  expect status_of(reading(2015, 4), reading(2015, none)) == :no_rate
  expect status_of(reading(none, 4), reading(none, -5)) is :compared(rates)
    and rates.revision().units == -9
}

test "a rate of zero is never reversed" {
  (first, later) = (each(-1, 0, 1), each(-1, 0, 1))
  rates = Comparison { first: Hundredths { units: first }, later: Hundredths { units: later } }
  expect rates.is_reversed() == (first * later == -1)
}
