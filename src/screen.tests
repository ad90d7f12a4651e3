import random
import ./model

fn flags_of(splits: [(Size, Size)], significance: Str) -> List<Bool> {
  threshold = ExactSignificance.read(significance) else panic("it's between 0 and 1")
  flags(splits.map(((up, down)) => Chance.of(up, down)), threshold)
}

test "a p-value that's just on its threshold leans, whatever floats would say" {
  // Each p-value is 0.125 or 1.
  (on, under, leaning, others) = each(
    ("0.15", "0.14999999999999999999", 5, 1),
    ("0.175", "0.17499999999999999999", 5, 2),
    ("0.3", "0.29999999999999999999", 5, 7),
    ("0.725", "0.72499999999999999999", 5, 24),
  )
  splits = List<(Size, Size)>.filled(leaning, (4, 0)) + List<(Size, Size)>.filled(others, (1, 1))
  expect flags_of(splits, on) == List.filled(leaning, true) + List.filled(others, false)
  expect not flags_of(splits, under).has(true)
}

test "a series can lean because of those with larger p-values" {
  expect flags_of([(5, 0), (1, 1)], "0.1") == [false, false]
  expect flags_of([(5, 0), (0, 5)], "0.1") == [true, true]
}

test "a series with no p-value isn't counted" {
  expect flags_of([(0, 0), (6, 0), (0, 0)], "0.05") == [false, true, false]
  expect flags_of([(0, 0)], "0.99") == [false]
}

test "p-values that are too small for a float still lean" {
  expect flags_of([(1200, 0), (0, 1075), (1060, 0)], "1e-320") == [true, true, false]
}

test "the flags agree with the model" (seed: u64) {
  var rng = random.new(seed)
  most = [3, 8, 26][rng.below(3)]
  splits = List<(Size, Size)>.filled_by(rng.below(25), _ => {
    (rng.below(most), rng.below(most) * rng.below(2))
  })

  thousandths = [1 + rng.below(999), 25 * (1 + rng.below(39))][rng.below(2)]
  expect flags_of(splits, "{thousandths}e-3") == model.leaning(splits, thousandths)
}
