// Which of many series lean, by Benjamini and Hochberg's rule. The arithmetic is exact, since a
// p-value such as 0.125 can be just on a threshold such as 0.15 × 5 / 6.
import big { Nat }
import decimal
import ./lean { Chance, Significance }

// A significance as the decimal that was written, which is `digits / 10^places`.
pub type Threshold { digits: Nat, places: Size }

pub const usual_threshold = Threshold { digits: Nat { limbs: [5] }, places: 2 }

pub Threshold is FromText {
  misfit = "must be a number between 0 and 1"

  fn read(text: Str) -> Threshold? {
    _ = try Significance.of(try text.to_float())
    (digits, scale) = (try decimal.split(text)).significant()
    Threshold { digits: try Nat.parse_decimal(digits, digits.size), places: -scale }
  }
}

pub Threshold is Shown {
  fn text(self) -> Text { "0.{@digits.decimal().pad_start(@places, '0')}" }
}

// The least k for which a p-value is at most significance × k / m, or m + 1 if that's more.
fn least_rank(p: Chance, m: Size, numerator: Nat, denominator: Nat) -> Size {
  scaled = p.tail.mul(Nat.from_u64(u64(m))).mul(denominator)
  found = scaled.div_rem(numerator.shl(p.bits)) else panic("a significance isn't 0")
  if found.quotient.to_u64() is some(whole) and whole <= u64(m) {
    Int(whole) + Int(not found.remainder.is_zero())
  } else {
    m + 1
  }
}

// The largest k such that k of the ranks are at most k. That's the largest for which the kth
// smallest p-value is within its threshold, and it's found with no need to sort them.
fn cutoff(ranks: [Size?], m: Size) -> Size {
  var counts = List.filled(m + 2, 0)
  for rank in ranks {
    if rank is some(least) { counts[least] += 1 }
  }

  var largest = 0, within = 0
  for k in 0..m + 1 {
    within += counts[k]
    if within >= k { largest = k }
  }

  largest
}

// Whether each series leans. One with no p-value doesn't, and isn't counted.
pub fn flags(chances: [Chance?], significance: Threshold) -> List<Bool> {
  m = chances.count(chance => chance is not none)
  denominator = Nat.from_u64(10).pow(significance.places)
  ranks = chances.map(chance => chance.map(p => least_rank(p, m, significance.digits, denominator)))
  k = cutoff(ranks, m)
  ranks.map(rank => rank is some(least) and least <= k)
}
