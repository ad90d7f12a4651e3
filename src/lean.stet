// Whether first estimates are revised one way more often than chance explains.
//
// This is a sign test. It ignores the revisions' sizes, so one wild month can't decide it, and it
// doesn't matter that each base year has its own units.
import big { Nat }

// First estimates that lean low are usually revised up.
pub type Lean = low | high

pub type Significance = F64 where 0.0 < it < 1.0, "has to be between 0 and 1"

pub fn judge(up: Size, down: Size, significance: Significance) -> Lean? {
  claim if result == :low { up > down }
  claim if result == :high { down > up }

  if up == down or quick_p_value(up, down, significance) > significance { return none }
  if up > down { :low } else { :high }
}

// The chance that tosses of a fair coin are split at least this unevenly, either way.
pub fn p_value(up: Size, down: Size) -> F64 {
  if up == down { return 1.0 }

  tosses = up + down
  var ways = Nat.from_u64(1), tail = Nat.zero()  // `ways` is `tosses` choose `heads`.
  for heads in 0..=min(up, down) {
    tail = tail.add(ways)
    product = ways.mul(Nat.from_u64(u64(tosses - heads)))
    ways = product.div_rem(Nat.from_u64(u64(heads + 1)))?.quotient else panic("it isn't zero")
  }

  half_of_outcomes = Nat.from_u64(1).shl(tosses - 1)
  tail.to_integer().divide_to_float(half_of_outcomes.to_integer()) else panic("it's at most 1")
}

// Floats can count the outcomes of this many tosses, with a relative error well under `tolerance`.
const max_float_tosses = 1000
const tolerance = 1e-10

// Returns `p_value`, or an estimate that's on the same side of `significance`, and of every number
// that matters for showing it to four places.
pub fn quick_p_value(up: Size, down: Size, significance: Significance) -> F64 {
  if (up - down).abs() <= 1 { return 1.0 }
  tosses = up + down
  if tosses > max_float_tosses { return p_value(up, down) }

  var ways = 1.0, tail = 0.0
  for heads in 0..=min(up, down) {
    tail += ways
    ways *= F64(tosses - heads) / F64(heads + 1)
  }

  estimate = tail / 2.0.powi(tosses - 1)
  nearest_half_place = (estimate * 20_000.0).round() / 20_000.0
  is_close =
    [significance, nearest_half_place].any(edge => (estimate - edge).abs() < tolerance * estimate)
  if is_close { p_value(up, down) } else { estimate }
}

test "the estimate decides as the exact value does" (up: u8, down: u8) {
  offset = each(0, 260)
  exact = p_value(offset + up, offset + down)
  significance = Significance.of(each(exact, 0.05)) else 0.5
  quick = quick_p_value(offset + up, offset + down, significance)
  expect (quick.to_fixed(4), quick < 0.0001) == (exact.to_fixed(4), exact < 0.0001)
  expect (quick > significance) == (exact > significance)
}

expect p_value(0, 0) == 1.0
expect p_value(3, 2) == 1.0
expect p_value(5, 0) == 0.0625
expect p_value(2, 8) == 0.109375
expect p_value(0, 2000) == 0.0
expect p_value(60, 40).to_fixed(6) == "0.056888"

test judge {
  5, 0, 0.05   => none
  6, 0, 0.05   => :low
  0, 6, 0.05   => :high
  5, 0, 0.0625 => :low
  60, 40, 0.05 => none
  61, 39, 0.05 => :low
}
