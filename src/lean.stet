// Whether first estimates are revised one way more often than chance explains.
//
// This is a sign test. It ignores the revisions' sizes, so one wild month can't decide it, and it
// doesn't matter that each base year has its own units.
import big { Nat }
import ./significance { FloatSignificance }

// First estimates that lean low are usually revised up.
pub type Lean = low | high

// The only way that a series could lean, which is the way that most of its revisions point.
pub fn Lean.of(up: Size, down: Size) -> Lean? {
  if up > down { :low } else if down > up { :high } else { none }
}

pub fn judge(up: Size, down: Size, significance: FloatSignificance) -> Lean? {
  claim if result == :low { up > down }
  claim if result == :high { down > up }

  // An uneven split is flagged exactly when its p-value isn't above the significance.
  claim (result is none) == (up == down or quick_p_value(up, down, significance) > significance)

  way = try Lean.of(up, down)
  if quick_p_value(up, down, significance) > significance { none } else { way }
}

// How many outcomes of some tosses have exactly this many heads, by Pascal's triangle.
spec fn outcomes(tosses: Int, heads: Int) -> Int {
  decreases tosses

  if heads < 0 or heads > tosses { return 0 }
  if tosses == 0 {
    1
  } else {
    outcomes(tosses - 1, heads - 1) + outcomes(tosses - 1, heads)
  }
}

proof fn one_more_head(tosses: Int, heads: Int) {
  require tosses >= 0
  decreases tosses
  claim outcomes(tosses, heads + 1) * (heads + 1) == outcomes(tosses, heads) * (tosses - heads)

  if tosses > 0 {
    one_more_head(tosses - 1, heads)
    one_more_head(tosses - 1, heads - 1)
  }
}

fn outcomes_up_to(tosses: Size, most_heads: Size) -> Nat {
  require most_heads <= tosses
  claim result.value() == range_list(0, most_heads + 1).sum(heads => outcomes(tosses, heads))

  var ways = Nat.from_u64(1), tail = Nat.zero()
  for heads in 0..most_heads + 1 {
    invariant ways.value() == outcomes(tosses, heads)

    proof one_more_head(tosses, heads)
    tail = tail.add(ways)
    product = ways.mul(Nat.from_u64(u64(tosses - heads)))
    ways = product.div_rem(Nat.from_u64(u64(heads + 1)))?.quotient else panic("it isn't zero")
  }

  tail
}

// A p-value, which is the chance that tosses of a fair coin are split at least this unevenly,
// either way. It's the exact fraction `tail / 2^bits`.
pub data Chance { tail: Nat, bits: Size }

pub spec fn Chance.is_sign_test(self, up: Int, down: Int) -> Bool {
  if up == down { return @tail.value() == 1 and @bits == 0 }
  @tail.value() == range_list(0, min(up, down) + 1).sum(heads => outcomes(up + down, heads))
    and @bits == up + down - 1
}

// Returns none if nothing went up or down.
pub fn Chance.of(up: Size, down: Size) -> Chance? {
  claim (result is none) == (up + down == 0)
  claim if result is some(p) { p.is_sign_test(up, down) }

  if up + down == 0 { return none }
  if up == down { return Chance { tail: Nat.from_u64(1), bits: 0 } }
  Chance { tail: outcomes_up_to(up + down, min(up, down)), bits: up + down - 1 }
}

// The library rounds the exact fraction once.
fn Chance.to_float(self) -> F64 {
  claim before big.Integer.divide_to_float(tail, whole) {
    tail.value() == @tail.value() and whole.value() == big.power(2, @bits)
  }

  whole = Nat.from_u64(1).shl(@bits)
  @tail.to_integer().divide_to_float(whole.to_integer()) else panic("it's at most 1")
}

// The p-value as the nearest float. It's 1 if nothing went up or down.
pub fn p_value(up: Size, down: Size) -> F64 {
  claim before Chance.to_float(p) { p.is_sign_test(up, down) }

  Chance.of(up, down)?.to_float() else 1.0
}

// A half goes up.
pub fn Chance.millionths(self) -> Int {
  spec whole = big.power(2, @bits)
  claim -whole < 2 * (result * whole - 1_000_000 * @tail.value()) <= whole

  halves = @tail.mul(Nat.from_u64(2_000_000)).shr(@bits).to_u64() else panic("it's at most 1")
  (Int(halves) + 1) / 2
}

// Floats can count the outcomes of this many tosses, with a relative error well under `tolerance`.
const max_float_tosses = 1000
const tolerance = 1e-10

// Returns `p_value`, or an estimate that's on the same side of `significance`, and of every number
// that matters for showing it to four places.
pub fn quick_p_value(up: Size, down: Size, significance: FloatSignificance) -> F64 {
  if (up - down).abs() <= 1 { return 1.0 }
  tosses = up + down
  if tosses > max_float_tosses { return p_value(up, down) }

  var ways = 1.0, tail = 0.0
  for heads in 0..=min(up, down) {
    tail += ways
    ways *= F64(tosses - heads) / F64(heads + 1)
  }

  estimate = tail / 2.0.powi(tosses - 1)
  nearest_half_place = (estimate * 20_000.0).round() / 20_000.0
  is_close =
    [significance, nearest_half_place].any(edge => (estimate - edge).abs() < tolerance * estimate)
  if is_close { p_value(up, down) } else { estimate }
}
