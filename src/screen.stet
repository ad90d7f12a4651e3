// Which of many series lean, by Benjamini and Hochberg's rule. The arithmetic is exact, since a
// p-value such as 0.125 can be just on a threshold such as 0.15 × 5 / 6.
part proofs/screen

import big { Nat }
import ./lean { Chance }
import ./significance { ExactSignificance }

// Whether there's a p-value, and it's at most significance × k / m.
pub spec fn is_within(chance: Chance?, significance: ExactSignificance, k: Int, m: Int) -> Bool {
  opaque

  chance is some(p)
    and p.tail.value() * m * big.power(10, significance.places)
      <= significance.digits.value() * big.power(2, p.bits) * k
}

// The kth smallest p-value is within its threshold exactly when at least k of them are.
pub spec fn is_passed(chances: [Chance?], significance: ExactSignificance, k: Int, m: Int) -> Bool {
  chances.count(chance => is_within(chance, significance, k, m)) >= k
}

// Whether the flags are on just the p-values that are within the largest threshold that's passed.
pub spec fn are_screened(
  flags: [Bool],
  chances: [Chance?],
  significance: ExactSignificance,
) -> Bool {
  m = chances.count(chance => chance is not none)
  flags.size == chances.size and any k in 0..m + 1 {
    is_passed(chances, significance, k, m)
      and every larger in k + 1..m + 1 { not is_passed(chances, significance, larger, m) }
      and every at in 0..flags.size { flags[at] == is_within(chances[at], significance, k, m) }
  }
}

// The least k for which a p-value is within its threshold, or m + 1 if none up to m will do.
fn least_rank(chance: Chance?, significance: ExactSignificance, m: Size) -> Size {
  claim result <= m + 1
  claim every k in 0..m + 1 { (result <= k) == is_within(chance, significance, k, m) }

  p = chance else return m + 1
  scaled = p.tail.mul(Nat.from_u64(u64(m))).mul(Nat.from_u64(10).pow(significance.places))
  step = significance.digits.shl(p.bits)
  found = scaled.div_rem(step) else panic("a significance isn't 0")
  prove every k in 0..m + 1 {
    is_within(chance, significance, k, m)
      == (found.quotient.value() + Int(found.remainder.value() > 0) <= k)
  } by {
    prove is_within(chance, significance, k, m) == (scaled.value() <= step.value() * k)
  }

  if found.quotient.to_u64() is some(whole) and whole <= u64(m) {
    Int(whole) + Int(not found.remainder.is_zero())
  } else {
    m + 1
  }
}

// The largest k up to m such that at least k of the ranks are at most k. It needs no sort.
fn cutoff(ranks: [Size], m: Size) -> Size {
  claim result <= m and ranks.count(rank => rank <= result) >= result
  claim every larger in result + 1..m + 1 { ranks.count(rank => rank <= larger) < larger }

  var counts = List.filled(m + 2, 0)
  for at, least in ranks {
    invariant every k in 0..m + 2 { counts[k] == ranks[..at].count(rank => rank == k) }

    counts[least] += 1
  }

  var largest = 0, within = 0
  for k in 0..m + 1 {
    invariant within == ranks.count(rank => rank < k)
    invariant 0 <= largest <= m and ranks.count(rank => rank <= largest) >= largest
    invariant every larger in largest + 1..k { ranks.count(rank => rank <= larger) < larger }

    within += counts[k]
    if within >= k { largest = k }
  }

  largest
}

// Whether each series leans. One with no p-value doesn't, and isn't counted.
pub fn flags(chances: [Chance?], significance: ExactSignificance) -> List<Bool> {
  claim are_screened(result, chances, significance)

  // Allowing for the number of series never flags one that its own p-value wouldn't.
  claim every at, is_flagged in result {
    not is_flagged or is_within(chances[at], significance, 1, 1)
  }

  m = chances.count(chance => chance is not none)
  var ranks = List<Size>()
  for done, chance in chances {
    invariant ranks.size == done and are_ranks(ranks, chances, significance, m)

    ranks.push(least_rank(chance, significance, m))
  }

  last = cutoff(ranks, m)
  prove every k in 0..m + 1 {
    is_passed(chances, significance, k, m) == (ranks.count(rank => rank <= k) >= k)
  } by {
    ranks_count(ranks, chances, significance, k, m)
  }

  prove every at in 0..chances.size {
    if ranks[at] <= last { is_within(chances[at], significance, 1, 1) }
  } by {
    is_significant(chances[at], significance, last, m)
  }

  prove is_passed(chances, significance, last, m)
  ranks.map(rank => rank <= last)
}
