// Why counting ranks is as good as sorting the p-values.
part of screen

spec fn are_ranks(
  ranks: [Size],
  chances: [Chance?],
  significance: ExactSignificance,
  m: Int,
) -> Bool {
  ranks.size <= chances.size and every at in 0..ranks.size {
    every k in 0..m + 1 {
      (ranks[at] <= k) == is_within(chances[at], significance, k, m)
    }
  }
}

proof fn ranks_count(
  ranks: [Size],
  chances: [Chance?],
  significance: ExactSignificance,
  k: Int,
  m: Int,
) {
  require ranks.size == chances.size, 0 <= k <= m, are_ranks(ranks, chances, significance, m)
  decreases ranks.size
  claim ranks.count(rank => rank <= k)
    == chances.count(chance => is_within(chance, significance, k, m))

  if ranks.size > 0 {
    ranks_count(ranks[..ranks.size - 1], chances[..ranks.size - 1], significance, k, m)
  }
}

proof fn is_significant(chance: Chance?, significance: ExactSignificance, k: Int, m: Int) {
  require 0 <= k <= m, m > 0, is_within(chance, significance, k, m)
  claim is_within(chance, significance, 1, 1)
}
