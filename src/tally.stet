// Counts, medians and means of revisions. The arithmetic is exact, and each result is rounded once.
import masks
import sorted
import cpu/simd512
import ./revision { Revision }

// How many figures there are, and the sum of their sizes.
pub data Level { count: Int = 0, total: i128 = 0 }

pub inline fn Level.add(edit self, figure: Int) {
  @count += 1
  @total += figure.abs()
}

pub inline fn Level.less(self, part: Level) -> Level {
  Level { count: @count - part.count, total: @total - part.total }
}

// What claims ask of some revisions: how many there are, the size of what they revised, their sum,
// the sum of their sizes, and how many are no more than a limit. Those decide every statistic.
pub type Measure = count | level | sum | size | up_to(i128)

pub spec fn Measure.of(self, before: Int, after: Int) -> Int {
  match self {
    :count => 1
    :level => max(before, -before)
    :sum => after - before
    :size => max(after - before, before - after)
    :up_to(limit) => Int(after - before <= limit)
  }
}

pub spec fn Measure.of_unchanged(self, count: Int, total: Int) -> Int {
  match self {
    :count => count
    :level => total
    :sum | :size => 0
    :up_to(limit) => if limit >= 0 { count } else { 0 }
  }
}

// `revised` covers every figure that was compared with a later one. Most are reprinted unchanged,
// and needn't be listed. An amount is in `small` if it fits there, where vectors can search it.
pub type Tally { revised: Level = Level {}, small: List<i32> = [], large: List<i128> = [] }
  claim every amount in @large { amount != 0 }

pub spec fn Tally.measure(self, measure: Measure) -> Int {
  opaque

  match measure {
    :count => @revised.count
    :level => @revised.total
    :sum => @small.sum() + @large.sum()
    :size => @small.sum(amount => max(amount, -amount)) + @large.sum(amount => max(amount, -amount))
    :up_to(limit) => @small.count(amount => amount <= limit)
      + @large.count(amount => amount <= limit)
      + if limit >= 0 { @revised.count - @small.size - @large.size } else { 0 }
  }
}

pub fn Tally.new() -> Tally {
  claim every measure: Measure { result.measure(measure) == 0 }

  Tally {}
}

pub inline fn Tally.add(edit self, change: Revision) {
  claim every measure: Measure {
    @measure(measure) == (old self).measure(measure) + measure.of(change.before, change.after)
  }

  @revised.add(change.before)
  if change.after.checked_sub(change.before) is some(amount) and i32.of(amount) is some(fits) {
    @small.push(fits)
  } else {
    @large.push(change.amount())
  }
}

// Adds figures that were reprinted as they were.
pub inline fn Tally.add_unchanged(edit self, reprinted: Level) {
  claim every measure: Measure {
    @measure(measure)
      == (old self).measure(measure) + measure.of_unchanged(reprinted.count, reprinted.total)
  }

  @revised.count += reprinted.count
  @revised.total += reprinted.total
}

// A number with two decimal places. A Decimal is too narrow for the largest revisions.
pub data Hundredths { units: i128 }

// Whether this is the nearest to a ratio, with a half going away from zero.
pub spec fn Hundredths.is_nearest(self, numerator: Int, denominator: Int) -> Bool {
  excess = 2 * (@units * denominator - 100 * numerator)
  if numerator < 0 {
    -denominator <= excess < denominator
  } else {
    -denominator < excess <= denominator
  }
}

pub fn Hundredths.of_ratio(numerator: i128, denominator: i128) -> Hundredths {
  require denominator >= 1
  claim result.is_nearest(numerator, denominator)

  Hundredths { units: (100 * numerator).div_round(denominator, :half_up) else never }
}

// `relative_size` is a percentage of the size of what was revised, or none if that was all 0.
pub data Statistics {
  count: Size,
  up: Size,
  down: Size,
  median: Hundredths,
  mean: Hundredths,
  mean_size: Hundredths,
  relative_size: Hundredths?,
}

// Returns none if nothing was compared.
pub fn Tally.statistics(self) -> Statistics? {
  claim (result is none) == (@measure(:count) == 0)
  claim if result is some(found) {
    found.count == @measure(:count)
      and found.up == @measure(:count) - @measure(:up_to(0))
      and found.down == @measure(:up_to(-1))
      and found.mean.is_nearest(@measure(:sum), found.count)
      and found.mean_size.is_nearest(@measure(:size), found.count)
      and if found.relative_size is some(percent) {
        percent.is_nearest(100 * @measure(:size), @measure(:level))
      } else {
        @measure(:level) == 0
      }
  }

  Level { count, total } = @revised
  if count == 0 { return none }

  sums = Sums.of(@small, @large)
  lower = @nth((count - 1) / 2, sums)
  upper = if count % 2 == 1 { lower } else { @nth(count / 2, sums) }
  Statistics {
    count,
    up: sums.up,
    down: sums.down,
    median: Hundredths { units: 50 * (lower + upper) },
    mean: Hundredths.of_ratio(sums.amount, count),
    mean_size: Hundredths.of_ratio(sums.size, count),
    relative_size: if total == 0 { none } else { Hundredths.of_ratio(100 * sums.size, total) },
  }
}

data Sums { up: Size = 0, down: Size = 0, amount: i128 = 0, size: i128 = 0, largest_small: Int = 0 }

fn Sums.of(small: [i32], large: [i128]) -> Sums {
  proved require every amount in large { amount != 0 }
  claim result.cover(small, large)

  var sums = Sums {}, start: Size = 0
  while start < small.size {
    invariant start <= small.size and sums.cover(small[..start], [])

    end = min(start + max_batch, small.size)
    sums.add_small(small[start..end])
    start = end
  }

  for at, amount in large {
    invariant sums.cover(small, large[..at])

    sums.add_large(amount)
  }

  sums
}

spec fn Sums.cover(self, small: [i32], large: [i128]) -> Bool {
  @up
      == small.size
        - small.count(amount => amount <= 0)
        + large.size
        - large.count(amount => amount <= 0)
    and @down == small.count(amount => amount <= -1) + large.count(amount => amount <= -1)
    and @amount == small.sum() + large.sum()
    and @size
      == small.sum(amount => max(amount, -amount)) + large.sum(amount => max(amount, -amount))
}

// The sum of this many small amounts fits in an Int.
const max_batch = 1 << 30

simd fn Sums.add_small(edit self, amounts: [i32]) {
  require amounts.size <= max_batch
  claim @up == old @up + amounts.size - amounts.count(amount => amount <= 0)
  claim @down == old @down + amounts.count(amount => amount <= -1)
  claim @amount == old @amount + amounts.sum()
  claim @size == old @size + amounts.sum(amount => max(amount, -amount))

  simd512.enable()
  var up = 0, down = 0, sum = 0, size = 0, largest = 0
  for each in amounts {
    amount = Int(each)
    up += Int(amount > 0)
    down += Int(amount < 0)
    sum += amount
    size += amount.abs()
    largest = max(largest, amount.abs())
  }

  (@up, @down, @amount, @size) = (@up + up, @down + down, @amount + sum, @size + size)
  @largest_small = max(@largest_small, largest)
}

fn Sums.add_large(edit self, amount: i128) {
  if amount > 0 { @up += 1 } else { @down += 1 }
  @amount += amount
  @size += amount.abs()
}

// The revision that would be at this index if they were all sorted.
fn Tally.nth(self, index: Size, sums: Sums) -> i128 {
  if sums.down <= index < @revised.count - sums.up { return 0 }

  unlisted = @revised.count - @small.size - @large.size
  rank = if index < sums.down { index } else { index - unlisted }
  if @large.is_empty() { return nth_small(@small, rank, sums.largest_small) }

  var amounts = @small.map(amount => i128(amount)) + @large
  sorted.select_nth(edit amounts, rank, (a, b) => a < b)
  amounts[rank]
}

// Bisects the range of the amounts. Unlike a partition, counting has no branch to mispredict.
simd fn nth_small(amounts: [i32], rank: Size, largest: Int) -> Int {
  simd512.enable()
  var low = -largest, high = largest
  while low < high {
    middle = (low + high) >> 1
    if count_up_to(amounts, i32(middle)) > rank { high = middle } else { low = middle + 1 }
  }

  low
}

inline fn count_up_to(amounts: [i32], limit: i32) -> Int {
  if amounts.size < 16 { return amounts.count(amount => amount <= limit) }

  var count = 0, at: Size = 0
  while at + 16 <= amounts.size {
    count += masks.bitmask_x16(k => amounts[at + k] <= limit).count_ones()
    at += 16
  }

  last = amounts[amounts.size - 16..]
  count + (u32(masks.bitmask_x16(k => last[k] <= limit)) >> (at + 16 - amounts.size)).count_ones()
}
