// Part of the plain version, which only tests use.
//
// Counts, medians and means of revisions. The arithmetic is exact, and each result is rounded once.
import sorted
import ./history { Revision }

// Most old figures are reprinted unchanged, so only the changes are kept.
pub type Tally { pub readonly count: Size = 0, changes: List<i128> = [], total_level: i128 = 0 }

pub inline fn Tally.add(edit self, revision: Revision) {
  @count += 1
  @total_level += revision.before.abs()
  if revision.after != revision.before { @changes.push(revision.amount()) }
}

pub fn Tally.new() -> Tally { Tally {} }

pub fn Tally.merge(edit self, other: Tally) {
  @count += other.count
  @total_level += other.total_level
  @changes.extend(other.changes)
}

pub fn Tally.up(self) -> Size { @changes.count(change => change > 0) }

pub fn Tally.down(self) -> Size { @changes.count(change => change < 0) }

pub fn Tally.median(self) -> Hundredths {
  require @count > 0

  Hundredths.of_ratio(@nth((@count - 1) / 2) + @nth(@count / 2), 2)
}

// The revision that would be at this index if they were all sorted.
fn Tally.nth(self, index: Size) -> i128 {
  (down, unchanged) = (@down(), @count - @changes.size)
  if down <= index < down + unchanged { return 0 }

  among_changes = if index < down { index } else { index - unchanged }
  var changes = copy @changes
  sorted.select_nth(edit changes, among_changes, (a, b) => a < b)
  changes[among_changes]
}

pub fn Tally.mean(self) -> Hundredths { Hundredths.of_ratio(@changes.sum(), @count) }

fn Tally.total_size(self) -> i128 { @changes.sum(change => change.abs()) }

pub fn Tally.mean_size(self) -> Hundredths { Hundredths.of_ratio(@total_size(), @count) }

// The revisions' size as a percentage of the size of what they revised, or none if that was all 0.
pub fn Tally.relative_size(self) -> Hundredths? {
  if @total_level == 0 { none } else { Hundredths.of_ratio(100 * @total_size(), @total_level) }
}

// A number with two decimal places. A Decimal is too narrow for the largest revisions.
pub type Hundredths { units: i128 }

fn Hundredths.of_ratio(numerator: i128, denominator: i128) -> Hundredths {
  require denominator >= 1

  Hundredths { units: (100 * numerator).div_round(denominator, :half_up) else never }
}

pub fn Hundredths.text(self) -> Text {
  size = @units.abs()
  "{if @units < 0 { "-" } else { "" }}{size / 100}.{Int(size % 100).zero_pad(2)}"
}

pub fn Hundredths.signed_text(self) -> Text {
  if @units > 0 { "+{@text()}" } else { @text() }
}
