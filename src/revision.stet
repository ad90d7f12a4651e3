// Which changes to a figure count as revisions.
import ./figures { Figure, blank }

// A base year or `no_base`. These compare faster than optional years do.
pub type BaseCode = i16
pub const no_base: BaseCode = -1

// A period's figure, and the base year of the edition that printed it.
pub data Estimate { figure: Figure, base: BaseCode }

// Only this module can make one, so every change that's counted has passed its rule.
pub type Revision { pub readonly before: Int, pub readonly after: Int }

// The difference of two Ints may not fit in one.
pub inline fn Revision.amount(self) -> i128 { i128(@after) - @before }

pub inline fn Revision.between(earlier: Estimate, later: Estimate) -> Revision? {
  claim (result is not none)
    == (earlier.figure != blank and later.figure != blank and earlier.base == later.base)
  claim if result is some(found) {
    found.before == earlier.figure and found.after == later.figure
  }

  if earlier.figure == blank or later.figure == blank or earlier.base != later.base { return none }
  Revision { before: earlier.figure, after: later.figure }
}

const nothing = Estimate { figure: blank, base: no_base }

// What has to be remembered of a period's estimates. `debut` is the edition that gave the first.
// `settled` is the last that came after it and before any change of base, once there's been one.
pub type History {
  latest: Estimate = nothing,
  was_compared: Bool = false,
  pub readonly debut: Size? = none,
  first: Estimate = nothing,
  settled: Estimate? = none,
}

pub fn History.new() -> History { History {} }

// Whether the period will have seen a change of base, once it has a figure on this one.
spec fn History.is_past_first_base(self, base: BaseCode) -> Bool {
  @debut is not none and (@settled is not none or base != @latest.base)
}

// From then on nothing alters the first estimate's revision, not even a return to its base.
spec fn History.stays_settled(self, earlier: History) -> Bool {
  @debut is not none and @settled is not none and @total_revision() == earlier.total_revision()
}

// Returns the change from the last figure that was published, if it's a revision.
pub inline fn History.add(edit self, estimate: Estimate, edition: Size) -> Revision? {
  require estimate.figure != blank
  claim result == Revision.between(old @latest, estimate)
  claim @latest == estimate
  claim if (old self).is_past_first_base(estimate.base) { @stays_settled(old self) }

  if Revision.between(@latest, estimate) is some(change) {
    (@latest.figure, @was_compared) = (estimate.figure, true)
    return change
  }

  if @debut is none { (@debut, @first) = (edition, estimate) } else { @settle() }
  @latest = estimate
  none
}

// Notes that the latest figure was printed again, on this base.
pub inline fn History.repeat(edit self, base: BaseCode) {
  claim @latest == Estimate { figure: old @latest.figure, base }
  claim if (old self).is_past_first_base(base) { @stays_settled(old self) }

  if base == @latest.base { @was_compared = true } else { @settle() }
  @latest.base = base
}

inline fn History.settle(edit self) {
  if @settled is none { @settled = @last_on_first_base() }
}

inline fn History.last_on_first_base(self) -> Estimate {
  @settled else if @was_compared { @latest } else { nothing }
}

// The change from the first figure to the last one before any change of base year.
pub inline fn History.total_revision(self) -> Revision? {
  Revision.between(@first, @last_on_first_base())
}
