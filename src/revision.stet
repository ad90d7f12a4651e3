// Which changes to a figure count as revisions.
import ./edition { Base }
import ./figures { Figure, blank }

// A period's figure, and the base year of the edition that printed it.
pub data Estimate { figure: Figure, base: Base }

// Only this module can make one, so every change that's counted has passed its rule.
pub type Revision { pub readonly before: Int, pub readonly after: Int }

// The difference of two Ints may not fit in one.
pub inline fn Revision.amount(self) -> i128 { i128(@after) - @before }

pub inline fn Revision.between(earlier: Estimate, later: Estimate) -> Revision? {
  claim (result is not none)
    == (earlier.figure != blank and later.figure != blank and earlier.base == later.base)
  claim if result is some(found) {
    found.before == earlier.figure and found.after == later.figure
  }

  if earlier.figure == blank or later.figure == blank or earlier.base != later.base { return none }
  Revision { before: earlier.figure, after: later.figure }
}
