// Growth rates, and which changes to them count as revisions.
import ./calendar { Month }
import ./edition { Edition }
import ./figures { Figure }
import ./tally { Hundredths }

// Whether this is the percentage change between two figures. There's none unless both are above
// zero, which a blank isn't.
pub spec fn is_rate(found: Hundredths?, earlier: Int, figure: Int) -> Bool {
  if found is some(percent) {
    earlier > 0 and figure > 0 and percent.is_nearest(100 * (figure - earlier), earlier)
  } else {
    earlier <= 0 or figure <= 0
  }
}

pub inline fn rate(earlier: Figure, figure: Figure) -> Hundredths? {
  claim is_rate(result, earlier, figure)

  if earlier <= 0 or figure <= 0 { return none }
  Hundredths.of_ratio(100 * i128(figure - earlier), earlier)
}

// A period's rate in one edition.
pub data Reading { edition: Edition, rate: Hundredths? }

// A period that has a first estimate, as its first edition and its later edition had it.
pub data Study { period: Month, first: Reading, later: Reading? = none }

pub data Comparison { first: Hundredths, later: Hundredths }

pub type Status = pending | rebased | no_rate | compared(Comparison)

pub inline fn Study.status(self) -> Status {
  claim (result is :pending) == (@later is none)
  claim if @later is some(second) {
    // A change of base year is never a revision, and nothing else stops two rates being compared.
    if second.edition.base != @first.edition.base {
      result is :rebased
    } else if @first.rate is some(before) and second.rate is some(after) {
      result is :compared(both) and both.first == before and both.later == after
    } else {
      result is :no_rate
    }
  }

  later = @later else return :pending
  if later.edition.base != @first.edition.base { return :rebased }
  (some(first_rate), some(later_rate)) = (@first.rate, later.rate) else return :no_rate
  :compared(Comparison { first: first_rate, later: later_rate })
}

pub inline fn Comparison.revision(self) -> Hundredths {
  Hundredths { units: @later.units - @first.units }
}

pub inline fn Comparison.is_reversed(self) -> Bool {
  @first.units < 0 < @later.units or @later.units < 0 < @first.units
}
