// The counts and means of a series' studies.
import ./lean { Lean }
import ./rates { Study }
import ./tally { Hundredths }

// `sum` and `size` add up the revisions in hundredths, with and without their signs.
pub data Totals {
  compared: Size = 0,
  pending: Size = 0,
  rebased: Size = 0,
  no_rate: Size = 0,
  up: Size = 0,
  down: Size = 0,
  reversed: Size = 0,
  sum: i128 = 0,
  size: i128 = 0,
}

pub fn Totals.of(all: [Study]) -> Totals {
  var totals = Totals {}
  for study in all {
    match study.status() {
      :pending => totals.pending += 1
      :rebased => totals.rebased += 1
      :no_rate => totals.no_rate += 1
      :compared(both) => {
        units = both.revision().units
        totals.compared += 1
        totals.up += Int(units > 0)
        totals.down += Int(units < 0)
        totals.reversed += Int(both.is_reversed())
        totals.sum += units
        totals.size += units.abs()
      }
    }
  }

  totals
}

// The only way that the series could lean.
pub fn Totals.way(self) -> Lean? {
  if @up > @down { :low } else if @down > @up { :high } else { none }
}

pub fn Totals.mean(self) -> Hundredths? { @average(@sum) }

pub fn Totals.mean_size(self) -> Hundredths? { @average(@size) }

fn Totals.average(self, units: i128) -> Hundredths? {
  if @compared == 0 { none } else { Hundredths.of_ratio(units, 100 * @compared) }
}
