// The counts and means of a series' studies.
import ./rates { Study }
import ./tally { Hundredths }

// `sum` and `size` add up the revisions in hundredths, with and without their signs.
pub data Totals {
  compared: Size = 0,
  pending: Size = 0,
  rebased: Size = 0,
  no_rate: Size = 0,
  up: Size = 0,
  down: Size = 0,
  reversed: Size = 0,
  sum: i128 = 0,
  size: i128 = 0,
}

// A study's revision in hundredths, or 0 if it has none.
spec fn revision_in(study: Study) -> Int {
  if study.status() is :compared(both) { both.later.units - both.first.units } else { 0 }
}

spec fn changes_sign(study: Study) -> Bool {
  study.status() is :compared(both)
    and min(both.first.units, both.later.units) < 0 < max(both.first.units, both.later.units)
}

pub spec fn Totals.cover(self, all: [Study]) -> Bool {
  @compared == all.count(study => study.status() is :compared(_))
    and @pending == all.count(study => study.status() is :pending)
    and @rebased == all.count(study => study.status() is :rebased)
    and @no_rate == all.count(study => study.status() is :no_rate)
    and @up == all.count(study => revision_in(study) > 0)
    and @down == all.count(study => revision_in(study) < 0)
    and @reversed == all.count(study => changes_sign(study))
    and @sum == all.sum(study => revision_in(study))
    and @size == all.sum(study => max(revision_in(study), -revision_in(study)))
}

pub fn Totals.of(all: [Study]) -> Totals {
  claim result.cover(all)

  // No period is left out, or counted twice.
  claim result.compared + result.pending + result.rebased + result.no_rate == all.size

  var totals = Totals {}
  for at, study in all {
    invariant totals.cover(all[..at])
    invariant totals.compared + totals.pending + totals.rebased + totals.no_rate == at

    match study.status() {
      :pending => totals.pending += 1
      :rebased => totals.rebased += 1
      :no_rate => totals.no_rate += 1
      :compared(both) => {
        units = both.revision().units
        totals.compared += 1
        totals.up += Int(units > 0)
        totals.down += Int(units < 0)
        totals.reversed += Int(both.is_reversed())
        totals.sum += units
        totals.size += units.abs()
      }
    }
  }

  totals
}

spec fn is_mean(found: Hundredths?, units: Int, count: Int) -> Bool {
  if found is some(mean) { count > 0 and mean.is_nearest(units, 100 * count) } else { count == 0 }
}

pub fn Totals.mean(self) -> Hundredths? {
  claim is_mean(result, @sum, @compared)

  @average(@sum)
}

pub fn Totals.mean_size(self) -> Hundredths? {
  claim is_mean(result, @size, @compared)

  @average(@size)
}

fn Totals.average(self, units: i128) -> Hundredths? {
  if @compared == 0 { none } else { Hundredths.of_ratio(units, 100 * @compared) }
}
