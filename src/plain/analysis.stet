// Part of the plain version, which only tests use.
//
// Gathers a triangle's revisions by age, and those of its first estimates.
import ../edition { Base }
import ./history { History }
import ../span { Span }
import ./tally { Tally }
import ./triangle { Triangle }

pub data Analysis { ages: Span, by_age: List<Tally>, first_estimates: Tally }
  where by_age.size == ages.size()

pub fn Analysis.of(source: Triangle) -> Analysis {
  (periods, ages) = (source.grid.rows, source.grid.columns)

  // Each period's editions start a month after those of the one before, so they share this list.
  bases = List<Base>.filled_by(periods.size() + ages.size(), index => {
    source.schedule.in_month(periods.start + ages.start + index)?.base
  })

  histories = List.filled_by(periods.size(), row => {
    History { figures: source.grid.row(periods.start + row), bases: bases[row..row + ages.size()] }
  })

  var by_age = List.filled(ages.size(), Tally())
  for each in histories { tally_by_age(each, edit by_age) }

  // A figure of negative age is for a future period, and has no part in the first estimates.
  future = (-ages.start).clamp(0, ages.size())
  timely =
    histories.map(each => History { figures: each.figures[future..], bases: each.bases[future..] })
  Analysis { ages, by_age, first_estimates: tally_first_estimates(timely) }
}

fn tally_by_age(period: History, edit by_age: [Tally]) {
  require by_age.size == period.figures.size

  for index in 0..by_age.size {
    if period.revision_at(index) is some(revision) { by_age[index].add(revision) }
  }
}

// A period's earliest figure is a first estimate only if it took the series forward. The history in
// the oldest edition has been revised already, and history that's added later was never news.
fn tally_first_estimates(histories: [History]) -> Tally {
  // When each period first had a figure, in months from the triangle's top left cell.
  debuts = List.filled_by(histories.size, row => histories[row].first_index().map(at => row + at))
  oldest_edition = debuts.filter_map(debut => debut).min()

  var totals = Tally(), earliest_of_later: Int? = none
  for row, each in reverse histories {
    debut = debuts[row] else continue
    if earliest_of_later is some(earliest) {
      if debut > earliest or (debut == earliest and oldest_edition == debut) { continue }
    }

    earliest_of_later = debut
    if each.total_revision() is some(revision) { totals.add(revision) }
  }

  totals
}
