// Gathers a series' revisions by age, and those of its first estimates. It replays the editions in
// order, and counts the old figures that one reprints without visiting them.
import ./archive { Series }
import ./figures { blank }
import ./reprints { Reprint }
import ./revision { BaseCode, Estimate, History, no_base }
import ./tally { Level, Tally }

// `by_age` starts at `youngest`, and its last tally pools all the ages from there on.
pub data Analysis { youngest: Int, by_age: List<Tally>, first_estimates: Tally }

pub simd fn Analysis.of(source: Series, editions: [Reprint], max_age: Size) -> Analysis {
  (periods, ages) = (source.periods, source.ages)
  single_ages = max(min(max_age, ages.end - 1) + 1 - ages.start, 0)
  var replay = Replay {
    origin: periods.start,
    youngest: ages.start,
    histories: List.filled(periods.size(), History()),
    levels: List.filled(periods.size() + 1, Level {}),
    by_age: List.filled(single_ages + 1, Tally()),
  }

  for index, reprint in editions { replay.add(index, reprint) }
  first_estimates = tally_first_estimates(replay.histories)
  Analysis { youngest: ages.start, by_age: take replay.by_age, first_estimates }
}

// The state after some editions. Periods are counted from `origin`.
// - `first_debut` is the earliest period to get its first figure in the last edition, or `end`.
// - `levels[n]` covers the last edition's figures for the periods before n, for n up to `end`. That
//   edition has no figure from `end` on.
data Replay {
  origin: Int,
  youngest: Int,
  histories: List<History>,
  levels: List<Level>,
  by_age: List<Tally>,
  end: Size = 0,
  first_debut: Size = 0,
  base: BaseCode = no_base,
}

inline fn Replay.add(edit self, index: Size, reprint: Reprint) {
  heading = reprint.heading
  base = revision.base_code(heading.edition.base)
  kept = min(max(heading.kept - @origin, 0), @end)
  (start, end) = (max(heading.periods.start - @origin, 0), max(heading.periods.end - @origin, 0))

  // Period n has the tally `newest - n`, unless that's pooled.
  newest = heading.edition.month() - @origin - @youngest
  if base == @base { @reprint(kept, newest) } else { @rebase(kept, base) }
  (@end, @first_debut, @base) = (end, end, base)

  var level = @levels[kept]
  @levels[kept + 1..start + 1].fill(level)
  for period in start..end {
    figure = reprint.figure(@origin + period)
    if figure != blank {
      level.add(figure)
      if @histories[period].add(Estimate { figure, base }, index) is some(change) {
        @by_age[min(newest - period, @by_age.size - 1)].add(change)
      } else if @histories[period].debut == index {
        @first_debut = min(@first_debut, period)
      }
    }

    @levels[period + 1] = level
  }
}

inline fn Replay.was_printed(self, period: Size) -> Bool {
  @levels[period + 1].count > @levels[period].count
}

// Counts the figures that an edition keeps from the last one, on the same base.
inline fn Replay.reprint(edit self, kept: Size, newest: Int) {
  pooled = @by_age.size - 1
  first_single = min(max(newest - pooled + 1, 0), kept)
  @by_age[pooled].add_unchanged(@levels[first_single])
  for period in first_single..min(kept, newest + 1) {
    @by_age[newest - period].add_unchanged(@levels[period + 1].less(@levels[period]))
  }

  // A history only needs to hear of the first time that a figure is reprinted.
  for period in @first_debut..kept {
    if @was_printed(period) { @histories[period].repeat(@base) }
  }
}

// Moves the figures that an edition keeps from the last one to its new base.
fn Replay.rebase(edit self, kept: Size, base: BaseCode) {
  for period in 0..kept {
    if @was_printed(period) { @histories[period].repeat(base) }
  }
}

// A period's earliest figure is a first estimate only if it took the series forward. The history in
// the oldest edition has been revised already, and history that's added later was never news.
fn tally_first_estimates(histories: [History]) -> Tally {
  oldest_edition = histories.filter_map(history => history.debut).min()

  var totals = Tally(), earliest_of_later: Int? = none
  for history in reverse histories {
    debut = history.debut else continue
    if earliest_of_later is some(earliest) {
      if debut > earliest or (debut == earliest and oldest_edition == debut) { continue }
    }

    earliest_of_later = debut
    if history.total_revision() is some(change) { totals.add(change) }
  }

  totals
}
