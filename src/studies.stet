// Finds each period that has a first estimate, and its rates in its first and later editions. It
// replays the editions in order, and only visits the figures that one changes.
import ./figures { Figure, blank }
import ./rates { Reading, Study }
import ./reprints { Reprint }
import ./span { Span }

pub type Interval = Int where it >= 1, "has to be at least 1"

// A rate is the growth over `lag` months, and is looked at again `after` months later.
pub data Timing { lag: Interval, after: Interval }

// One edition's figures, for the periods from `origin` on. Those from index `end` on are blank.
data Row { origin: Int, cells: List<Figure>, end: Size = 0 }

// Turns the row of one edition into that of the next.
inline fn Row.advance(edit self, next: Reprint) {
  heading = next.heading
  kept = min(max(heading.kept - @origin, 0), @end)
  @cells[kept..@end].fill(blank)
  for period in heading.periods.start..heading.periods.end {
    @cells[period - @origin] = next.figure(period)
  }

  @end = max(heading.periods.end - @origin, kept)
}

inline fn Row.figure(self, period: Int) -> Figure {
  if @origin <= period < @origin + @end { @cells[period - @origin] } else { blank }
}

inline fn Row.reading(self, source: Reprint, period: Int, lag: Interval) -> Reading {
  rate = rates.rate(@figure(period - lag), @figure(period))
  Reading { edition: source.heading.edition, rate }
}

// The studies are in order of period, and so also of first edition.
pub simd fn of(editions: [Reprint], periods: Span, timing: Timing) -> List<Study> {
  var row = Row { origin: periods.start, cells: List.filled(periods.size(), blank) }
  var all = List<Study>(), first_pending: Size = 0
  all.reserve(min(editions.size, periods.size()))
  for reprint in editions {
    row.advance(reprint)
    month = reprint.month()
    while first_pending < all.size {
      edit study = all[first_pending]
      if month - study.first.edition.month() < timing.after { break }
      study.later = row.reading(reprint, study.period, timing.lag)
      first_pending += 1
    }

    // A first estimate takes the series forward, but not past its edition's month. The oldest
    // edition that has figures gives just one, its newest.
    end = min(row.origin + row.end, month + 1)
    start = all.last().map(newest => newest.period + 1) else row.newest_before(end)
    for period in start..end {
      if row.figure(period) != blank {
        all.push(Study { period, first: row.reading(reprint, period, timing.lag) })
      }
    }
  }

  all
}

// The last period before `end` that has a figure, or `end` if none has.
fn Row.newest_before(self, end: Int) -> Int {
  for period in reverse @origin..end {
    if @figure(period) != blank { return period }
  }

  end
}
