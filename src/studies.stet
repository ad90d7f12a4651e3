// Finds each period that has a first estimate, and its rates in its first and later editions. It
// replays the editions in order, and only visits the figures that one changes.
part proofs/studies

import ./analysis
import ./calendar { Month }
import ./edition { Base }
import ./figures { Figure, blank }
import ./rates { Reading, Study }
import ./reprints { Reprint, printed }
import ./span { Span }

pub type Interval = Int where it >= 1, "has to be at least 1"

// How each period is studied. A rate is the growth over `lag` months, and is looked at again
// `after` months later. With `carry`, a figure still stands in the later editions that leave it
// blank.
pub data Design { lag: Interval, after: Interval, carry: Bool = false }

// Whether an edition printed a figure for a period that wasn't in its future.
pub spec fn is_timely(editions: [Reprint], index: Int, period: Int) -> Bool {
  0 <= index < editions.size
    and period <= editions[index].month()
    and printed(editions, index, period) != blank
}

// Whether an edition gave a period's first estimate. Only the editions up to it have a say.
pub spec fn is_first_edition(editions: [Reprint], periods: Span, index: Int, period: Int) -> Bool {
  is_news = every earlier in 0..index {
    every other in period..periods.end { not is_timely(editions, earlier, other) }
  }

  is_oldest = every earlier in 0..index {
    every other in periods.start..periods.end { not is_timely(editions, earlier, other) }
  }

  is_newest = every other in period + 1..periods.end { not is_timely(editions, index, other) }
  periods.has(period)
    and is_timely(editions, index, period)
    and is_news
    and (is_newest or not is_oldest)
}

pub spec fn figure_in(editions: [Reprint], periods: Span, index: Int, period: Int) -> Int {
  if periods.start <= period < periods.end { printed(editions, index, period) } else { blank }
}

// The last of the first `count` editions to print a timely figure for a period, or -1 if none did.
pub spec fn source_of(editions: [Reprint], count: Int, period: Int) -> Int {
  claim result == -1 or (result < count and is_timely(editions, result, period))
  claim every later in result + 1..count { not is_timely(editions, later, period) }

  if count <= 0 { return -1 }
  if is_timely(editions, count - 1, period) { return count - 1 }
  source_of(editions, count - 1, period)
}

// An edition's own figure, or else the one that's carried into it.
pub spec fn figure_for(
  editions: [Reprint],
  periods: Span,
  index: Int,
  period: Int,
  carry: Bool,
) -> Int {
  own = figure_in(editions, periods, index, period)
  if own != blank or not carry { return own }

  source = source_of(editions, index, period)
  is_carried = 0 <= source < index < editions.size
    and editions[source].heading.edition.base == editions[index].heading.edition.base
  if is_carried { figure_in(editions, periods, source, period) } else { blank }
}

// Whether this is a period's rate in an edition.
pub spec fn is_reading(
  reading: Reading,
  editions: [Reprint],
  periods: Span,
  index: Int,
  period: Int,
  design: Design,
) -> Bool {
  0 <= index < editions.size
    and reading.edition == editions[index].heading.edition
    and rates.is_rate(
      reading.rate,
      figure_for(editions, periods, index, period - design.lag, design.carry),
      figure_for(editions, periods, index, period, design.carry),
    )
}

// Whether the first `count` editions all came out before this month.
pub spec fn are_before(editions: [Reprint], count: Int, month: Int) -> Bool {
  count <= editions.size and every index in 0..count { editions[index].month() < month }
}

pub spec fn has_first(
  period: Int,
  first: Reading,
  editions: [Reprint],
  periods: Span,
  design: Design,
) -> Bool {
  opaque

  any index in 0..editions.size {
    is_first_edition(editions, periods, index, period)
      and is_reading(first, editions, periods, index, period, design)
  }
}

// The later edition is the earliest that's at least `after` months after the first, if any is.
pub spec fn has_later(study: Study, editions: [Reprint], periods: Span, design: Design) -> Bool {
  opaque

  due = study.first.edition.month() + design.after
  later = study.later else return are_before(editions, editions.size, due)
  any index in 0..editions.size {
    are_before(editions, index, due)
      and editions[index].month() >= due
      and is_reading(later, editions, periods, index, study.period, design)
  }
}

// Whether these are the studies of just the periods that have first estimates, in order.
pub spec fn are_studies(all: [Study], editions: [Reprint], periods: Span, design: Design) -> Bool {
  every study in all {
    has_first(study.period, study.first, editions, periods, design)
      and has_later(study, editions, periods, design)
  }
    and are_in_order(all)
    and lack_none(all, editions, periods, editions.size)
}

pub spec fn are_in_order(all: [Study]) -> Bool {
  every later in 0..all.size {
    every earlier in 0..later { all[earlier].period < all[later].period }
  }
}

pub spec fn has_period(all: [Study], period: Int) -> Bool {
  any at in 0..all.size { all[at].period == period }
}

pub spec fn lack_none(all: [Study], editions: [Reprint], periods: Span, count: Int) -> Bool {
  every index in 0..count {
    every period in periods.start..periods.end {
      if is_first_edition(editions, periods, index, period) { has_period(all, period) }
    }
  }
}

// The periods that are studied are those that have a first estimate in the report.
pub proof fn first_estimates_are_the_reports(
  editions: [Reprint],
  periods: Span,
  index: Int,
  period: Int,
) {
  require periods.start <= period < periods.end
  claim is_first_edition(editions, periods, index, period)
    == (analysis.has_first_estimate(editions, periods, period)
      and analysis.debut_of(editions, period) is some(debut)
      and debut == index)

  prove every other in periods.start..periods.end { is_debut_of(editions, other) }
}

// Whether `longer` has these editions and then later ones, and each span has all the figures that
// these printed. The spans may differ, since later editions bring more periods.
pub spec fn is_continued(
  editions: [Reprint],
  periods: Span,
  longer: [Reprint],
  wider: Span,
) -> Bool {
  editions.size <= longer.size and every index in 0..editions.size {
    editions[index].heading.edition == longer[index].heading.edition and every period: Int {
      printed(editions, index, period) == printed(longer, index, period)
        and (printed(editions, index, period) == blank
          or (periods.has(period) and wider.has(period)))
    }
  }
}

// Once a period isn't pending, no edition that's published afterwards changes its study.
pub proof fn later_editions_change_nothing(
  then: [Study],
  editions: [Reprint],
  periods: Span,
  now: [Study],
  longer: [Reprint],
  wider: Span,
  design: Design,
) {
  require are_studies(then, editions, periods, design), are_studies(now, longer, wider, design)
  require is_continued(editions, periods, longer, wider)
  claim every study in then { study.later is none or now.has(study) } by {
    if study.later is not none {
      study_is_kept(study, editions, periods, now, longer, wider, design)
    }
  }
}

// Whether a study has another's period and editions, and every rate that the other has.
pub spec fn fills_in(study: Study, other: Study) -> Bool {
  study.period == other.period
    and keeps_rate(study.first, other.first)
    and if other.later is some(later) {
      study.later is some(found) and keeps_rate(found, later)
    } else {
      study.later is none
    }
}

pub spec fn keeps_rate(reading: Reading, other: Reading) -> Bool {
  reading.edition == other.edition and (other.rate is none or reading.rate == other.rate)
}

// Carrying studies the same periods in the same editions, and changes no rate that there was.
pub proof fn carrying_only_fills_in(
  without: [Study],
  carried: [Study],
  editions: [Reprint],
  periods: Span,
  design: Design,
) {
  require are_studies(without, editions, periods, Design { ..design, carry: false })
  require are_studies(carried, editions, periods, design)
  claim every study in without { has_period(carried, study.period) }
  claim every study in carried { has_period(without, study.period) }
  claim every study in carried {
    every other in without { study.period != other.period or fills_in(study, other) }
  } by {
    if study.period == other.period { study_is_filled_in(study, other, editions, periods, design) }
  }
}

// Whether an edition up to this one, and on its base, printed this figure, and not as a forecast.
pub spec fn was_published(figure: Int, editions: [Reprint], index: Int, period: Int) -> Bool {
  index < editions.size and any source in 0..index + 1 {
    printed(editions, source, period) == figure
      and period <= editions[source].month()
      and editions[source].heading.edition.base == editions[index].heading.edition.base
  }
}

// No figure is carried from a later edition, from another base year or from a forecast.
pub proof fn carried_figures_were_published(
  editions: [Reprint],
  periods: Span,
  index: Int,
  period: Int,
) {
  require printed(editions, index, period) == blank

  spec figure = figure_for(editions, periods, index, period, true)
  claim figure == blank or was_published(figure, editions, index, period)
}

// A series that was only rebased shows no revision to growth, whichever figures it left blank.
pub proof fn rebasing_revises_nothing(
  all: [Study],
  editions: [Reprint],
  periods: Span,
  design: Design,
) {
  require are_studies(all, editions, periods, design), analysis.was_only_rebased(editions)
  claim every study in all {
    if study.status() is :compared(both) { both.first == both.later }
  } by {
    study_is_unrevised(study, editions, periods, design)
  }
}

pub simd fn of(editions: [Reprint], periods: Span, design: Design) -> List<Study> {
  proved require reprints.are_rising(editions)
  claim are_studies(result, editions, periods, design)

  var replay = Replay { editions, periods, design, row: List.filled(periods.size(), blank) }
  if design.carry { replay.standing = List.filled(periods.size(), Standing {}) }
  replay.all.reserve(min(editions.size, periods.size()))
  for index in 0..editions.size {
    // The studies are those that the earlier editions would give by themselves.
    invariant replay.has_found(index) and replay.has_followed(index)

    replay.turn_to(index)
    replay.add_later_readings(index)
    replay.add_first_estimates(index)
  }

  take replay.all
}

// A period's last timely figure, and the base year of the edition that printed it.
data Standing { figure: Figure = blank, base: Base = none }

// `row` has the current edition's figure for each of the periods, and is blank outside the indexes
// `start..end`. If figures are carried, `standing` is up to date wherever `row` is blank.
// The studies are in order of first edition too, so those that are pending come last.
data Replay {
  editions: [Reprint],
  periods: Span,
  design: Design,
  row: List<Figure>,
  start: Size = 0,
  end: Size = 0,
  standing: List<Standing> = [],
  all: List<Study> = [],
  first_pending: Size = 0,
}

inline fn Replay.turn_to(edit self, index: Size) {
  proved require index < @editions.size, @shows(index - 1), @has_standing(index - 1)
  proved require reprints.are_rising(@editions)
  claim identical(self, Replay {
    ..old self,
    row: @row,
    start: @start,
    end: @end,
    standing: @standing,
  })

  claim @shows(index) and @has_standing(index)

  (reprint, origin) = (@editions[index], @periods.start)
  given = reprint.heading.periods
  kept = min(max(reprint.heading.kept - origin, 0), @end)
  if @design.carry and index > 0 { @leave_standing(index - 1, max(kept, @start)) }
  @row[kept..@end].fill(blank)
  for period in given.start..given.end { @row[period - origin] = reprint.figure(period) }

  if kept <= @start { @start = max(given.start - origin, 0) }
  @end = max(given.end - origin, 0)
}

// Saves this edition's timely figures from index `from` on, before the next one overwrites them.
// That can't be done as they're first read, since an edition that keeps a figure may make it timely
// or put it on another base.
inline fn Replay.leave_standing(edit self, index: Size, from: Size) {
  proved require index < @editions.size, @shows(index), @design.carry, @has_standing(index)
  claim identical(self, Replay { ..old self, standing: @standing }) and @has_standing(index)
  claim every at in from..@row.size { @stands(index, at) }

  published = @editions[index].heading.edition
  for at in from..min(@end, published.month() + 1 - @periods.start) {
    if @row[at] != blank {
      @standing[at] = Standing { figure: @row[at], base: published.base }
    }
  }
}

inline fn Replay.figure(self, period: Int) -> Figure {
  if @periods.has(period) { @row[period - @periods.start] } else { blank }
}

inline fn Replay.figure_or_carried(self, period: Int, base: Base) -> Figure {
  own = @figure(period)
  if own != blank or not @design.carry or not @periods.has(period) { return own }
  last = @standing[period - @periods.start]
  if last.base == base { last.figure } else { blank }
}

inline fn Replay.reading(self, index: Size, period: Month) -> Reading {
  proved require index < @editions.size, @shows(index), @has_standing(index)
  claim is_reading(result, @editions, @periods, index, period, @design)

  published = @editions[index].heading.edition
  earlier = @figure_or_carried(period - @design.lag, published.base)
  figure = @figure_or_carried(period, published.base)
  Reading { edition: published, rate: rates.rate(earlier, figure) }
}

inline fn Replay.add_later_readings(edit self, index: Size) {
  proved require index < @editions.size, @shows(index), @has_found(index), @has_followed(index)
  proved require reprints.are_rising(@editions), @has_standing(index)
  claim identical(self, Replay { ..old self, all: @all, first_pending: @first_pending })
  claim @has_found(index) and @has_followed(index + 1)

  month = @editions[index].month()
  while @first_pending < @all.size {
    invariant @has_followed(index) and begin_alike(@all, old @all)

    Study { period, first, .. } = @all[@first_pending]
    if month - first.edition.month() < @design.after { break }
    @all[@first_pending].later = @reading(index, period)
    @first_pending += 1
  }
}

// A first estimate takes the series forward, but not past its edition's month. The oldest edition
// that has figures gives just one, its newest.
inline fn Replay.add_first_estimates(edit self, index: Size) {
  proved require index < @editions.size, reprints.are_rising(@editions), @has_standing(index)
  proved require @shows(index), @has_found(index), @has_followed(index + 1)
  claim identical(self, Replay { ..old self, all: @all })
  claim @has_found(index + 1) and @has_followed(index + 1)

  end = min(@periods.start + @end, @editions[index].month() + 1)
  start = if @all.last() is some(newest) { newest.period + 1 } else { @newest_before(end) }
  prove every period: Int {
    is_first_edition(@editions, @periods, index, period)
      == (start <= period < end and @figure(period) != blank)
  }

  for period in start..end {
    if @figure(period) != blank { @all.push(Study { period, first: @reading(index, period) }) }
  }

  proof all_are_found(old self, self, index, start, end)
}

// The last period before `end` that has a figure, or `end` if none has.
fn Replay.newest_before(self, end: Int) -> Int {
  proved require @row.size == @periods.size()
  claim @is_newest_before(result, end)

  for period in reverse @periods.start..end {
    if @figure(period) != blank { return period }
  }

  end
}
