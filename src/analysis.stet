// Gathers a series' revisions by age, and those of its first estimates. It replays the editions in
// order, and counts the old figures that one reprints without visiting them.
part proofs/analysis

import ./figures { blank }
import ./reprints { Reprint, printed }
import ./revision { BaseCode, Estimate, History, base_code, is_revised, last_before, no_base }
import ./span { Span }
import ./tally { Level, Measure, Tally }

// `by_age` starts at `youngest`, and its last tally pools all the ages from there on.
pub data Analysis { youngest: Int, by_age: List<Tally>, first_estimates: Tally }

// What each edition printed for a period, and on which base.
pub spec fn column_of(editions: [Reprint], period: Int) -> [Estimate] {
  opaque

  claim result.size == editions.size
  claim every index in 0..editions.size {
    result[index].figure == printed(editions, index, period)
      and result[index].base == (editions[index].heading.edition.base else no_base)
  }

  range_list(0, editions.size).map(index => Estimate {
    figure: printed(editions, index, period),
    base: i16(editions[index].heading.edition.base else -1),
  })
}

// The same, as if a figure were blank whenever its period is after its edition's month.
pub spec fn timely_column_of(editions: [Reprint], period: Int) -> [Estimate] {
  opaque

  claim result.size == editions.size
  claim every index in 0..editions.size {
    result[index].base == column_of(editions, period)[index].base
      and result[index].figure
        == if period > editions[index].month() { blank } else { printed(editions, index, period) }
  }

  range_list(0, editions.size).map(index => Estimate {
    figure: if period > editions[index].month() { blank } else { printed(editions, index, period) },
    base: column_of(editions, period)[index].base,
  })
}

// A measure of the revisions that were made at one age, or from that age on.
pub spec data Question { measure: Measure, age: Int, is_pooled: Bool }

// A figure is compared with the last one published for its period, if that was on the same base.
pub spec fn Question.of_figure(self, editions: [Reprint], index: Int, period: Int) -> Int {
  column = column_of(editions, period)
  if not is_revised(column, index) { return 0 }

  date = editions[index].heading.edition.date
  age = date.year * 12 + date.month - 1 - period
  if age < @age or (age > @age and not @is_pooled) { return 0 }
  @measure.of(column[last_before(column, index)].figure, column[index].figure)
}

pub spec fn Question.of_edition(
  self,
  editions: [Reprint],
  index: Int,
  start: Int,
  end: Int,
) -> Int {
  decreases end - start

  if end <= start { return 0 }
  @of_edition(editions, index, start, end - 1) + @of_figure(editions, index, end - 1)
}

pub spec fn Question.of_editions(
  self,
  editions: [Reprint],
  count: Int,
  start: Int,
  end: Int,
) -> Int {
  if count <= 0 { return 0 }
  @of_editions(editions, count - 1, start, end) + @of_edition(editions, count - 1, start, end)
}

// The edition that gave a period its first timely figure.
pub spec fn debut_of(editions: [Reprint], period: Int) -> Int? {
  timely_column_of(editions, period).find_where(estimate => estimate.figure != blank)
}

// No earlier edition had reached this period. In the oldest, it also has to be the newest figure.
pub spec fn has_first_estimate(editions: [Reprint], periods: Span, period: Int) -> Bool {
  debut = debut_of(editions, period) else return false
  is_oldest = every other in periods.start..periods.end {
    (debut_of(editions, other) else debut) >= debut
  }

  every later in period + 1..periods.end {
    if debut_of(editions, later) is some(index) {
      index > debut or (index == debut and not is_oldest)
    }
  }
}

// A measure of the changes from first estimates to the last figures on their bases, for the periods
// from `start` on.
pub spec fn first_to_last(measure: Measure, editions: [Reprint], periods: Span, start: Int) -> Int {
  decreases periods.end - start

  if start >= periods.end { return 0 }
  later = first_to_last(measure, editions, periods, start + 1)
  column = timely_column_of(editions, start)
  first = debut_of(editions, start) else return later
  last = revision.end_of_first_base(column, column.size)
  if last <= first or not has_first_estimate(editions, periods, start) { return later }
  later + measure.of(column[first].figure, column[last].figure)
}

// Figures for periods after their editions' months make no difference to `first to last`, or so to
// the lean. They may be anything, or blank.
pub proof fn future_figures_are_ignored(
  measure: Measure,
  editions: [Reprint],
  others: [Reprint],
  periods: Span,
) {
  require editions.size == others.size
  require every index in 0..editions.size {
    editions[index].heading.edition == others[index].heading.edition and every period: Int {
      period > editions[index].month()
        or printed(editions, index, period) == printed(others, index, period)
    }
  }

  claim first_to_last(measure, editions, periods, periods.start)
    == first_to_last(measure, others, periods, periods.start)

  timely_columns_decide(measure, editions, others, periods, periods.start)
}

// Whether no two editions on the same base print different figures for a period.
pub spec fn was_only_rebased(editions: [Reprint]) -> Bool {
  every a in 0..editions.size {
    every b in 0..editions.size {
      every period: Int {
        (one, other) = (printed(editions, a, period), printed(editions, b, period))
        one == blank
          or other == blank
          or one == other
          or editions[a].heading.edition.base != editions[b].heading.edition.base
      }
    }
  }
}

pub simd fn Analysis.of(editions: [Reprint], periods: Span, ages: Span, max_age: Size) -> Analysis {
  proved require reprints.are_rising(editions)

  // Each age up to `max_age` has a tally of its own.
  claim result.youngest == ages.start
  claim result.by_age.size - 1 == max(min(max_age + 1, ages.end) - ages.start, 0)

  // Each tally has every revision of its age, once, and nothing else.
  claim every slot in 0..result.by_age.size {
    every measure: Measure {
      result.by_age[slot].measure(measure)
        == Question {
          measure,
          age: ages.start + slot,
          is_pooled: slot == result.by_age.size - 1,
        }.of_editions(editions, editions.size, periods.start, periods.end)
    }
  }

  claim every measure: Measure {
    result.first_estimates.measure(measure)
      == first_to_last(measure, editions, periods, periods.start)
  }

  // A mere rebasing shows no revision.
  claim if was_only_rebased(editions) {
    result.first_estimates.measure(:size) == 0
      and every each in result.by_age { each.measure(:size) == 0 }
  }

  single_ages = max(min(max_age, ages.end - 1) + 1 - ages.start, 0)
  var replay = Replay {
    editions,
    origin: periods.start,
    youngest: ages.start,
    histories: List.filled(periods.size(), History()),
    levels: List.filled(periods.size() + 1, Level {}),
    by_age: List.filled(single_ages + 1, Tally()),
  }

  for index in 0..editions.size {
    invariant replay.has_replayed(index)

    replay.add(index)
  }

  first_estimates =
    tally_first_estimates(replay.histories, proof_only(editions), proof_only(periods))
  prove if was_only_rebased(editions) {
    first_estimates.measure(:size) == 0
      and every slot in 0..replay.by_age.size { replay.by_age[slot].measure(:size) == 0 }
  } by {
    no_first_estimate_moves(editions, periods, periods.start)
    prove every slot in 0..replay.by_age.size { replay.by_age[slot].measure(:size) == 0 } by {
      no_edition_revises(replay.question(slot, :size), editions, editions.size, periods)
    }
  }

  Analysis { youngest: ages.start, by_age: take replay.by_age, first_estimates }
}

// The state after some editions. Periods are counted from `origin`.
// - No period before `first_debut` was in the last edition's future, or got its first timely figure
//   in it.
// - `levels[n]` covers the last edition's figures for the periods before n, for n up to `end`. That
//   edition has no figure from `end` on.
data Replay {
  editions: [Reprint],
  origin: Int,
  youngest: Int,
  histories: List<History>,
  levels: List<Level>,
  by_age: List<Tally>,
  end: Size = 0,
  first_debut: Size = 0,
  base: BaseCode = no_base,
}

inline fn Replay.add(edit self, index: Size) {
  proved require index < @editions.size, @has_replayed(index)
  claim @is_same_job(old self) and @has_replayed(index + 1)

  heading = @editions[index].heading
  base = base_code(heading.edition.base)
  kept = min(max(heading.kept - @origin, 0), @end)
  (start, end) = (max(heading.periods.start - @origin, 0), max(heading.periods.end - @origin, 0))

  // Period n has the tally `newest - n`, unless that's pooled.
  newest = heading.edition.month() - @origin - @youngest
  if base == @base { @reprint(index, kept, newest) } else { @rebase(index, kept, base, newest) }

  // A future figure that's reprinted may now be a debut, though it hasn't changed.
  was_future = if index == 0 { 0 } else { max(@editions[index - 1].month() + 1 - @origin, 0) }
  (@end, @first_debut, @base) = (end, min(end, was_future), base)

  spec before = self
  var level = @levels[kept]
  @levels[kept + 1..start + 1].fill(level)
  proof pass_blanks(before, index, kept, start)
  for period in start..end {
    invariant @has_followed(index, period) and @has_counted(index, period)
    invariant @has_levels(index, period) and level == @levels[period]
    invariant @has_no_debut(index, min(period, @first_debut))

    figure = @editions[index].figure(@origin + period)
    if figure != blank { level.add(figure) }
    @compare(index, period, Estimate { figure, base }, newest)
    @levels[period + 1] = level
  }

  proof pass_blanks(self, index, end, @histories.size)
}

inline fn Replay.compare(edit self, index: Size, period: Size, estimate: Estimate, newest: Int) {
  proved require index < @editions.size, @has_followed(index, period), @has_counted(index, period)
  proved require estimate == @column(period)[index], newest == @newest(index)
  proved require reprints.are_rising(@editions)
  claim @is_same_job(old self)
    and @levels == old @levels
    and @end == old @end
    and @base == old @base
  claim @has_followed(index, period + 1) and @has_counted(index, period + 1)
  claim @first_debut
    == if revision.is_debut(@timely(period), index) {
      min(old @first_debut, period)
    } else {
      old @first_debut
    }

  if estimate.figure == blank { return }

  if @histories[period].add(estimate, index, @is_future(period, newest)) is some(change) {
    @by_age[min(newest - period, @by_age.size - 1)].add(change)
  }

  if @histories[period].debut == index { @first_debut = min(@first_debut, period) }
}

// Whether a figure's age would be negative.
inline fn Replay.is_future(self, period: Size, newest: Int) -> Bool { period > newest + @youngest }

inline fn Replay.was_printed(self, period: Size) -> Bool {
  @levels[period + 1].count > @levels[period].count
}

// Counts the figures that an edition keeps from the last one, on the same base.
inline fn Replay.reprint(edit self, index: Size, kept: Size, newest: Int) {
  proved require index < @editions.size, @has_replayed(index), @keeps(index, kept)
  proved require @base == @base_of(index), newest == @newest(index)
  claim @is_same_job(old self) and @levels == old @levels
  claim @has_followed(index, kept) and @has_counted(index, kept)

  pooled = @by_age.size - 1
  first_single = min(max(newest - pooled + 1, 0), kept)
  proof pooled_reprints(self, index, first_single)
  @by_age[pooled].add_unchanged(@levels[first_single])
  for period in first_single..min(kept, newest + 1) {
    invariant @is_same_job(old self) and @has_counted(index, period)

    proof one_reprint(old self, index, period)
    @by_age[newest - period].add_unchanged(@levels[period + 1].less(@levels[period]))
  }

  proof count_nothing(self, index, max(first_single, min(kept, newest + 1)), kept)

  // A history only needs to hear of reprints until the one that follows its debut.
  proof follow_old_reprints(old self, index, min(@first_debut, kept))
  for period in @first_debut..kept {
    invariant @is_same_job(old self) and @has_followed(index, min(period, kept))

    @repeat(index, period, @base, newest)
  }
}

// Moves the figures that an edition keeps from the last one to its new base.
fn Replay.rebase(edit self, index: Size, kept: Size, base: BaseCode, newest: Int) {
  proved require index < @editions.size, @has_replayed(index), @keeps(index, kept)
  proved require base == @base_of(index), base != @base, newest == @newest(index)
  claim @is_same_job(old self) and @levels == old @levels
  claim @has_followed(index, kept) and @has_counted(index, kept)

  proof count_nothing(self, index, 0, kept)
  for period in 0..kept { @repeat(index, period, base, newest) }
}

inline fn Replay.repeat(edit self, index: Size, period: Size, base: BaseCode, newest: Int) {
  proved require index < @editions.size, base == @base_of(index), @keeps(index, period + 1)
  proved require @has_followed(index, period), @has_levels(index - 1, period + 1)
  proved require reprints.are_rising(@editions), newest == @newest(index)
  claim @is_same_job(old self) and @has_followed(index, period + 1)

  if @was_printed(period) {
    @histories[period].repeat(base, index, @is_future(period, newest))
  }
}

// A period's earliest timely figure is a first estimate only if it took the series forward. The
// history in the oldest edition has been revised already, and history that's added later was never
// news.
fn tally_first_estimates(
  histories: [History],
  editions: ProofOnly<[Reprint]>,
  periods: ProofOnly<Span>,
) -> Tally {
  proved require histories.size == periods.size()
  proved require every at, history in histories {
    period = periods.start + at
    history.sums_up(column_of(editions, period), timely_column_of(editions, period), editions.size)
  }

  claim every measure: Measure {
    result.measure(measure) == first_to_last(measure, editions, periods, periods.start)
  }

  prove every at, history in histories { history.debut == debut_of(editions, periods.start + at) }
  prove every period in periods.start..periods.end {
    histories[period - periods.start].debut == debut_of(editions, period)
  }

  oldest_edition = histories.filter_map(history => history.debut).min()

  var totals = Tally(), earliest_of_later: Int? = none
  for at, history in reverse histories {
    invariant every measure: Measure {
      totals.measure(measure) == first_to_last(measure, editions, periods, periods.start + at)
    }

    invariant every later in periods.start + at..periods.end {
      if debut_of(editions, later) is some(index) {
        earliest_of_later is some(least) and least <= index
      }
    }

    invariant earliest_of_later is none or any later in periods.start + at..periods.end {
      debut_of(editions, later) == earliest_of_later
    }

    debut = history.debut else continue
    prove (oldest_edition == debut) == every other in periods.start..periods.end {
      (debut_of(editions, other) else debut) >= debut
    }

    if earliest_of_later is some(earliest) {
      if debut > earliest or (debut == earliest and oldest_edition == debut) { continue }
    }

    earliest_of_later = debut
    if history.total_revision() is some(change) { totals.add(change) }
  }

  totals
}
