// Why one pass over the editions finds every first estimate, and each one's later edition.
part of studies

spec fn Replay.is_job(self, editions: [Reprint], periods: Span, design: Design) -> Bool {
  identical(@editions, editions) and @periods == periods and @design == design
}

spec fn Replay.shows(self, index: Int) -> Bool {
  @row.size == @periods.size() and every at in 0..@row.size {
    @row[at] == printed(@editions, index, @periods.start + at)
      and (@start <= at < @end or @row[at] == blank)
  }
}

// Whether `standing` has a period's last timely figure, up to and including this edition's.
spec fn Replay.stands(self, index: Int, at: Int) -> Bool {
  source = source_of(@editions, index + 1, @periods.start + at)
  0 <= at < @standing.size
    and @standing[at].figure == printed(@editions, source, @periods.start + at)
    and (source < 0 or @standing[at].base == @editions[source].heading.edition.base)
}

spec fn Replay.has_standing(self, index: Int) -> Bool {
  not @design.carry
    or (@standing.size == @periods.size() and every at in 0..@standing.size {
      is_timely(@editions, index, @periods.start + at) or @stands(index, at)
    })
}

// Whether none of the first `count` editions had a timely figure from this period on.
spec fn stop_before(editions: [Reprint], periods: Span, count: Int, start: Int) -> Bool {
  every index in 0..count {
    every period in start..periods.end { not is_timely(editions, index, period) }
  }
}

// The last study is of the latest period that the first `count` editions reached.
spec fn Replay.has_reached(self, count: Int) -> Bool {
  if @all.size == 0 {
    return stop_before(@editions, @periods, count, @periods.start)
  }

  newest = @all[@all.size - 1].period
  @periods.start <= newest < @periods.end
    and stop_before(@editions, @periods, count, newest + 1)
    and any index in 0..count { is_timely(@editions, index, newest) }
}

spec fn Replay.have_firsts(self) -> Bool {
  every at in 0..@all.size {
    has_first(@all[at].period, @all[at].first, @editions, @periods, @design)
  }
}

// There's a study for each first estimate in the first `count` editions.
spec fn Replay.has_found(self, count: Int) -> Bool {
  @have_firsts()
    and are_in_order(@all)
    and lack_none(@all, @editions, @periods, count)
    and @has_reached(count)
}

// Each study has its later edition, if that's among the first `count`.
spec fn Replay.has_followed(self, count: Int) -> Bool {
  @first_pending <= @all.size
    and 0 <= count <= @editions.size
    and every at in 0..@all.size {
      month = @all[at].first.edition.month()
      count > 0
        and month <= @editions[count - 1].month()
        and if at < @first_pending {
          has_later(@all[at], @editions, @periods, @design)
        } else {
          @all[at].later is none and are_before(@editions, count, month + @design.after)
        }
    }
    and every later in 0..@all.size {
      every earlier in 0..later {
        @all[earlier].first.edition.month() <= @all[later].first.edition.month()
      }
    }
}

spec fn begin_alike(all: [Study], others: [Study]) -> Bool {
  all.size == others.size and every at in 0..all.size {
    all[at].period == others[at].period and all[at].first == others[at].first
  }
}

spec fn Replay.is_newest_before(self, newest: Int, end: Int) -> Bool {
  @row.size == @periods.size()
    and (newest == end
      or (@periods.start <= newest < min(end, @periods.end)
        and @row[newest - @periods.start] != blank))
    and every period in @periods.start..min(end, @periods.end) {
      @row[period - @periods.start] == blank or period <= newest < end
    }
}

// Whether `start..end` is where `add_first_estimates` looks.
spec fn Replay.is_window(self, index: Int, start: Int, end: Int) -> Bool {
  0 <= index < @editions.size
    and @shows(index)
    and @has_reached(index)
    and end == min(@periods.start + @end, @editions[index].month() + 1)
    and if @all.size > 0 {
      start == @all[@all.size - 1].period + 1
    } else {
      @is_newest_before(start, end)
    }
}

proof fn first_estimates_are_new(replay: Replay, index: Int, start: Int, end: Int, period: Int) {
  require replay.is_window(index, start, end)
  claim is_first_edition(replay.editions, replay.periods, index, period)
    == (start <= period < end
      and figure_in(replay.editions, replay.periods, index, period) != blank)
}

// The studies are the earlier ones, and those of this edition's periods in `start..end`.
spec fn Replay.has_added(self, before: [Study], index: Int, start: Int, end: Int) -> Bool {
  before.size <= @all.size
    and @have_firsts()
    and are_in_order(@all)
    and every at in 0..@all.size {
      if at < before.size {
        @all[at].period == before[at].period and @all[at].period < start
      } else {
        start <= @all[at].period < end
          and is_first_edition(@editions, @periods, index, @all[at].period)
      }
    }
    and every period in start..end {
      if is_first_edition(@editions, @periods, index, period) { has_period(@all, period) }
    }
}

proof fn all_are_found(before: Replay, after: Replay, index: Int, start: Int, end: Int) {
  require after.is_job(before.editions, before.periods, before.design)
  require before.has_found(index), before.is_window(index, start, end)
  require after.has_added(before.all, index, start, max(start, end))
  claim after.has_found(index + 1)

  spec editions = before.editions
  spec periods = before.periods
  prove every period: Int {
    is_first_edition(editions, periods, index, period)
      == (start <= period < end and figure_in(editions, periods, index, period) != blank)
  } by {
    first_estimates_are_new(before, index, start, end, period)
  }

  prove every period: Int {
    if has_period(before.all, period) { has_period(after.all, period) }
  }
}

spec fn is_debut_of(editions: [Reprint], period: Int) -> Bool {
  debut = analysis.debut_of(editions, period) else editions.size
  (analysis.debut_of(editions, period) is none or is_timely(editions, debut, period))
    and every index in 0..debut { not is_timely(editions, index, period) }
}

proof fn first_edition_is_kept(
  editions: [Reprint],
  periods: Span,
  longer: [Reprint],
  wider: Span,
  index: Int,
  period: Int,
) {
  require is_continued(editions, periods, longer, wider)
  require is_first_edition(editions, periods, index, period)
  claim is_first_edition(longer, wider, index, period)
}

proof fn figures_agree(
  editions: [Reprint],
  periods: Span,
  longer: [Reprint],
  wider: Span,
  index: Int,
  period: Int,
  carry: Bool,
) {
  require is_continued(editions, periods, longer, wider), 0 <= index < editions.size
  claim figure_for(editions, periods, index, period, carry)
    == figure_for(longer, wider, index, period, carry)
}

proof fn readings_agree(
  one: Reading,
  editions: [Reprint],
  periods: Span,
  other: Reading,
  longer: [Reprint],
  wider: Span,
  index: Int,
  period: Month,
  design: Design,
) {
  require is_continued(editions, periods, longer, wider)
  require is_reading(one, editions, periods, index, period, design)
  require is_reading(other, longer, wider, index, period, design)
  claim one == other

  // Neither of a rate's figures comes from a later edition.
  figures_agree(editions, periods, longer, wider, index, period, design.carry)
  figures_agree(editions, periods, longer, wider, index, period - design.lag, design.carry)
}

proof fn studies_agree(
  study: Study,
  editions: [Reprint],
  periods: Span,
  other: Study,
  longer: [Reprint],
  wider: Span,
  design: Design,
) {
  require is_continued(editions, periods, longer, wider)
  require study.period == other.period, study.later is not none
  require has_first(study.period, study.first, editions, periods, design)
  require has_first(other.period, other.first, longer, wider, design)
  require has_later(study, editions, periods, design), has_later(other, longer, wider, design)
  claim study == other

  spec period = study.period
  prove every index in 0..editions.size {
    if is_first_edition(editions, periods, index, period)
        and is_reading(study.first, editions, periods, index, period, design) {
      study.first == other.first
    }
  } by {
    readings_agree(
      study.first, editions, periods, other.first, longer, wider, index, period, design,
    )
  }
}

proof fn study_is_kept(
  study: Study,
  editions: [Reprint],
  periods: Span,
  now: [Study],
  longer: [Reprint],
  wider: Span,
  design: Design,
) {
  require is_continued(editions, periods, longer, wider), are_studies(now, longer, wider, design)
  require has_first(study.period, study.first, editions, periods, design)
  require study.later is not none, has_later(study, editions, periods, design)
  claim now.has(study)

  prove every index in 0..editions.size {
    if is_first_edition(editions, periods, index, study.period) { has_period(now, study.period) }
  } by {
    first_edition_is_kept(editions, periods, longer, wider, index, study.period)
  }

  prove every at in 0..now.size {
    if now[at].period == study.period { now[at] == study }
  } by {
    studies_agree(study, editions, periods, now[at], longer, wider, design)
  }
}

proof fn study_is_filled_in(
  study: Study,
  other: Study,
  editions: [Reprint],
  periods: Span,
  design: Design,
) {
  require study.period == other.period
  require has_first(study.period, study.first, editions, periods, design)
  require has_later(study, editions, periods, design)
  require has_first(other.period, other.first, editions, periods, Design { ..design, carry: false })
  require has_later(other, editions, periods, Design { ..design, carry: false })
  claim fills_in(study, other)
}

proof fn study_is_unrevised(study: Study, editions: [Reprint], periods: Span, design: Design) {
  require has_first(study.period, study.first, editions, periods, design)
  require has_later(study, editions, periods, design), analysis.was_only_rebased(editions)
  claim if study.status() is :compared(both) { both.first == both.later }
}
