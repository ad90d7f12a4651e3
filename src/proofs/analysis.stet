// Why the replay counts each revision once, though it doesn't visit the figures that are reprinted.
part of analysis

spec fn Replay.column(self, period: Int) -> [Estimate] { column_of(@editions, @origin + period) }

spec fn Replay.timely(self, period: Int) -> [Estimate] {
  timely_column_of(@editions, @origin + period)
}

spec fn Replay.base_of(self, index: Int) -> Int {
  if 0 <= index < @editions.size {
    @editions[index].heading.edition.base else no_base
  } else {
    no_base
  }
}

spec fn Replay.newest(self, index: Int) -> Int {
  require 0 <= index < @editions.size

  @editions[index].month() - @origin - @youngest
}

spec fn Replay.is_same_job(self, earlier: Replay) -> Bool {
  @editions == earlier.editions
    and @origin == earlier.origin
    and @youngest == earlier.youngest
    and @histories.size == earlier.histories.size
    and @levels.size == earlier.levels.size
    and @by_age.size == earlier.by_age.size
}

spec fn Replay.question(self, slot: Int, measure: Measure) -> Question {
  Question { measure, age: @youngest + slot, is_pooled: slot == @by_age.size - 1 }
}

// The tallies have the editions before this one, and this one's periods before `end`.
spec fn Replay.has_counted(self, index: Int, end: Int) -> Bool {
  every slot in 0..@by_age.size {
    every measure: Measure {
      @by_age[slot].measure(measure)
        == @question(slot, measure)
            .of_editions(@editions, index, @origin, @origin + @histories.size)
          + @question(slot, measure).of_edition(@editions, index, @origin, @origin + end)
    }
  }
}

// So have the histories.
spec fn Replay.has_followed(self, index: Int, end: Int) -> Bool {
  every period in 0..@histories.size {
    @histories[period].sums_up(
      @column(period),
      @timely(period),
      if period < end { index + 1 } else { index },
    )
  }
}

// How many figures an edition printed for the periods `start..end`.
spec fn count_in(editions: [Reprint], index: Int, start: Int, end: Int) -> Int {
  decreases end - start

  if end <= start { return 0 }
  count_in(editions, index, start, end - 1) + Int(printed(editions, index, end - 1) != blank)
}

// The sum of their sizes.
spec fn total_in(editions: [Reprint], index: Int, start: Int, end: Int) -> Int {
  decreases end - start

  if end <= start { return 0 }
  figure = printed(editions, index, end - 1)
  total_in(editions, index, start, end - 1) + if figure == blank { 0 } else { max(figure, -figure) }
}

spec fn Replay.has_levels(self, index: Int, end: Int) -> Bool {
  end < @levels.size and every period in 0..end + 1 {
    @levels[period].count == count_in(@editions, index, @origin, @origin + period)
      and @levels[period].total == total_in(@editions, index, @origin, @origin + period)
  }
}

spec fn Replay.has_no_debut(self, index: Int, end: Int) -> Bool {
  every period in 0..end { not revision.is_debut(@timely(period), index) }
}

spec fn Replay.has_replayed(self, count: Int) -> Bool {
  @by_age.size > 0
    and reprints.are_rising(@editions)
    and @levels.size == @histories.size + 1
    and @base == @base_of(count - 1)
    and @has_followed(count, 0)
    and @has_counted(count, 0)
    and @has_levels(count - 1, @end)
    and @has_no_debut(count - 1, @first_debut)
    and if 0 < count <= @editions.size {
      @end == max(@editions[count - 1].heading.periods.end - @origin, 0)
        and @first_debut <= max(@editions[count - 1].month() + 1 - @origin, 0)
    } else {
      @end == 0
    }
}

// The periods before `end` are as in the edition before.
spec fn Replay.keeps(self, index: Int, end: Int) -> Bool {
  0 <= index < @editions.size
    and end <= @histories.size
    and end <= @end
    and (end == 0 or @origin + end <= @editions[index].heading.kept)
}

// Passes over periods that have no revision, or none of an age that has a tally.
proof fn count_nothing(replay: Replay, index: Int, start: Int, end: Int) {
  require 0 <= index < replay.editions.size, 0 <= start <= end, replay.has_counted(index, start)
  require every period in start..end {
    not is_revised(replay.column(period), index) or period > replay.newest(index)
  }

  decreases end - start
  claim replay.has_counted(index, end)

  if start < end { count_nothing(replay, index, start, end - 1) }
}

proof fn pass_blanks(replay: Replay, index: Int, start: Int, end: Int) {
  require 0 <= index < replay.editions.size, 0 <= start <= end
  require replay.has_counted(index, start), replay.has_followed(index, start)
  require every period in start..end {
    printed(replay.editions, index, replay.origin + period) == blank
  }

  claim replay.has_counted(index, end) and replay.has_followed(index, end)
}

// A figure that's kept on the same base is a revision of zero.
proof fn one_reprint(replay: Replay, index: Int, period: Int) {
  require 0 <= period,
    replay.keeps(index, period + 1),
    replay.base_of(index) == replay.base_of(index - 1)

  spec figure = printed(replay.editions, index - 1, replay.origin + period)
  claim every slot in 0..replay.by_age.size {
    every measure: Measure {
      replay.question(slot, measure).of_figure(replay.editions, index, replay.origin + period)
        == if figure != blank
            and slot == min(replay.newest(index) - period, replay.by_age.size - 1) {
              measure.of(figure, figure)
            } else {
              0
            }
    }
  }
}

// So the oldest of them can all be pooled at once.
proof fn pooled_reprints(replay: Replay, index: Int, end: Int) {
  require 0 <= end, replay.keeps(index, end), replay.base_of(index) == replay.base_of(index - 1)
  require end == 0 or replay.newest(index) - (end - 1) >= replay.by_age.size - 1
  decreases end

  spec all = replay.editions
  spec origin = replay.origin
  claim every slot in 0..replay.by_age.size {
    every measure: Measure {
      replay.question(slot, measure).of_edition(all, index, origin, origin + end)
        == if slot < replay.by_age.size - 1 {
          0
        } else {
          measure.of_unchanged(
            count_in(all, index - 1, origin, origin + end),
            total_in(all, index - 1, origin, origin + end),
          )
        }
    }
  }

  if end > 0 { pooled_reprints(replay, index, end - 1) }
}

proof fn follow_old_reprints(replay: Replay, index: Int, end: Int) {
  require 0 <= end, replay.keeps(index, end), replay.base_of(index) == replay.base_of(index - 1)
  require replay.has_followed(index, 0), replay.has_no_debut(index - 1, end)
  require reprints.are_rising(replay.editions)
  require end == 0 or (index > 0 and replay.origin + end <= replay.editions[index - 1].month() + 1)
  claim replay.has_followed(index, end)

  // This is why the replay may leave these histories alone.
  prove every period in 0..end {
    replay.histories[period].sums_up(replay.column(period), replay.timely(period), index + 1)
  } by {
    if replay.column(period)[index].figure != blank {
      revision.reprint_changes_nothing(
        replay.histories[period],
        replay.column(period),
        replay.timely(period),
        index,
      )
    }
  }
}

proof fn no_edition_revises(question: Question, editions: [Reprint], count: Int, periods: Span) {
  require was_only_rebased(editions), question.measure is :size
  decreases count
  claim question.of_editions(editions, count, periods.start, periods.end) == 0

  if count > 0 { no_edition_revises(question, editions, count - 1, periods) }
}

proof fn no_first_estimate_moves(editions: [Reprint], periods: Span, start: Int) {
  require was_only_rebased(editions), start >= periods.start
  decreases periods.end - start
  claim first_to_last(:size, editions, periods, start) == 0

  if start < periods.end { no_first_estimate_moves(editions, periods, start + 1) }
}

proof fn timely_columns_decide(
  measure: Measure,
  editions: [Reprint],
  others: [Reprint],
  periods: Span,
  start: Int,
) {
  require every period: Int {
    timely_column_of(editions, period) == timely_column_of(others, period)
  }

  decreases periods.end - start
  claim first_to_last(measure, editions, periods, start)
    == first_to_last(measure, others, periods, start)

  prove has_first_estimate(editions, periods, start) == has_first_estimate(others, periods, start)

  if start < periods.end {
    timely_columns_decide(measure, editions, others, periods, start + 1)
  }
}
