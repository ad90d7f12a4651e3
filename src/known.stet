// The latest published figure for each period, and the edition that it came from.
import ./archive { Series }
import ./buffer { Buffer }
import ./calendar { Month }
import ./digits { max_cell_bytes }
import ./edition { Edition }
import ./figures { Figure, blank }
import ./reprints { Reprint, printed }
import ./sheet
import ./span { Span }

pub const header = "series,period,figure,edition,base,age\n"

// `dropped_by` is the edition that stopped printing the figure, if one has.
data Latest { figure: Figure = blank, dropped_by: Size? = none }

inline fn Latest.leave_out(edit self, index: Size) {
  if @dropped_by is none { @dropped_by = index }
}

// Whether this is the last of the first `count` editions to print a figure for the period.
spec fn is_last_to_print(editions: [Reprint], count: Int, period: Int, index: Int) -> Bool {
  0 <= index < count
    and printed(editions, index, period) != blank
    and every later in index + 1..count { printed(editions, later, period) == blank }
}

// Whether this is what was known of a period after the first `count` editions.
spec fn Latest.is_known(self, editions: [Reprint], count: Int, period: Int) -> Bool {
  if @figure == blank {
    return every index in 0..count { printed(editions, index, period) == blank }
  }

  source = (@dropped_by else count) - 1
  is_last_to_print(editions, count, period, source)
    and @figure == printed(editions, source, period)
    and @dropped_by != count
}

simd fn latest_of_each(editions: [Reprint], periods: Span) -> List<Latest> {
  claim result.size == periods.size()
  claim every at, latest in result { latest.is_known(editions, editions.size, periods.start + at) }

  var all = List.filled(periods.size(), Latest {}), previous_end = 0
  for index, reprint in editions {
    invariant every at, latest in all { latest.is_known(editions, index, periods.start + at) }
    invariant previous_end == if index == 0 { 0 } else { editions[index - 1].heading.periods.end }

    spec before = all
    given = reprint.heading.periods
    for period in max(reprint.heading.kept, periods.start)..min(given.start, previous_end) {
      invariant are_updated(all, before, editions, index, periods.start, period)

      all[period - periods.start].leave_out(index)
    }

    for period in given.start..given.end {
      invariant are_updated(all, before, editions, index, periods.start, period)

      edit latest = all[period - periods.start]
      figure = reprint.figure(period)
      if figure == blank { latest.leave_out(index) } else { latest = Latest { figure } }
    }

    for period in max(given.end, periods.start)..previous_end {
      invariant are_updated(all, before, editions, index, periods.start, period)

      all[period - periods.start].leave_out(index)
    }

    previous_end = given.end
  }

  all
}

// The periods before `end` have taken in this edition, and the rest are as they were.
spec fn are_updated(
  all: [Latest],
  before: [Latest],
  editions: [Reprint],
  index: Int,
  first: Int,
  end: Int,
) -> Bool {
  all.size == before.size and every at, latest in all {
    if first + at < end {
      latest.is_known(editions, index + 1, first + at)
    } else {
      latest == before[at]
    }
  }
}

// Adds a line of CSV for each period that has a figure.
pub fn add_rows(edit out: Buffer, source: Series) {
  claim add_latest.calls.size == 1
  claim before add_latest(_, _, editions, periods) {
    reprints.are_given(editions, source.entries()) and periods == source.periods
  }

  add_latest(edit out, sheet.label_of(source.name), source.reprints(), source.periods)
}

spec fn was_ever_printed(editions: [Reprint], period: Int) -> Bool {
  any index in 0..editions.size { printed(editions, index, period) != blank }
}

simd fn add_latest(edit out: Buffer, label: [u8], editions: [Reprint], periods: Span) {
  // A row has its period's last published figure, and the edition that printed it.
  claim before add_row(_, _, period, figure, published) {
    any index in 0..editions.size {
      is_last_to_print(editions, editions.size, period, index)
        and figure == printed(editions, index, period)
        and published == editions[index].heading.edition
    }
  }

  // Each period that has ever had a figure gets a row.
  claim every wanted in periods.start..periods.end {
    if was_ever_printed(editions, wanted) {
      any add_row(_, _, period, _, _) returned _ { period == wanted }
    }
  }

  // The rows are in order, and none is repeated.
  claim before add_row(_, _, period, _, _) {
    every add_row(_, _, earlier, _, _) returned _ { earlier < period }
  }

  for index, latest in latest_of_each(editions, periods) {
    invariant every wanted in periods.start..periods.start + index {
      if was_ever_printed(editions, wanted) {
        any add_row(_, _, period, _, _) returned _ { period == wanted }
      }
    }

    if latest.figure == blank { continue }
    published = editions[(latest.dropped_by else editions.size) - 1].heading.edition
    add_row(edit out, label, periods.start + index, latest.figure, published)
  }
}

inline fn add_row(
  edit out: Buffer,
  label: [u8],
  period: Month,
  figure: Figure,
  published: Edition,
) {
  out.add(label)
  out.make_room(4 * max_cell_bytes)
  digits.add_month(edit out, period)
  digits.add_cell(edit out, figure)
  out.add_word(',', 1)
  digits.add_edition(edit out, published)
  digits.add_cell(edit out, published.month() - period)
  out.add_word('\n', 1)
}
