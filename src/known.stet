// The latest published figure for each period, and the edition that it came from.
import ./archive { Series }
import ./buffer { Buffer }
import ./digits { max_cell_bytes }
import ./figures { Figure, blank }
import ./reprints { Reprint }
import ./sheet
import ./span { Span }

pub const header = "series,period,figure,edition,base,age\n"

// `dropped_by` is the edition that stopped printing the figure, if one has.
data Latest { figure: Figure = blank, dropped_by: Size? = none }

inline fn Latest.leave_out(edit self, index: Size) {
  if @dropped_by is none { @dropped_by = index }
}

simd fn latest_of_each(editions: [Reprint], periods: Span) -> List<Latest> {
  var all = List.filled(periods.size(), Latest {}), previous_end = 0
  for index, reprint in editions {
    given = reprint.heading.periods
    for period in max(reprint.heading.kept, periods.start)..min(given.start, previous_end) {
      all[period - periods.start].leave_out(index)
    }

    for period in given.start..given.end {
      edit latest = all[period - periods.start]
      figure = reprint.figure(period)
      if figure == blank { latest.leave_out(index) } else { latest = Latest { figure } }
    }

    for period in max(given.end, periods.start)..previous_end {
      all[period - periods.start].leave_out(index)
    }

    previous_end = given.end
  }

  all
}

// Adds a line of CSV for each period that has a figure.
pub simd fn add_rows(edit out: Buffer, source: Series) {
  editions = source.reprints()
  label = sheet.label_of(source.name)
  for index, latest in latest_of_each(editions, source.periods) {
    if latest.figure == blank { continue }
    period = source.periods.start + index
    published = editions[(latest.dropped_by else editions.size) - 1].heading.edition

    out.add(label)
    out.make_room(4 * max_cell_bytes)
    digits.add_month(edit out, period)
    digits.add_cell(edit out, latest.figure)
    out.add_word(',', 1)
    digits.add_edition(edit out, published)
    digits.add_cell(edit out, published.month() - period)
    out.add_word('\n', 1)
  }
}
