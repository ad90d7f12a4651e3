// Lays out the table that `shear` prints: its columns, and the parts that it's written in.
import ./archive { Series }
import ./buffer { Buffer }
import ./by_age
import ./span { Span }

// A column for each age that any of the series has.
pub fn ages_of(all: [Series]) -> Span {
  claim every series in all { result.covers(series.ages) }

  var ages: Span = span.empty
  for series in all { ages = ages.union(series.ages) }

  ages
}

// Some periods of the series at this index.
pub data Part { index: Size, periods: Span }

// About this many cells are written at a time.
pub const cells_per_part = 256 * 1024

pub fn periods_per_part(ages: Span) -> Size {
  cells_per_part.ceil_div(ages.size() + 1).round_up(by_age.strip_periods)
}

// Whether a series' periods before `end` are each in one of its parts.
pub spec fn have_periods(parts: [Part], index: Int, start: Int, end: Int) -> Bool {
  every period in start..end {
    any part in parts {
      part.index == index and part.periods.start <= period < part.periods.end
    }
  }
}

// Even a series with no periods gets a part, for its editions' rows.
pub fn parts_of(all: [Series], step: Size) -> List<Part> {
  require step > 0
  claim every at, each in all {
    have_periods(result, at, each.periods.start, each.periods.end)
  }

  var parts = List<Part>()
  for index, series in all {
    Span { start: first, end } = series.periods
    for start in first..max(end, first + 1) by step {
      parts.push(Part { index, periods: Span { start, end: min(start + step, end) } })
    }
  }

  parts
}

// A series' first part begins with its editions' rows.
pub fn add_part(edit out: Buffer, series: Series, periods: Span, ages: Span) {
  proved require series.is_whole()

  if periods.start == series.periods.start { by_age.add_edition_rows(edit out, series, ages) }
  by_age.add_period_rows(edit out, series, periods, ages)
}
