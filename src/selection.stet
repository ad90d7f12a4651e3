// Which editions a command may look at. The rest are dropped before their figures are even read,
// so they can't affect its answer.
import cli
import time { Date }
import ./edition { Edition }
import ./sheet

pub data Selection {
  as_of: Date? = none,      // use only the editions published on or before this date
  series: Text? = none,     // use only this series
  base: time.Year? = none,  // use only the editions on this base year
}

pub Selection is cli.Cli {
  as_of as "--as-of DATE", series as "--series NAME", base as "--base YEAR"
}

pub spec fn is_out_by(published: Date, date: Date) -> Bool {
  published.year * 10_000 + published.month * 100 + published.day
    <= date.year * 10_000 + date.month * 100 + date.day
}

// An edition has to meet every option that's given.
pub spec fn Selection.is_met_by(self, series: [u8], published: Edition) -> Bool {
  (if @as_of is some(date) { is_out_by(published.date, date) })
    and (if @series is some(name) { series == name })
    and (if @base is some(year) { published.base == year })
}

// Whether an edition is dated after `as_of`. If so, no mistake in its row may refuse the input.
pub inline fn Selection.is_too_late(self, published: Date) -> Bool {
  claim result == (@as_of is some(date) and not is_out_by(published, date))

  @as_of is some(date) and published > date
}

pub inline fn Selection.allows(self, series: Str, published: Edition) -> Bool {
  claim result == @is_met_by(series, published)

  // A date by itself leaves out the later editions, and only those.
  claim if @as_of is some(date) and @series is none and @base is none {
    result == is_out_by(published.date, date)
  }

  if @is_too_late(published.date) { return false }
  if @series is some(name) and series != name { return false }
  @base is none or published.base == @base
}

// Like `is_too_late`, for a row of which nothing but the date may be readable.
pub fn Selection.is_row_too_late(self, line: [u8]) -> Bool {
  @as_of is not none and sheet.date_of(line) is some(published) and @is_too_late(published)
}
