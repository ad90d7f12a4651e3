// Which editions a command may look at. The rest are dropped before their figures are even read,
// so they can't affect its answer.
import cli
import time { Date }
import ./edition { Entry }

pub data Selection {
  as_of: Date? = none,      // use only the editions published on or before this date
  series: Text? = none,     // use only this series
  base: time.Year? = none,  // use only the editions on this base year
}

pub Selection is cli.Cli {
  as_of as "--as-of DATE", series as "--series NAME", base as "--base YEAR"
}

pub spec fn is_out_by(published: Date, date: Date) -> Bool {
  published.year * 10_000 + published.month * 100 + published.day
    <= date.year * 10_000 + date.month * 100 + date.day
}

fn Selection.allows(self, entry: Entry) -> Bool {
  // A date by itself leaves out the later editions, and only those.
  claim if @as_of is some(date) and @series is none and @base is none {
    result == is_out_by(entry.edition.date, date)
  }

  if @as_of is some(date) and entry.edition.date > date { return false }
  if @series is some(name) and entry.row.series() != name { return false }
  @base is none or entry.edition.base == @base
}

pub fn Selection.apply(self, take entries: List<Entry>) -> List<Entry> {
  claim result == (old entries).filter(entry => @allows(entry))
  claim if @as_of is some(date) {
    every entry in result { is_out_by(entry.edition.date, date) }
  }

  entries.retain(entry => @allows(entry))
  entries
}

// A later edition changes nothing, wherever it stands in the input and whatever it holds.
pub proof fn later_edition_is_ignored(
  wanted: Selection,
  before: List<Entry>,
  later: Entry,
  after: List<Entry>,
) {
  require wanted.as_of is some(date) and not is_out_by(later.edition.date, date)
  require before.size + after.size < Size.max_items()
  claim wanted.apply(before + [later] + after) == wanted.apply(before + after)
}
