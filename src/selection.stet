// Which editions a command may look at. The rest are dropped before their figures are even read,
// so they can't affect its answer.
import cli
import time { Date }
import ./edition { Entry }

pub data Selection {
  as_of: Date? = none,      // use only the editions published on or before this date
  series: Text? = none,     // use only this series
  base: time.Year? = none,  // use only the editions on this base year
}

pub Selection is cli.Cli {
  as_of as "--as-of DATE", series as "--series NAME", base as "--base YEAR"
}

fn Selection.allows(self, entry: Entry) -> Bool {
  if @as_of is some(date) and entry.edition.date > date { return false }
  if @series is some(name) and entry.row.series() != name { return false }
  @base is none or entry.edition.base == @base
}

pub fn Selection.apply(self, take entries: List<Entry>) -> List<Entry> {
  entries.retain(entry => @allows(entry))
  entries
}
