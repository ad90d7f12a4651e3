// Part of the plain version, which only tests use.
//
// The rows that declare a series' editions, and the months that they fall in.
import ../calendar
import ../edition { Edition }
import ../sheet
import ./sheets { Row }
import ../span { Months, Span }

// An edition, and the row of the input that declares it.
pub data Entry { edition: Edition, row: Row }

pub fn Entry.parse(take row: Row) -> Entry {
  edition = Edition.parse(row.labels[1], row.labels[2]) catch e { fail row.place.error(e.message) }
  Entry { edition, row }
}

// The edition of each month from a series' first to its last, with none where one was skipped.
pub type Schedule { pub readonly months: Months, pub readonly by_month: List<Edition?> }
  where by_month.size == months.size()

// Takes the entries of one series, in any order.
pub fn Schedule.of(entries: [Entry]) -> Schedule {
  var months = span.empty
  for entry in entries { months = months.union(Span.only(entry.edition.month())) }

  var by_month = List<Edition?>.filled(months.size(), none)
  for entry in entries {
    month = entry.edition.month()
    if by_month[month - months.start] is not none {
      other = entries.first_where(each => each.edition.month() == month) else panic("it was seen")
      fail entry.conflict(other, "has two editions in {calendar.month_text(month)}")
    }

    // An empty base beside a stated one could mean either "unchanged" or "unknown".
    if (entry.edition.base is none) != (entries[0].edition.base is none) {
      fail entry.conflict(entries[0], "needs a base year in every edition or in none")
    }

    by_month[month - months.start] = entry.edition
  }

  Schedule { months, by_month }
}

fn Entry.conflict(self, other: Entry, problem: Str) -> sheet.InputError {
  @row.place.error("'{@row.series()}' {problem} (see {other.row.place.text()})")
}

// The editions, oldest first.
pub fn Schedule.editions(self) -> List<Edition> { @by_month.filter_map(edition => edition) }

pub fn Schedule.in_month(self, month: Int) -> Edition? {
  if @months.has(month) { @by_month[month - @months.start] } else { none }
}
