// The editions of a series: when each came out, and on which base year.
import time { Date }
import ./calendar { Month }
import ./sheet { Row }
import ./span { Months, Span }

// This is none for a series that has no base year, such as a count of people.
pub type Base = time.Year?

pub data Edition { date: Date, base: Base }

pub fn Edition.month(self) -> Month { calendar.month_of(@date) }

pub fn Edition.base_text(self) -> Text { @base?.zero_pad(4) else "" }

// An edition, and the row of the input that declares it.
pub data Entry { edition: Edition, row: Row }

pub fn Entry.parse(take row: Row) -> Entry {
  [_, date_text, base_text, ..] = row.labels else panic("both kinds of sheet have these labels")
  date = Date.parse(date_text)
    else fail row.place.error("the edition '{date_text}' isn't a date such as 2024-02-15")
  base = parse_year(base_text)
  if base is none and not base_text.is_empty() {
    fail row.place.error("the base '{base_text}' isn't a year such as 2020")
  }

  Entry { edition: Edition { date, base }, row }
}

fn parse_year(text: Str) -> time.Year? {
  if text.size == 4 { time.Year.of(try text.parse_digits(10)) } else { none }
}

// The edition of each month from a series' first to its last, with none where one was skipped.
pub type Schedule { pub readonly months: Months, pub readonly by_month: List<Edition?> }
  where by_month.size == months.size()

// Takes the entries of one series, in any order.
pub fn Schedule.of(entries: [Entry]) -> Schedule {
  var months = span.empty
  for entry in entries { months = months.union(Span.only(entry.edition.month())) }

  var by_month = List<Edition?>.filled(months.size(), none)
  for entry in entries {
    month = entry.edition.month()
    if by_month[month - months.start] is not none {
      other = entries.first_where(each => each.edition.month() == month) else panic("it was seen")
      fail entry.conflict(other, "has two editions in {calendar.month_text(month)}")
    }

    // An empty base beside a stated one could mean either "unchanged" or "unknown".
    if (entry.edition.base is none) != (entries[0].edition.base is none) {
      fail entry.conflict(entries[0], "needs a base year in every edition or in none")
    }

    by_month[month - months.start] = entry.edition
  }

  Schedule { months, by_month }
}

fn Entry.conflict(self, other: Entry, problem: Str) -> sheet.InputError {
  @row.place.error("'{@row.series()}' {problem} (see {other.row.place.text()})")
}

// The editions, oldest first.
pub fn Schedule.editions(self) -> List<Edition> { @by_month.filter_map(edition => edition) }

pub fn Schedule.in_month(self, month: Int) -> Edition? {
  if @months.has(month) { @by_month[month - @months.start] } else { none }
}
