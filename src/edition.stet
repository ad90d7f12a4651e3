// The editions of a series: when each came out, and on which base year.
import time { Date }
import ./calendar { Month }
import ./sheet { Problem }

// This is none for a series that has no base year, such as a count of people.
pub type Base = time.Year?

pub data Edition { date: Date, base: Base }

pub fn Edition.month(self) -> Month {
  claim result / 12 == @date.year and result % 12 + 1 == @date.month

  calendar.month_of(@date)
}

pub fn Edition.base_text(self) -> Text { @base?.zero_pad(4) else "" }

// A series has at most one edition a month, and a base year in all of them or in none.
pub fn Edition.may_follow(self, earlier: Edition) -> Bool {
  @month() > earlier.month() and (@base is none) == (earlier.base is none)
}

pub fn Edition.parse(date_text: Str, base_text: Str) -> Edition {
  date = Date.parse(date_text)
    else fail Problem("the edition '{date_text}' isn't a date such as 2024-02-15")
  base = parse_year(base_text)
  if base is none and not base_text.is_empty() {
    fail Problem("the base '{base_text}' isn't a year such as 2020")
  }

  Edition { date, base }
}

fn parse_year(text: Str) -> time.Year? {
  if text.size == 4 { time.Year.of(try text.parse_digits(10)) } else { none }
}
