// Months as consecutive numbers, so that an age is a subtraction.
import time
import ./span { calendar_months }

// Month 0 is January of the year 0000.
pub type Month = Int where 0 <= it < calendar_months

pub fn month_of(date: time.Date) -> Month { date.year * 12 + date.month - 1 }

pub fn parse_month(text: Str) -> Month? { month_of((try time.YearMonth.parse(text)).first_day()) }

pub fn month_text(month: Month) -> Text {
  "{time.YearMonth { year: month / 12, month: month % 12 + 1 }}"
}

pub fn range_text(first: Month, last: Month) -> Text {
  if first == last { month_text(first) } else { "{month_text(first)} to {month_text(last)}" }
}

expect range_text(24_287, 24_288) == "2023-12 to 2024-01"

test parse_month {
  "2023-12"    => 24_287
  "2024-01"    => 24_288
  "2024-13"    => none
  "2024-01-15" => none
}

test "a month reads back" (month: Month) { expect parse_month(month_text(month)) == month }
