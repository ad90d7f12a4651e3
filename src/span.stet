// Runs of consecutive months or ages, which label the rows and columns of a table.

// The number of months in the years 0000 to 9999.
pub const calendar_months = 120_000

// A month's number, an age in months, or the end of a run of either.
pub type Position = Int where -calendar_months <= it <= calendar_months

// The positions in `start..end`.
pub data Span { start: Position, end: Position } where start <= end

// A run of months. Only ages can be negative.
pub type Months = Span where it.start >= 0

pub const empty: Months = Span { start: 0, end: 0 }

pub fn Span.only(position: Position) -> Span {
  require position < calendar_months

  Span { start: position, end: position + 1 }
}

pub fn Span.size(self) -> Size { @end - @start }

pub fn Span.is_empty(self) -> Bool { @start == @end }

pub fn Span.has(self, position: Int) -> Bool { @start <= position < @end }

pub spec fn Span.covers(self, other: Span) -> Bool {
  other.start == other.end or (@start <= other.start and other.end <= @end)
}

// How many positions come before this span, in one that contains it.
pub fn Span.offset_in(self, whole: Span) -> Size {
  if @is_empty() { 0 } else { @start - whole.start }
}

// The shortest span that has all the positions of both.
pub fn Span.union(self, other: Span) -> Span {
  if @is_empty() { return other }
  if other.is_empty() { return self }
  Span { start: min(@start, other.start), end: max(@end, other.end) }
}

expect Span.only(3).union(Span.only(7)) == Span { start: 3, end: 8 }
expect empty.union(Span.only(7)) == Span.only(7)
expect Span.only(-7).union(empty) == Span.only(-7)
