// One period's estimates, and which of the changes among them count as revisions.
import ./edition { Base }
import ./grid { Cell, blank }

// The cells of one row of a triangle, youngest first, and the base year of each one's edition.
pub data History { figures: [Cell], bases: [Base] } where figures.size == bases.size

// Only this module can make one, so every revision that's counted has passed its rules.
pub type Revision { pub readonly before: Int, pub readonly after: Int }

// The difference of two Ints may not fit in one.
pub fn Revision.amount(self) -> i128 { i128(@after) - @before }

// The change to this figure from the last one that was published before it.
pub inline fn History.revision_at(self, index: Size) -> Revision? {
  require index < @figures.size

  if @figures[index] == blank { return none }
  previous = try @figures[..index].find_last_where(figure => figure != blank)
  if @bases[previous] != @bases[index] { return none }
  Revision { before: @figures[previous], after: @figures[index] }
}

pub fn History.first_index(self) -> Int? { @figures.find_where(figure => figure != blank) }

// The change from the first figure to the last one before any change of base year.
pub fn History.total_revision(self) -> Revision? {
  first = try @first_index()
  var last = first
  for index in first + 1..@figures.size {
    if @figures[index] == blank { continue }
    if @bases[index] != @bases[first] { break }
    last = index
  }

  if last == first { none } else { Revision { before: @figures[first], after: @figures[last] } }
}
