// Part of the plain version, which only tests use.
//
// One period's estimates, and which of the changes among them count as revisions.
import ../edition { Base }
import ./grid { Cell, blank }

// The cells of one row of a triangle, youngest first, and the base year of each one's edition.
pub data History { figures: [Cell], bases: [Base] } where figures.size == bases.size

// Only this module can make one, so every revision that's counted has passed its rules.
pub type Revision { pub readonly before: Int, pub readonly after: Int }

// The difference of two Ints may not fit in one.
pub fn Revision.amount(self) -> i128 { i128(@after) - @before }

// Whether these are two figures with nothing but blanks between them.
spec fn History.are_successive(self, earlier: Int, later: Int) -> Bool {
  0 <= earlier < later < @figures.size
    and @figures[earlier] != blank
    and @figures[later] != blank
    and every between in earlier + 1..later { @figures[between] == blank }
}

// Whether the figure only ever changed along with the base year.
spec fn History.was_only_rebased(self) -> Bool {
  every a in 0..@figures.size {
    every b in 0..@figures.size {
      if @figures[a] != blank and @figures[b] != blank and @bases[a] == @bases[b] {
        @figures[a] == @figures[b]
      }
    }
  }
}

// The change to this figure from the last one that was published before it.
pub inline fn History.revision_at(self, index: Size) -> Revision? {
  require index < @figures.size
  claim every earlier in 0..index {
    if @are_successive(earlier, index) {
      (result is not none) == (@bases[earlier] == @bases[index])
        and if result is some(found) {
          found.before == @figures[earlier] and found.after == @figures[index]
        }
    }
  }

  claim if @figures[index] == blank or @figures[..index].all(cell => cell == blank) {
    result is none
  }

  claim if @was_only_rebased() and result is some(found) { found.before == found.after }

  if @figures[index] == blank { return none }
  previous = try @figures[..index].find_last_where(figure => figure != blank)
  if @bases[previous] != @bases[index] { return none }
  Revision { before: @figures[previous], after: @figures[index] }
}

pub fn History.first_index(self) -> Int? { @figures.find_where(figure => figure != blank) }

// The change from the first figure to the last one before any change of base year.
pub fn History.total_revision(self) -> Revision? {
  // It runs from the first figure to a later one, and every figure on the way has the same base.
  claim if result is some(found) {
    @first_index() is some(start)
      and found.before == @figures[start]
      and any end in start + 1..@figures.size {
        found.after == @figures[end]
          and found.after != blank
          and every at in start..end + 1 { @figures[at] == blank or @bases[at] == @bases[start] }
      }
  }

  claim if @was_only_rebased() and result is some(found) { found.before == found.after }

  first = try @first_index()
  var last = first
  for index in first + 1..@figures.size {
    invariant every at in first..index { @figures[at] == blank or @bases[at] == @bases[first] }

    if @figures[index] == blank { continue }
    if @bases[index] != @bases[first] { break }
    last = index
  }

  if last == first { none } else { Revision { before: @figures[first], after: @figures[last] } }
}
