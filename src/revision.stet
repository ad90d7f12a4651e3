// Which changes to a figure count as revisions.
import ./edition { Base }
import ./figures { Figure, blank }

// A base year or `no_base`. These compare faster than optional years do.
pub type BaseCode = i16
pub const no_base: BaseCode = -1

pub inline fn base_code(base: Base) -> BaseCode {
  claim result == (base else -1)

  base.map(year => i16(year)) else no_base
}

// A period's figure, and the base year of the edition that printed it.
pub data Estimate { figure: Figure, base: BaseCode }

// Only this module can make one, so every change that's counted has passed its rule.
pub type Revision { pub readonly before: Int, pub readonly after: Int }

// The difference of two Ints may not fit in one.
pub inline fn Revision.amount(self) -> i128 { i128(@after) - @before }

pub inline fn Revision.between(earlier: Estimate, later: Estimate) -> Revision? {
  claim (result is not none)
    == (earlier.figure != blank and later.figure != blank and earlier.base == later.base)
  claim if result is some(found) {
    found.before == earlier.figure and found.after == later.figure
  }

  if earlier.figure == blank or later.figure == blank or earlier.base != later.base { return none }
  Revision { before: earlier.figure, after: later.figure }
}

const nothing = Estimate { figure: blank, base: no_base }

// The claims below take a period's `column`, which has an estimate for each edition in turn. The
// figure is blank if that edition left it out.

// Which of the first `count` editions gave the last figure, or -1 if none gave one.
pub spec fn last_before(column: [Estimate], count: Int) -> Int {
  claim result == -1 or (0 <= result < min(count, column.size) and column[result].figure != blank)
  claim every later in result + 1..min(count, column.size) { column[later].figure == blank }

  if count <= 0 { return -1 }
  if count <= column.size and column[count - 1].figure != blank { return count - 1 }
  last_before(column, count - 1)
}

pub spec fn is_debut(column: [Estimate], index: Int) -> Bool {
  0 <= index < column.size and column[index].figure != blank and last_before(column, index) == -1
}

// Which of the first `count` editions gave the last figure before any change of base, or -1.
pub spec fn end_of_first_base(column: [Estimate], count: Int) -> Int {
  claim (result == -1) == (last_before(column, count) == -1)
  claim result == -1
    or (0 <= result <= last_before(column, count) and column[result].figure != blank)

  // Every earlier figure is on its base, and the next one isn't.
  claim every earlier in 0..result {
    column[earlier].figure == blank or column[earlier].base == column[result].base
  }

  claim every next in 0..min(count, column.size) {
    if result >= 0 and column[next].figure != blank and last_before(column, next) == result {
      column[next].base != column[result].base
    }
  }

  if count <= 0 { return -1 }
  (end, last) = (end_of_first_base(column, count - 1), last_before(column, count - 1))
  if count > column.size or column[count - 1].figure == blank { return end }
  if last == -1 or (end == last and column[last].base == column[count - 1].base) {
    count - 1
  } else {
    end
  }
}

// What has to be remembered of a period's estimates. `latest` may be a future figure, which was
// published before the period's month, but the rest leave those out. `debut` is the edition that
// gave the first. `settled` is the last that came after it and before any change of base, once
// there's been one.
pub type History {
  latest: Estimate = nothing,
  was_compared: Bool = false,
  pub readonly debut: Size? = none,
  first: Estimate = nothing,
  settled: Estimate? = none,
}

// Whether this is what should be remembered after the first `count` editions. `timely` is the
// column with blanks for its future figures.
pub spec fn History.sums_up(self, column: [Estimate], timely: [Estimate], count: Int) -> Bool {
  opaque

  (last, end) = (last_before(column, count), end_of_first_base(timely, count))
  latest = if last == -1 { nothing } else { column[last] }
  first = @debut else return end == -1 and self == History { latest }
  is_debut(timely, first)
    and first <= end
    and last == last_before(timely, count)
    and @first == timely[first]
    and @latest == latest
    and @latest == timely[last]
    and (@settled is none) == (end == last)
    and @last_on_first_base() == if end == first { nothing } else { timely[end] }
}

// `timely` starts with the first edition for which the period isn't in the future.
pub spec fn agree_at(column: [Estimate], timely: [Estimate], index: Int, is_future: Bool) -> Bool {
  0 <= index < column.size
    and timely.size == column.size
    and if is_future {
      last_before(timely, index + 1) == -1
    } else {
      timely[index] == column[index]
    }
}

pub fn History.new() -> History {
  claim every column: List<Estimate>, timely: List<Estimate> { result.sums_up(column, timely, 0) }

  History {}
}

// A history needn't hear of a reprint on the same base, once it has two timely figures.
pub proof fn reprint_changes_nothing(
  history: History,
  column: [Estimate],
  timely: [Estimate],
  index: Int,
) {
  require agree_at(column, timely, index - 1, false), agree_at(column, timely, index, false)
  require history.sums_up(column, timely, index)
  require column[index] == column[index - 1], not is_debut(timely, index - 1)
  claim history.sums_up(column, timely, index + 1)
}

// Whether this edition's figure revises the last one that was published.
pub spec fn is_revised(column: [Estimate], index: Int) -> Bool {
  last = last_before(column, index)
  0 <= index < column.size
    and column[index].figure != blank
    and last >= 0
    and column[last].base == column[index].base
}

// Whether the period will have seen a change of base, once it has a figure on this one.
spec fn History.is_past_first_base(self, base: BaseCode) -> Bool {
  @debut is not none and (@settled is not none or base != @latest.base)
}

// From then on nothing alters the first estimate's revision, not even a return to its base.
spec fn History.stays_settled(self, earlier: History) -> Bool {
  @debut is not none and @settled is not none and @total_revision() == earlier.total_revision()
}

// Returns the change from the last figure that was published, if it's a revision.
pub inline fn History.add(
  edit self,
  estimate: Estimate,
  edition: Size,
  is_future: Bool,
) -> Revision? {
  require estimate.figure != blank
  claim result == Revision.between(old @latest, estimate)
  claim @latest == estimate
  claim if (old self).is_past_first_base(estimate.base) { @stays_settled(old self) }

  // The figure is compared with the last one that was published, unless the base has changed.
  claim every column: List<Estimate>, timely: List<Estimate> {
    if (old self).sums_up(column, timely, edition)
        and agree_at(column, timely, edition, is_future)
        and column[edition] == estimate {
      @sums_up(column, timely, edition + 1)
        and (result is not none) == is_revised(column, edition)
        and if result is some(found) {
          found.before == column[last_before(column, edition)].figure
            and found.after == estimate.figure
        }
    }
  }

  change = Revision.between(@latest, estimate)
  if change is not none and @debut is not none {  // This usual case is quicker by itself.
    (@latest.figure, @was_compared) = (estimate.figure, true)
    return change
  }

  @move_to(estimate, edition, is_future)
  change
}

// Notes that the latest figure was printed again, on this base.
pub inline fn History.repeat(edit self, base: BaseCode, edition: Size, is_future: Bool) {
  claim @latest == Estimate { figure: old @latest.figure, base }
  claim if (old self).is_past_first_base(base) { @stays_settled(old self) }
  claim every column: List<Estimate>, timely: List<Estimate> {
    if (old self).sums_up(column, timely, edition)
        and agree_at(column, timely, edition, is_future)
        and edition > 0
        and column[edition - 1].figure != blank
        and column[edition] == Estimate { figure: column[edition - 1].figure, base } {
      @sums_up(column, timely, edition + 1)
    }
  }

  @move_to(Estimate { figure: @latest.figure, base }, edition, is_future)
}

inline fn History.move_to(edit self, estimate: Estimate, edition: Size, is_future: Bool) {
  if @debut is none {
    if not is_future { (@debut, @first) = (edition, estimate) }
  } else if estimate.base == @latest.base {
    @was_compared = true
  } else {
    @settle()
  }

  @latest = estimate
}

inline fn History.settle(edit self) {
  if @settled is none { @settled = @last_on_first_base() }
}

inline fn History.last_on_first_base(self) -> Estimate {
  @settled else if @was_compared { @latest } else { nothing }
}

// The change from the first timely figure to the last one before any change of base year.
pub inline fn History.total_revision(self) -> Revision? {
  claim every column: List<Estimate>, timely: List<Estimate> {
    if @sums_up(column, timely, timely.size) {
      end = end_of_first_base(timely, timely.size)
      (result is not none) == (end >= 0 and not is_debut(timely, end))
        and if result is some(found) {
          @debut is some(first)
            and is_debut(timely, first)
            and found.before == timely[first].figure
            and found.after == timely[end].figure
        }
    }
  }

  Revision.between(@first, @last_on_first_base())
}
