// The months in which a sheared series has figures. Each of them has to have an edition.

// For each month from `first`, the longest run of figures that starts in it.
pub type Coverage { first: Int = 0, reach: List<u16> = [] }

pub fn Coverage.new() -> Coverage { Coverage {} }

// Returns the items for `count` months from `start`, for the caller to raise.
pub inline fn Coverage.months(edit self, start: Int, count: Size) -> edit [u16] {
  if start < @first or start + count > @first + @reach.size { @widen(start, count) }
  @reach[start - @first..][..count]
}

fn Coverage.widen(edit self, start: Int, count: Size) {
  if @reach.is_empty() { @first = start }
  if start < @first {
    more = max(@first - start, @reach.size)
    (@first, @reach) = (@first - more, List<u16>.filled(more, 0) + @reach)
  }

  @reach.grow_to(start + count - @first, 0)
}

// Whether one of the first `count` runs has a figure in this month.
spec fn Coverage.has(self, month: Int, count: Int) -> Bool {
  any index in 0..min(count, @reach.size) {
    @first + index <= month < @first + index + @reach[index]
  }
}

spec fn is_in_any(stretches: [(Int, Int)], month: Int) -> Bool {
  any stretch in stretches { stretch.0 <= month < stretch.1 }
}

// Where each stretch of covered months starts and ends. They may lie outside the calendar.
pub fn Coverage.stretches(self) -> List<(Int, Int)> {
  claim every month: Int { is_in_any(result, month) == @has(month, @reach.size) }

  var all = List<(Int, Int)>()
  for index, length in @reach {
    // The stretches so far have just the months of the runs so far.
    invariant every each: Int { is_in_any(all, each) == @has(each, index) }
    invariant every stretch in all { stretch.0 < @first + index }

    if length == 0 { continue }
    month = @first + index
    if edit all.last() is some(stretch) and stretch.1 >= month {
      stretch.1 = max(stretch.1, month + length)
    } else {
      all.push((month, month + length))
    }
  }

  all
}

test "runs that touch are joined, in whatever order they come" {
  var covered = Coverage()
  covered.months(10, 3).copy_from([2, 0, 1])
  covered.months(-5, 2).copy_from([0, 1])
  covered.months(14, 1).fill(1)
  expect covered.stretches() == [(-4, -3), (10, 13), (14, 15)]
}
