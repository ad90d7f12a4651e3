// Why no break is missed, and so why only copies lie between two of them.
part of breaks

// Places in a search are distances from its comma.
pub spec data Search { text: [u8], comma: Int, stride: Int }

pub spec fn Search.is_comma(self, at: Int) -> Bool { @text.get(@comma + at) == ',' }

pub spec fn Search.differs(self, at: Int) -> Bool {
  @text.get(@comma + at) != @text.get(@comma + at - @stride)
}

// Whether a byte has differed since the last comma before this place, counting that comma.
spec fn Search.has_changed(self, at: Int) -> Bool {
  at > 1 and (@differs(at - 1) or (not @is_comma(at - 1) and @has_changed(at - 1)))
}

// Whether a changed figure ends here, or a second empty cell does.
spec fn Search.is_break(self, at: Int) -> Bool {
  @is_comma(at)
    and if @is_comma(at - 1) { @is_comma(at - 2) } else { @differs(at) or @has_changed(at) }
}

pub spec fn Search.is_quiet(self, after: Int, end: Int) -> Bool {
  every at in after + 1..end { not @is_break(at) }
}

pub spec fn last_of(ends: [u16], count: Int) -> Int { ends.get(count - 1) else 0 }

pub spec fn Search.is_listed(self, ends: [u16], count: Int) -> Bool {
  0 <= count <= ends.size and every index in 0..count {
    last_of(ends, index) < ends[index] and @is_quiet(last_of(ends, index), ends[index])
  }
}

spec fn Search.carries(self, was: Carried, at: Int) -> Bool {
  was.comma == Int(@is_comma(at - 1))
    and was.empty == Int(@is_comma(at - 1) and @is_comma(at - 2))
    and was.changed == Int(@has_changed(at))
}

// Whether the mask has the vector's breaks up to its last bit, or all of them if it's whole.
spec fn Search.has_mask(self, found: u64, at: Int, is_whole: Bool) -> Bool {
  every place in at + 1..at + 65 {
    not @is_break(place)
      or has_bit(found, place - at - 1)
      or (not is_whole and every later in place - at..64 { not has_bit(found, later) })
  }
}

// A bit for each place that `has_changed`.
spec fn changed_so_far(commas: u64, changes: u64, was: Carried) -> u64 {
  seeds = ((changes <<% 1) | was.changed) & ~commas
  ((seeds +% ~commas) ^ seeds ^ ~commas) | (changes <<% 1) | was.changed
}

proof fn bits_are_carried(commas: u64, changes: u64, was: Carried) {
  require was.comma <= 1, was.empty <= 1, was.changed <= 1

  spec so_far = changed_so_far(commas, changes, was)
  spec next = breaks_in(commas, changes, was).next
  claim has_bit(so_far, 0) == (was.changed == 1)
  claim every k in 1..64 {
    has_bit(so_far, k)
      == (has_bit(changes, k - 1) or (not has_bit(commas, k - 1) and has_bit(so_far, k - 1)))
  }

  claim next.changed
    == Int(has_bit(changes, 63) or (not has_bit(commas, 63) and has_bit(so_far, 63)))
  claim next.comma == Int(has_bit(commas, 63))
    and next.empty == Int(has_bit(commas, 63) and has_bit(commas, 62))
}

spec fn was_comma(commas: u64, was: Carried, k: Int) -> Bool {
  if k == 0 { was.comma == 1 } else { has_bit(commas, k - 1) }
}

spec fn was_empty(commas: u64, was: Carried, k: Int) -> Bool {
  if k == 0 { was.empty == 1 } else { has_bit(commas, k - 1) and was_comma(commas, was, k - 1) }
}

proof fn bit_is_found(commas: u64, changes: u64, was: Carried, k: Int) {
  require was.comma <= 1, was.empty <= 1, was.changed <= 1, 0 <= k < 64, has_bit(commas, k)
  require if was_comma(commas, was, k) {
    was_empty(commas, was, k)
  } else {
    has_bit(changes | changed_so_far(commas, changes, was), k)
  }

  spec found = breaks_in(commas, changes, was).found
  spec second_empty = breaks_in(commas, changes, was).second_empty
  claim has_bit(found, k) or (second_empty != 0 and found >> k == 0)
}

proof fn vector_is_searched(search: Search, at: Int, commas: u64, changes: u64, was: Carried) {
  require at >= 0, search.carries(was, at + 1)
  require every k in 0..64 {
    has_bit(commas, k) == search.is_comma(at + 1 + k)
      and has_bit(changes, k) == search.differs(at + 1 + k)
  }

  spec found = breaks_in(commas, changes, was).found
  spec second_empty = breaks_in(commas, changes, was).second_empty
  claim search.has_mask(found, at, second_empty == 0)
    and search.carries(breaks_in(commas, changes, was).next, at + 65)

  bits_are_carried(commas, changes, was)
  spec so_far = changed_so_far(commas, changes, was)
  prove every k in 0..64 { has_bit(so_far, k) == search.has_changed(at + 1 + k) }
  prove every place in at + 1..at + 65 {
    not search.is_break(place)
      or has_bit(found, place - at - 1)
      or (second_empty != 0 and every later in place - at..64 { not has_bit(found, later) })
  } by {
    if search.is_break(place) { bit_is_found(commas, changes, was, place - at - 1) }
  }
}

// `left` has the bits of `all` that come after the last of `count` listed breaks.
spec fn Search.is_listing(
  self,
  ends: [u16],
  count: Int,
  end: Int,
  all: u64,
  left: u64,
  at: Int,
) -> Bool {
  last = last_of(ends, count)
  @is_listed(ends, count)
    and last <= at + 64
    and @is_quiet(last, at + 1)
    and left.count_ones() == end - count
    and every k in 0..64 { has_bit(left, k) == (at + 1 + k > last and has_bit(all, k)) }
}

proof fn one_more_end(
  search: Search,
  before: [u16],
  ends: [u16],
  index: Int,
  end: Int,
  all: u64,
  left: u64,
  at: Int,
  is_whole: Bool,
) {
  require search.is_listing(before, min(index, end), end, all, left, at),
    search.has_mask(all, at, is_whole)
  require 0 <= index < ends.size,
    ends[index] == at + 1 + masks.first_set_bit(left),
    ends == before.with_item_at(index, ends[index])
  claim search.is_listing(ends, min(index + 1, end), end, all, masks.clear_first_set_bit(left), at)

  prove (left == 0) == (left.count_ones() == 0)
  prove masks.clear_first_set_bit(left).count_ones() == max(left.count_ones() - 1, 0)

  if index < end {
    prove every place in max(last_of(before, index), at) + 1..ends[index] {
      not search.is_break(place)
    } by {
      prove not has_bit(left, place - at - 1) and has_bit(all, masks.first_set_bit(left))
    }
  }
}

proof fn all_are_listed(search: Search, ends: [u16], end: Int, all: u64, at: Int, is_whole: Bool) {
  require search.is_listing(ends, end, end, all, 0, at), search.has_mask(all, at, is_whole)
  claim not is_whole or search.is_quiet(last_of(ends, end), at + 65)
}

// A cell that ends with no break has only bytes that don't differ, and so did the comma before it.
pub proof fn cell_is_unchanged(search: Search, start: Int, end: Int) {
  require 0 <= start < end,
    not search.has_changed(end),
    every at in start + 1..end { not search.is_comma(at) }
  decreases end - start
  claim every at in max(start, 1)..end { not search.differs(at) }

  if start + 1 < end { cell_is_unchanged(search, start, end - 1) }
}

spec fn Search.next_comma(self, start: Int, limit: Int) -> Int {
  decreases limit - start
  claim result >= start
    and (start > limit or result <= limit)
    and (result >= limit or @is_comma(result))
  claim every at in start..result { not @is_comma(at) }

  if start >= limit or @is_comma(start) { start } else { @next_comma(start + 1, limit) }
}

// After a figure that ends at `start`, and before a comma that has no break up to it, comes a copy
// of that figure, or else one empty cell that ends at that comma.
pub proof fn what_follows(search: Search, start: Int, limit: Int) {
  require 0 <= start < limit, search.stride >= 2, search.is_quiet(start, limit + 1)
  require search.is_comma(start - search.stride), search.is_comma(start), search.is_comma(limit)
  require every at in start - search.stride + 1..start { not search.is_comma(at) }
  claim limit == start + 1
    or (start + search.stride <= limit
      and every at in start + 1..start + search.stride + 1 { not search.differs(at) })

  if limit > start + 1 {
    spec first = start + Int(search.is_comma(start + 1))
    spec end = search.next_comma(first + 1, limit)
    prove not search.is_break(end) and not search.is_comma(end - 1)
  }
}
