// How a log's bytes hold its editions, and why they read back.
part of reprints

// Where an entry's heading starts, where its cells do, and where they end, and what was stored.
spec data Place {
  start: Int,
  cells: Int,
  end: Int,
  layout: Layout,
  all_marks: List<Int>,
  stored: List<Figure>,
}

// Without marks, what's stored is the cells themselves.
spec fn stand_for(all_marks: [Int], stored: [Figure], cells: [Figure]) -> Bool {
  opaque

  if all_marks.is_empty() { return stored == cells }
  marks.are_marks(all_marks, cells)
    and stored.size == marks.filled_in(cells, cells.size)
    and marks.are_figures(stored, cells, cells.size)
}

spec fn heading_before(entries: [Entry], index: Int) -> Heading {
  if 0 < index <= entries.size { entries[index - 1].heading } else { origin }
}

spec fn end_before(places: [Place], index: Int) -> Int {
  if 0 < index <= places.size { places[index - 1].end } else { 0 }
}

// Whether a heading is given by its first word, and by two more if it's long.
spec fn spells(
  word: u64,
  places: u64,
  row: u64,
  size: Int,
  last: Heading,
  heading: Heading,
  layout: Layout,
) -> Bool {
  Heading { edition: published, kept, periods, .. } = heading
  layout.width == field(word, 1, 3) + 1
    and published.date.day == field(word, 4, 5)
    and if field(word, 0, 1) == 0 {
      size == short_bytes
        and not layout.is_sparse
        and published.month() == last.edition.month() + field(word, 9, 3) - 4
        and published.base == last.edition.base
        and periods.start == last.periods.start + field(word, 12, 8) - 128
        and periods.end == periods.start + field(word, 20, 8)
        and kept == periods.start
        and heading.row == last.row + field(word, 28, 12)
    } else {
      size == long_bytes
        and published.month() == field(word, 9, 17)
        and (published.base else -1) == field(word, 26, 14) - 1
        and kept == field(places, 0, 20)
        and periods.start == field(places, 20, 20)
        and periods.end == field(places, 40, 20)
        and layout.is_sparse == (field(places, 60, 1) == 1)
        and heading.row == row
    }
}

proof fn short_fields(
  word: u64,
  width: Width,
  day: Int,
  months: u64,
  shift: u64,
  count: u64,
  rows: u64,
) {
  require 0 <= day < 32, months < 8, shift < 256, count < 256, rows < 4096
  require word
    == u64(((width - 1) << 1) | (day << 4))
      | (months << 9)
      | (shift << 12)
      | (count << 20)
      | (rows << 28)

  spec low = low_part(word, 5)
  claim field(low, 0, 1) == 0 and field(low, 1, 3) == width - 1 and field(low, 4, 5) == day
  claim field(low, 9, 3) == months and field(low, 12, 8) == shift
  claim field(low, 20, 8) == count and field(low, 28, 12) == rows
}

proof fn long_fields(word: u64, width: Width, day: Int, month: Month, base: Int) {
  require 0 <= day < 32, 0 <= base <= 10_000
  require word == 1 | (((width - 1) << 1) | (day << 4)) | (month << 9) | (base << 26)

  spec low = low_part(word, 5)
  claim field(low, 0, 1) == 1 and field(low, 1, 3) == width - 1 and field(low, 4, 5) == day
  claim field(low, 9, 17) == month and field(low, 26, 14) == base
}

proof fn place_fields(word: u64, kept: Position, start: Position, end: Position, is_sparse: Bool) {
  require word == kept | (start << 20) | (end << 40) | (Int(is_sparse) << 60), kept <= start <= end
  claim (field(word, 60, 1) == 1) == is_sparse
  claim field(word, 0, 20) == kept and field(word, 20, 20) == start and field(word, 40, 20) == end
}

spec fn has_heading(
  bytes: [u8],
  start: Int,
  end: Int,
  last: Heading,
  heading: Heading,
  layout: Layout,
) -> Bool {
  opaque

  claim if result { start < end }

  spells(
    word_at(bytes, start, 5),
    word_at(bytes, start + 5, 8),
    word_at(bytes, start + 13, 8),
    end - start,
    last,
    heading,
    layout,
  )
}

proof fn heading_is_kept(
  bytes: [u8],
  others: [u8],
  start: Int,
  end: Int,
  last: Heading,
  heading: Heading,
  layout: Layout,
) {
  require has_heading(bytes, start, end, last, heading, layout), start_alike(bytes, others, end)
  claim has_heading(others, start, end, last, heading, layout)

  buffer.word_is_kept(bytes, others, start, 5)
}

proof fn heading_is_loaded(
  bytes: [u8],
  start: Int,
  end: Int,
  last: Heading,
  heading: Heading,
  layout: Layout,
) {
  require has_heading(bytes, start, end, last, heading, layout), 0 <= start, end + 8 <= bytes.size
  claim spells(
    bytes.load_le64(start),
    word_at(bytes, start + 5, 8),
    word_at(bytes, start + 13, 8),
    end - start,
    last,
    heading,
    layout,
  )
  claim if end - start == long_bytes {
    word_at(bytes, start + 5, 8) == bytes.load_le64(start + 5)
      and word_at(bytes, start + 13, 8) == bytes.load_le64(start + 13)
  }

  if end - start == long_bytes {
    buffer.word_is_loaded(bytes, start + 5, 8)
    buffer.word_is_loaded(bytes, start + 13, 8)
  }
}

spec fn fits(figure: Int, width: Int) -> Bool {
  1 <= width <= 8 and (figure == blank or 2 * max(figure, -figure) < 1 << (8 * width))
}

proof fn figure_reads_back(figure: Int, width: Width) {
  require fits(figure, width)
  claim figure_in(u64.wrap(max(figure, blank >> (64 - 8 * width))), width) == figure
}

spec fn figure_at(bytes: [u8], at: Int, width: Int) -> Figure {
  opaque

  if 1 <= width <= 8 { figure_in(word_at(bytes, at, width), width) } else { blank }
}

proof fn figure_is_loaded(bytes: [u8], at: Int, width: Width) {
  require 0 <= at <= bytes.size - 8
  claim figure_at(bytes, at, width) == figure_in(bytes.load_le64(at), width)

  buffer.word_is_loaded(bytes, at, width)
  high_bytes_are_ignored(bytes.load_le64(at), width)
}

proof fn high_bytes_are_ignored(word: u64, width: Width) {
  claim figure_in(low_part(word, width), width) == figure_in(word, width)
}

spec fn has_cells(bytes: [u8], start: Int, width: Int, cells: [Figure], count: Int) -> Bool {
  count <= cells.size and every index in 0..count {
    figure_at(bytes, start + index * width, width) == cells[index]
  }
}

proof fn cells_are_kept(
  bytes: [u8],
  others: [u8],
  start: Int,
  width: Int,
  cells: [Figure],
  count: Int,
) {
  require has_cells(bytes, start, width, cells, count), width >= 1
  require start_alike(bytes, others, start + count * width)
  claim has_cells(others, start, width, cells, count)

  prove every index in 0..count {
    figure_at(others, start + index * width, width) == cells[index]
  } by {
    prove index * width + width <= count * width
  }
}

proof fn cell_is_loaded(
  bytes: [u8],
  from: Int,
  start: Int,
  width: Width,
  cells: [Figure],
  at: Int,
) {
  require has_cells(bytes, start, width, cells, cells.size), 0 <= at < cells.size
  require 0 <= from <= start, start + cells.size * width + 8 <= bytes.size
  claim loaded(bytes[from..], start - from + at * width, width) == cells[at]

  figure_is_loaded(bytes, start + at * width, width)
}

proof fn cells_are_loaded(reprint: Reprint, bytes: [u8], place: Place, entry: Entry) {
  spec count = entry.cells.size

  require reprint.heading == entry.heading, reprint.layout == place.layout
  require has_body(bytes, place, entry), 0 <= place.cells, place.end + 8 <= bytes.size
  require reprint.bytes == bytes[place.cells..]

  claim reprint.gives(entry)
  claim not place.layout.is_sparse
    or (place.all_marks.size == marks.count_for(count)
      and place.stored.size == marks.figures_before(
        loaded(reprint.bytes, count / cells_per_mark * mark_width, mark_width),
        count,
      ))
  claim place.layout.is_sparse or place.stored.size == count

  Span { start: first, end } = entry.heading.periods
  spec (width, start) = (place.layout.width, place.cells + place.all_marks.size * mark_width)
  prove every at in 0..place.all_marks.size {
    loaded(reprint.bytes, at * mark_width, mark_width) == place.all_marks[at]
  }

  prove every period in first..end { reprint.logged(period) == entry.cells[period - first] } by {
    spec at = period - first
    if not place.layout.is_sparse {
      cell_is_loaded(bytes, place.cells, start, width, place.stored, at)
    } else {
      spec mark = place.all_marks[at / cells_per_mark]
      prove marks.is_right(mark, entry.cells, at)
      prove loaded(reprint.bytes, at / cells_per_mark * mark_width, mark_width) == mark
      if entry.cells[at] != blank {
        cell_is_loaded(
          bytes,
          place.cells,
          start,
          width,
          place.stored,
          marks.filled_in(entry.cells, at),
        )
      }
    }
  }
}

spec fn has_body(bytes: [u8], place: Place, entry: Entry) -> Bool {
  Place { layout, all_marks, stored, .. } = place
  start = place.cells + all_marks.size * mark_width
  entry.cells.size == entry.heading.periods.size()
    and layout.is_sparse == not all_marks.is_empty()
    and stand_for(all_marks, stored, entry.cells)
    and place.end == start + stored.size * layout.width
    and place.end >= start
    and has_cells(bytes, place.cells, mark_width, all_marks, all_marks.size)
    and has_cells(bytes, start, layout.width, stored, stored.size)
}

spec fn has_entry(bytes: [u8], place: Place, last: Heading, entry: Entry) -> Bool {
  has_heading(bytes, place.start, place.cells, last, entry.heading, place.layout)
    and has_body(bytes, place, entry)
}

spec fn has_entries(bytes: [u8], size: Int, entries: [Entry], places: [Place]) -> Bool {
  places.size == entries.size and every index in 0..entries.size {
    0 <= places[index].start == end_before(places, index)
      and places[index].end <= size
      and has_entry(bytes, places[index], heading_before(entries, index), entries[index])
  }
}

// The entries lie end to end, and the last byte can be read as part of a word.
spec fn holds(out: Buffer, entries: [Entry], places: [Place]) -> Bool {
  out.size == end_before(places, places.size)
    and (out.size == 0 or out.size + 8 <= out.bytes.size)
    and has_entries(out.bytes, out.size, entries, places)
}

proof fn entries_are_kept(before: Buffer, after: Buffer, entries: [Entry], places: [Place]) {
  require holds(before, entries, places), after.extends(before)
  claim has_entries(after.bytes, before.size, entries, places)

  prove every index in 0..entries.size {
    has_entry(after.bytes, places[index], heading_before(entries, index), entries[index])
  } by {
    spec place = places[index]
    spec entry = entries[index]
    heading_is_kept(
      before.bytes,
      after.bytes,
      place.start,
      place.cells,
      heading_before(entries, index),
      entry.heading,
      place.layout,
    )
    Place { cells, layout, all_marks, stored, .. } = place
    spec start = cells + all_marks.size * mark_width
    cells_are_kept(before.bytes, after.bytes, cells, mark_width, all_marks, all_marks.size)
    cells_are_kept(before.bytes, after.bytes, start, layout.width, stored, stored.size)
  }
}

proof fn one_more_entry(
  before: Buffer,
  after: Buffer,
  entries: [Entry],
  places: [Place],
  entry: Entry,
  place: Place,
) {
  require holds(before, entries, places), after.extends(before), after.size + 8 <= after.bytes.size
  require place.start == before.size, place.end == after.size
  require has_entry(after.bytes, place, heading_before(entries, entries.size), entry)
  claim holds(after, entries + [entry], places + [place])

  entries_are_kept(before, after, entries, places)
}

pub proof fn printed_as_entered(all: [Reprint], entries: [Entry], index: Int) {
  require are_given(all, entries)
  decreases index
  claim every period: Int {
    printed(all, index, period) == entered(entries, index, period)
  }

  if index >= 0 { printed_as_entered(all, entries, index - 1) }
}

pub proof fn later_entry_changes_nothing(entries: [Entry], later: Entry, index: Int) {
  require index < entries.size
  decreases index
  claim every period: Int {
    entered(entries + [later], index, period) == entered(entries, index, period)
  }

  if index >= 0 { later_entry_changes_nothing(entries, later, index - 1) }
}

pub proof fn only_one_entry_is_new(before: [Entry], after: [Entry]) {
  require after.size == before.size + 1, before.is_prefix_of(after)
  claim every index in -1..before.size {
    every period: Int {
      entered(after, index, period) == entered(before, index, period)
    }
  }
}

pub proof fn both_lie_within(first: [Entry], second: [Entry], periods: Span, ages: Span) {
  require are_chained(second)
  claim lie_within(first + second, periods, ages)
    == (lie_within(first, periods, ages) and lie_within(second, periods, ages))

  prove every index in 0..second.size {
    every period: Size {
      entered(first + second, first.size + index, period) == entered(second, index, period)
    }
  }
}

proof fn each_lies_within(logs: [Log], periods: Span, ages: Span) {
  require lie_within(entries_in(logs), periods, ages),
    every log in logs { are_chained(log.entries) }
  decreases logs.size
  claim every log in logs { lie_within(log.entries, periods, ages) }

  if logs.last() is some(last) {
    spec earlier = logs[..logs.size - 1]
    both_lie_within(entries_in(earlier), last.entries, periods, ages)
    each_lies_within(earlier, periods, ages)
  }
}

// Whether an earlier edition, or else none, printed all that this one keeps.
spec fn gave_kept(all: [Reprint], source: Int?, index: Int) -> Bool {
  0 <= index < all.size and (source is none or 0 <= (source else 0) < index) and every period: Int {
    if period < all[index].heading.kept {
      printed(all, index, period) == printed(all, source else -1, period)
    }
  }
}

spec fn are_sources(sources: [Int?], all: [Reprint]) -> Bool {
  every index in 0..sources.size {
    gave_kept(all, sources[index], index)
      and if sources[index] is some(at) { all[at].heading.kept < all[index].heading.kept }
  }
}

// How much of the row is in use.
spec fn Replay.end(self, first_period: Int) -> Int {
  if 0 < @next <= @all.size {
    max(@all[@next - 1].heading.periods.end - first_period, 0)
  } else {
    0
  }
}

spec fn Replay.is_valid(self, first_period: Int) -> Bool {
  @sources.size == @all.size
    and are_sources(@sources, @all)
    and every index in 0..@all.size {
      @all[index].heading.kept
        <= if index == 0 { 0 } else { max(@all[index - 1].heading.periods.end, 0) }
    }
    and @end(first_period) <= @row.size
    and every at in 0..@end(first_period) {
      @row[at] == printed(@all, @next - 1, first_period + at)
    }
}

spec fn are_replays(replays: [Replay], logs: [Log], first_period: Int) -> Bool {
  replays.size <= logs.size and every which in 0..replays.size {
    are_given(replays[which].all, logs[which].entries) and replays[which].is_valid(first_period)
  }
}

// Whether the list has the editions of the logs before `last`, the first `count` of that one, and
// nothing that isn't an edition.
spec fn lists_all(order: [(Size, Size)], logs: [Log], last: Int, count: Int) -> Bool {
  every each in order { each.0 < logs.size and each.1 < logs[each.0].count }
    and every which in 0..min(last + 1, logs.size) {
      every index in 0..logs[which].count {
        (which == last and index >= count) or order.has((which, index))
      }
    }
}

spec fn has_merged(entries: [Entry], order: [(Size, Size)], logs: [Log], periods: Span) -> Bool {
  entries.size <= order.size and every at in 0..entries.size {
    order[at].0 < logs.size
      and is_same_edition(entries, at, logs[order[at].0].entries, order[at].1, periods)
  }
}

proof fn one_more_merged(
  entries: [Entry],
  entry: Entry,
  order: [(Size, Size)],
  logs: [Log],
  periods: Span,
) {
  spec at = entries.size

  require has_merged(entries, order, logs, periods), at < order.size, order[at].0 < logs.size
  require is_same_edition(entries + [entry], at, logs[order[at].0].entries, order[at].1, periods)

  claim has_merged(entries + [entry], order, logs, periods)

  prove every index in 0..at {
    is_same_edition(entries + [entry], index, logs[order[index].0].entries, order[index].1, periods)
  } by {
    later_entry_changes_nothing(entries, entry, index)
  }
}

// Whether the last entry has the first `end` figures of the row, and no others.
spec fn has_row(entries: [Entry], row: [Figure], end: Int, periods: Span) -> Bool {
  0 <= end <= row.size
    and row.size == periods.size()
    and every period in periods.start..periods.end {
      entered(entries, entries.size - 1, period)
        == if period - periods.start < end { row[period - periods.start] } else { blank }
    }
}

proof fn one_more_row(
  entries: [Entry],
  entry: Entry,
  earlier: [Figure],
  earlier_end: Int,
  row: [Figure],
  start: Int,
  end: Int,
  periods: Span,
) {
  require has_row(entries, earlier, earlier_end, periods), row.size == earlier.size
  require 0 <= start <= end <= row.size,
    start <= earlier_end,
    every at in 0..start { row[at] == earlier[at] }
  require entry.heading.kept == entry.heading.periods.start == periods.start + start
  require entry.heading.periods.end == periods.start + end, entry.cells == row[start..end]
  claim has_row(entries + [entry], row, end, periods)
}

proof fn all_are_merged(entries: [Entry], order: [(Size, Size)], logs: [Log], periods: Span) {
  require entries.size == order.size,
    has_merged(entries, order, logs, periods),
    lists_all(order, logs, logs.size, 0)
  claim has_same_editions(entries, logs, periods)

  prove every which in 0..logs.size {
    every index in 0..logs[which].count {
      has_edition(entries, logs[which].entries, index, periods)
    }
  } by {
    if order.find((which, index)) is some(at) {
      prove is_same_edition(entries, at, logs[which].entries, index, periods)
    }
  }

  prove every index in 0..entries.size {
    any log in logs { has_edition(log.entries, entries, index, periods) }
  } by {
    spec source = logs[order[index].0].entries
    prove is_same_edition(source, order[index].1, entries, index, periods)
  }
}

proof fn merged_lie_within(
  entries: [Entry],
  order: [(Size, Size)],
  logs: [Log],
  periods: Span,
  ages: Span,
) {
  require has_merged(entries, order, logs, periods), every log in logs { are_chained(log.entries) }
  require every entry in entries {
    periods.start <= entry.heading.periods.start and entry.heading.periods.end <= periods.end
  }

  require lie_within(entries_in(logs), periods, ages)
  claim lie_within(entries, periods, ages)

  each_lies_within(logs, periods, ages)
}

pub spec fn are_rising(all: [Reprint]) -> Bool {
  every later in 0..all.size {
    every earlier in 0..later { all[earlier].month() < all[later].month() }
  }
}

pub spec fn have_ages(all: [Reprint], ages: Span) -> Bool {
  every index in 0..all.size {
    every period: Size {
      printed(all, index, period) == blank or ages.start <= all[index].month() - period < ages.end
    }
  }
}

pub proof fn months_rise(all: [Reprint]) {
  require every index in 1..all.size { all[index - 1].month() < all[index].month() }
  claim are_rising(all)
}
