// A compact log of a series' editions. An edition mostly reprints the one before it, so the log
// holds only its figures from the first one that changed.
part proofs/reprints

import time { Date }
import ./buffer { Buffer, low_part, prefetch_bytes, start_alike, word_at }
import ./calendar { Month }
import ./edition { Base, Edition }
import ./figures { Figure, blank }
import ./marks { cells_per_mark }
import ./span { Position, Span }

// How many bytes each of an edition's figures takes. The lowest number of that size is a blank.
type Width = Int where 1 <= it <= 8

// A sparse edition has marks, and then just the figures that aren't blank.
data Layout { width: Width, is_sparse: Bool }

const mark_width = 7

// The periods before `kept` are as in the log's previous edition, those in `periods` have their
// figures in the log, and all others are blank. `row` is where the input had the edition.
pub data Heading { edition: Edition, row: Size, kept: Position, periods: Span }
  where kept <= periods.start

pub type Reprint { pub readonly heading: Heading, layout: Layout, bytes: [u8] }

pub inline fn Reprint.month(self) -> Month { @heading.edition.month() }

// The figure in a word's low bytes.
inline fn figure_in(word: u64, width: Width) -> Figure {
  spare_bits = 64 - 8 * width
  high = Int.wrap(word <<% spare_bits)
  if high == blank { blank } else { high >> spare_bits }
}

spec fn loaded(bytes: [u8], at: Int, width: Width) -> Figure {
  opaque

  claim blank <= result <= Int.max_value()

  if 0 <= at <= bytes.size - 8 { figure_in(bytes.load_le64(at), width) } else { blank }
}

inline fn load(bytes: [u8], at: Int, width: Width) -> Figure {
  claim result == loaded(bytes, at, width)

  figure_in(bytes.load_le64(at), width)
}

inline fn Reprint.mark(self, at: Size) -> Int {
  load(@bytes, at / cells_per_mark * mark_width, mark_width)
}

// Where a cell's figure is in the bytes, or would be if it had one.
inline fn Reprint.offset(self, at: Size) -> Int {
  if not @layout.is_sparse { return at * @layout.width }
  marks.count_for(@heading.periods.size()) * mark_width
    + marks.figures_before(@mark(at), at) * @layout.width
}

// What the log holds for one of the heading's periods.
pub spec fn Reprint.logged(self, period: Int) -> Figure {
  opaque

  claim blank <= result <= Int.max_value()

  at = period - @heading.periods.start
  if not @layout.is_sparse { return loaded(@bytes, at * @layout.width, @layout.width) }
  if not (0 <= at <= Size.largest()) { return blank }
  mark = loaded(@bytes, at / cells_per_mark * mark_width, mark_width)
  if not marks.has_figure(mark, at) { return blank }
  start = marks.count_for(@heading.periods.size()) * mark_width
  loaded(@bytes, start + marks.figures_before(mark, at) * @layout.width, @layout.width)
}

pub inline fn Reprint.figure(self, period: Int) -> Figure {
  claim result == @logged(period)

  at = period - @heading.periods.start
  if @layout.is_sparse and not marks.has_figure(@mark(at), at) { return blank }
  load(@bytes, @offset(at), @layout.width)
}

// The figure that one of these editions printed for a period, whether it changed or was kept.
pub spec fn printed(all: [Reprint], index: Int, period: Int) -> Figure {
  claim blank <= result <= Int.max_value()

  if not (0 <= index < all.size) { return blank }
  heading = all[index].heading
  if period < heading.kept { return printed(all, index - 1, period) }
  if heading.periods.start <= period < heading.periods.end {
    all[index].logged(period)
  } else {
    blank
  }
}

const origin = Heading {
  edition: Edition { date: Date { year: 0, month: 1, day: 1 }, base: none },
  row: 0,
  kept: 0,
  periods: span.empty,
}

// A heading is usually short, and holds the small steps from the one before. The rest are long.
// Both begin with a bit that says which, then the width and then the day. Only a long one
// can say that its edition is sparse.
const short_bytes = 5
const long_bytes = 21

// An edition as it was given to a log.
pub spec data Entry { heading: Heading, cells: List<Figure> }

// Like `printed`, for the editions as they were given.
pub spec fn entered(entries: [Entry], index: Int, period: Int) -> Figure {
  if not (0 <= index < entries.size) { return blank }
  Entry { heading, cells } = entries[index]
  if period < heading.kept { return entered(entries, index - 1, period) }
  if period < heading.periods.end {
    cells.get(period - heading.periods.start) else blank
  } else {
    blank
  }
}

// No edition keeps more than the one before it had.
pub spec fn are_chained(entries: [Entry]) -> Bool {
  every index in 0..entries.size {
    entries[index].heading.kept <= max(heading_before(entries, index).periods.end, 0)
  }
}

// Whether the spans have the period and the age of every figure.
pub spec fn lie_within(entries: [Entry], periods: Span, ages: Span) -> Bool {
  every index in 0..entries.size {
    every period: Size {
      age = entries[index].heading.edition.month() - period
      entered(entries, index, period) == blank
        or (periods.start <= period < periods.end and ages.start <= age < ages.end)
    }
  }
}

pub spec fn Reprint.gives(self, entry: Entry) -> Bool {
  @heading == entry.heading
    and entry.cells.size == @heading.periods.size()
    and every period in @heading.periods.start..@heading.periods.end {
      @logged(period) == entry.cells[period - @heading.periods.start]
    }
}

pub spec fn are_given(all: [Reprint], entries: [Entry]) -> Bool {
  all.size == entries.size and every index in 0..all.size { all[index].gives(entries[index]) }
}

// A log is orderly if each of its editions may follow the one before.
pub type Log {
  buffer: Buffer = Buffer {},
  first: Edition = origin.edition,
  last: Heading = origin,
  pub readonly count: Size = 0,
  pub readonly is_orderly: Bool = true,
  pub readonly entries: ProofOnly<List<Entry>> = proof_only([]),
  places: ProofOnly<List<Place>> = proof_only([]),
}
  claim @count == @entries.size and @last == heading_before(@entries, @count)
  claim @count == 0 or @first == @entries[0].heading.edition
  claim @is_orderly == are_in_order(@entries)
  claim holds(@buffer, @entries, @places)

pub spec fn are_in_order(entries: [Entry]) -> Bool {
  every index in 1..entries.size {
    entries[index].heading.edition.may_follow(entries[index - 1].heading.edition)
  }
}

pub fn Log.new() -> Log {
  claim result.entries.is_empty()

  Log {}
}

pub inline fn Log.add(edit self, heading: Heading, cells: [Figure]) {
  require cells.size == heading.periods.size()
  claim @entries == old @entries + [Entry { heading, cells }]

  width = width_of(cells)
  if is_worth_marking(cells, width) {
    @write(heading, width, marks.of(cells), marks.without_blanks(cells), proof_only(cells))
  } else {
    @write(heading, width, [], cells, proof_only(cells))
  }
}

// Marks take time to follow, so they have to save a fifth of the cells as well as their own bytes.
inline fn is_worth_marking(cells: [Figure], width: Width) -> Bool {
  cost = long_bytes - short_bytes + marks.count_for(cells.size) * mark_width
  if cells.size * width <= cost { return false }
  blanks = cells.count(figure => figure == blank)
  blanks * width > cost and 5 * blanks > cells.size
}

inline fn Log.write(
  edit self,
  heading: Heading,
  width: Width,
  all_marks: [Int],
  stored: [Figure],
  cells: ProofOnly<[Figure]>,
) {
  proved require cells.size == heading.periods.size(), stand_for(all_marks, stored, cells)
  proved require every mark in all_marks { fits(mark, mark_width) }
  proved require every figure in stored { fits(figure, width) }
  claim @entries == old @entries + [Entry { heading, cells }]

  layout = Layout { width, is_sparse: not all_marks.is_empty() }
  @buffer.make_room(long_bytes + mark_width * all_marks.size + width * stored.size)
  add_heading(edit @buffer, @last, heading, layout)
  spec headed = @buffer
  add_cells(edit @buffer, all_marks, mark_width)
  spec marked = @buffer
  add_cells(edit @buffer, stored, width)

  spec place = Place {
    start: old @buffer.size,
    cells: headed.size,
    end: @buffer.size,
    layout,
    all_marks,
    stored,
  }

  proof heading_is_kept(
    headed.bytes, @buffer.bytes, place.start, place.cells, @last, heading, layout,
  )
  proof cells_are_kept(
    marked.bytes, @buffer.bytes, place.cells, mark_width, all_marks, all_marks.size,
  )
  proof one_more_entry(old @buffer, @buffer, @entries, @places, Entry { heading, cells }, place)
  @entries = proof_only(@entries + [Entry { heading, cells }])
  @places = proof_only(@places + [place])

  if @count == 0 {
    @first = heading.edition
  } else if not heading.edition.may_follow(@last.edition) {
    @is_orderly = false
  }

  @last = heading
  @count += 1
}

pub spec fn entries_in(logs: [Log]) -> [Entry] { logs.flat_map(log => log.entries) }

// Whether the logs would be orderly if they were put end to end.
pub fn are_orderly(logs: [Log]) -> Bool {
  claim if result { are_in_order(entries_in(logs)) }

  var last: Edition? = none
  for at, log in logs {
    spec done = entries_in(logs[..at])

    invariant are_in_order(done)
      and last == if done.is_empty() { none } else { some(done[done.size - 1].heading.edition) }

    if log.count == 0 { continue }
    if not log.is_orderly { return false }
    if last is some(earlier) and not log.first.may_follow(earlier) { return false }
    last = log.last.edition
  }

  true
}

inline fn width_of(cells: [Figure]) -> Width {
  claim every figure in cells { fits(figure, result) }

  // The shift makes room for a sign, and drops a blank's only bit.
  var bits: u64 = 1
  for figure in cells { bits |= u64.wrap(max(figure, 0 -% figure)) <<% 1 }

  (bits.bit_width() + 7) / 8
}

inline fn add_heading(edit out: Buffer, last: Heading, heading: Heading, layout: Layout) {
  claim out.extends(old out)
    and out.bytes.size == old out.bytes.size
    and out.size <= old out.size + long_bytes
  claim has_heading(out.bytes, old out.size, out.size, last, heading, layout)

  Layout { width, is_sparse } = layout
  Heading { edition: published, row, kept, periods } = heading
  common = ((width - 1) << 1) | (published.date.day << 4)
  months = u64.wrap(published.month() - last.edition.month() + 4)
  shift = u64.wrap(periods.start - last.periods.start + 128)
  rows = u64.wrap(row - last.row)
  count = u64(periods.size())

  is_routine = published.base == last.edition.base and kept == periods.start and not is_sparse
  if is_routine and months < 8 and shift < 256 and count < 256 and rows < 4096 {
    word = u64(common) | (months << 9) | (shift << 12) | (count << 20) | (rows << 28)
    proof short_fields(word, width, published.date.day, months, shift, count, rows)
    out.add_word(word, short_bytes)
  } else {
    base = published.base.map(year => year + 1) else 0
    word = u64(1 | common | (published.month() << 9) | (base << 26))
    proof long_fields(word, width, published.date.day, published.month(), base)
    out.add_word(word, 5)
    spec begun = out.bytes
    proof buffer.word_is_loaded(begun, old out.size, 5)
    places = u64(kept | (periods.start << 20) | (periods.end << 40) | (Int(is_sparse) << 60))
    proof place_fields(places, kept, periods.start, periods.end, is_sparse)
    out.add_word(places, 8)
    out.add_word(u64(row), 8)
    proof buffer.word_is_kept(begun, out.bytes, old out.size, 5)
    proof buffer.word_is_loaded(out.bytes, old out.size + 5, 8)
  }
}

inline fn add_cells(edit out: Buffer, cells: [Figure], width: Width) {
  proved require every figure in cells { fits(figure, width) }
  claim out.extends(old out) and out.bytes.size == old out.bytes.size
  claim out.size == old out.size + width * cells.size
  claim has_cells(out.bytes, old out.size, width, cells, cells.size)

  lowest = blank >> (64 - 8 * width)
  edit room = out.bytes[out.size..]
  for index, figure in cells {
    invariant has_cells(room, 0, width, cells, index)

    spec before = room
    room.store_le64(index * width, u64.wrap(max(figure, lowest)))
    proof cells_are_kept(before, room, 0, width, cells, index)
    proof figure_reads_back(figure, width)
    proof figure_is_loaded(room, index * width, width)
  }

  out.size += width * cells.size
}

pub fn Log.shrink(edit self) {
  claim @entries == old @entries

  @buffer.shrink()
  proof entries_are_kept(old @buffer, @buffer, @entries, @places)
}

inline fn field(word: u64, start: Int, bits: Int) -> Int {
  require 0 <= start < 64, 0 <= bits < 63
  claim never panics

  Int((word >> start) & ((u64(1) << bits) - 1))
}

// The editions, in the order in which they were added.
pub fn Log.reprints(self) -> List<Reprint> {
  // Each comes back with its heading, and with every integer and every blank.
  claim are_given(result, @entries)

  var all = List<Reprint>()
  all.reserve(@count)

  bytes = @buffer.bytes[..]
  var at: Size = 0, month = 0, base: Base = none, row: Size = 0, start = 0
  while at < @buffer.size {
    spec last = heading_before(@entries, all.size)

    invariant all.size <= @count and at == end_before(@places, all.size)
    invariant (month, base, row, start)
      == (last.edition.month(), last.edition.base, last.row, last.periods.start)
    invariant every index in 0..all.size { all[index].gives(@entries[index]) }

    spec entry = @entries[all.size]
    spec place = @places[all.size]
    prove has_heading(bytes, at, place.cells, last, entry.heading, place.layout)
    proof heading_is_loaded(bytes, at, place.cells, last, entry.heading, place.layout)
    bytes.prefetch(at + prefetch_bytes)
    word = bytes.load_le64(at)
    var kept = 0, end = 0, is_sparse = false
    if field(word, 0, 1) == 0 {
      month += field(word, 9, 3) - 4
      start += field(word, 12, 8) - 128
      (kept, end) = (start, start + field(word, 20, 8))
      row += field(word, 28, 12)
      at += short_bytes
    } else {
      month = field(word, 9, 17)
      base = time.Year.of(field(word, 26, 14) - 1)
      places = bytes.load_le64(at + 5)
      (kept, start, end) = (field(places, 0, 20), field(places, 20, 20), field(places, 40, 20))
      is_sparse = field(places, 60, 1) == 1
      row = Int(bytes.load_le64(at + 13))
      at += long_bytes
    }

    date = Date { year: month / 12, month: month % 12 + 1, day: field(word, 4, 5) }
    heading = Heading { edition: Edition { date, base }, row, kept, periods: Span { start, end } }
    layout = Layout { width: field(word, 1, 3) + 1, is_sparse }
    prove heading == entry.heading and layout == place.layout and at == place.cells
    reprint = Reprint { heading, layout, bytes: bytes[at..] }
    proof cells_are_loaded(reprint, bytes, place, entry)
    at += reprint.offset(end - start)
    all.push(reprint)
  }

  all
}

pub fn all_in(logs: [Log]) -> List<Reprint> {
  claim are_given(result, entries_in(logs))

  if logs is [only] { return only.reprints() }
  var all = List<Reprint>()
  for log in logs { all.append(log.reprints()) }

  all
}

// Whether two logs' entries are the same edition, with the same figures for these periods.
pub spec fn is_same_edition(
  entries: [Entry],
  index: Int,
  others: [Entry],
  other: Int,
  periods: Span,
) -> Bool {
  0 <= index < entries.size
    and 0 <= other < others.size
    and entries[index].heading.edition == others[other].heading.edition
    and every period in periods.start..periods.end {
      entered(entries, index, period) == entered(others, other, period)
    }
}

pub spec fn has_edition(entries: [Entry], others: [Entry], other: Int, periods: Span) -> Bool {
  opaque

  any index in 0..entries.size { is_same_edition(entries, index, others, other, periods) }
}

pub spec fn has_same_editions(entries: [Entry], logs: [Log], periods: Span) -> Bool {
  every log in logs {
    every index in 0..log.count { has_edition(entries, log.entries, index, periods) }
  }
    and every index in 0..entries.size {
      any log in logs { has_edition(log.entries, entries, index, periods) }
    }
}

// Returns one log with all the editions in order of date. Their figures lie within `periods`.
pub simd fn merged(logs: [Log], periods: Span) -> Log {
  require periods.start >= 0
  proved require every log in logs { are_chained(log.entries) }

  // No edition or figure is lost, and none is added.
  claim result.count == logs.sum(log => log.count)
  claim has_same_editions(result.entries, logs, periods)
  claim every ages: Span {
    if lie_within(entries_in(logs), periods, ages) { lie_within(result.entries, periods, ages) }
  }

  var order = List<(Size, Size)>(), replays = List<Replay>()
  for which, each in logs {
    invariant replays.size == which and are_replays(replays, logs, periods.start)
    invariant every replay in replays { replay.next == 0 }
    invariant order.size == logs[..which].sum(log => log.count) and lists_all(order, logs, which, 0)

    for index in 0..each.count {
      invariant order.size == logs[..which].sum(log => log.count) + index
        and lists_all(order, logs, which, index)

      order.push((which, index))
    }

    all = each.reprints()
    replays.push(Replay {
      sources: sources_of_kept(all),
      all,
      row: List.filled(periods.size(), blank),
    })
  }

  order.sort_by_int(((which, index)) => replays[which].all[index].month())
  prove lists_all(order, logs, logs.size, 0)

  var log = Log(), last_row = List.filled(periods.size(), blank), last_end = 0, last_log = 0
  for done, (which, index) in order {
    invariant replays.size == logs.size and are_replays(replays, logs, periods.start)
    invariant log.count == done and has_merged(log.entries, order, logs, periods)
    invariant has_row(log.entries, last_row, last_end, periods)
    invariant every entry in log.entries {
      periods.start <= entry.heading.periods.start and entry.heading.periods.end <= periods.end
    }

    invariant if done == 0 {
      every replay in replays { replay.next == 0 }
    } else {
      order[done - 1].0 == last_log
        and order[done - 1].1 == replays[last_log].next - 1
        and last_end == replays[last_log].end(periods.start)
    }

    spec entries = logs[which].entries
    proof printed_as_entered(replays[which].all, entries, index)
    proof printed_as_entered(replays[which].all, entries, index - 1)
    edit replay = replays[which]
    heading = replay.all[index].heading
    (kept, end) = replay.turn_to(index, periods.start)

    var start = if which == last_log { kept } else { 0 }
    prove start <= last_end and every at in 0..start { last_row[at] == replay.row[at] }
    shared = min(end, last_end)
    if start < shared {
      start += replay.row[start..shared].common_prefix(last_row[start..]).size
    }

    prove start <= last_end and every at in 0..start { last_row[at] == replay.row[at] }
    spec earlier_row = last_row
    last_row[start..end].copy_from(replay.row[start..end])
    changed = Span { start: periods.start + start, end: periods.start + end }
    spec before = log.entries
    log.add(
      Heading { ..heading, row: 0, kept: changed.start, periods: changed },
      last_row[start..end],
    )
    proof one_more_row(
      before,
      log.entries[done],
      earlier_row,
      last_end,
      last_row,
      start,
      end,
      periods,
    )
    prove is_same_edition(log.entries, done, entries, index, periods)
    proof one_more_merged(before, log.entries[done], order, logs, periods)
    (last_end, last_log) = (end, which)
  }

  proof all_are_merged(log.entries, order, logs, periods)
  prove every ages: Span {
    if lie_within(entries_in(logs), periods, ages) { lie_within(log.entries, periods, ages) }
  } by {
    merged_lie_within(log.entries, order, logs, periods, ages)
  }

  log.shrink()
  log
}

// A log's editions, and the figures of the one before `next`.
data Replay { all: List<Reprint>, sources: List<Int?>, row: List<Figure>, next: Size = 0 }

// Puts an edition's figures in the row, and returns the range of it that was written.
inline fn Replay.turn_to(edit self, index: Size, first_period: Int) -> (Int, Int) {
  proved require @is_valid(first_period), 0 <= first_period <= span.calendar_months
  claim @all == old @all and @next == index + 1 and @is_valid(first_period)
  claim result.1 == @end(first_period) and 0 <= result.0 <= result.1
  claim result.0 == 0
    or (index == old @next
      and result.0 == @all[index].heading.kept - first_period
      and result.0 <= (old self).end(first_period))

  heading = @all[index].heading
  start = if index == @next { max(heading.kept - first_period, 0) } else { 0 }
  end = max(heading.periods.end - first_period, 0)
  @row[start..end].fill(blank)

  var source: Int? = index, unknown_end: Int = first_period + end
  while source is some(at) and unknown_end > first_period + start {
    invariant source is none
      or (0 <= (source else 0) < @all.size and @all[source else 0].heading.kept <= unknown_end)
    invariant start == 0 or source == index or unknown_end <= first_period + start
    invariant every place in 0..end {
      spec wanted = printed(@all, index, first_period + place)
      if start <= place < unknown_end - first_period {
        @row[place] == blank and wanted == printed(@all, source else -1, first_period + place)
      } else {
        @row[place] == wanted
      }
    }

    reprint = @all[at]
    for period in reprint.heading.periods.start..min(reprint.heading.periods.end, unknown_end) {
      @row[period - first_period] = reprint.figure(period)
    }

    (source, unknown_end) = (@sources[at], reprint.heading.kept)
  }

  @next = index + 1
  (start, end)
}

// For each edition, the nearest one before it that kept less, and so gave some of what it keeps.
fn sources_of_kept(all: [Reprint]) -> List<Int?> {
  claim result.size == all.size and are_sources(result, all)

  var sources = List<Int?>()
  for index, reprint in all {
    invariant sources.size == index and are_sources(sources, all)

    var source: Int? = if index == 0 { none } else { index - 1 }
    while source is some(at) and all[at].heading.kept >= reprint.heading.kept {
      invariant gave_kept(all, source, index)

      source = sources[at]
    }

    sources.push(source)
  }

  sources
}
