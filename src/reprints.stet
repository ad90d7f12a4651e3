// A compact log of a series' editions. An edition mostly reprints the one before it, so the log
// holds only its figures from the first one that changed.
import time { Date }
import ./buffer { Buffer, prefetch_bytes }
import ./calendar { Month }
import ./edition { Base, Edition }
import ./figures { Figure, blank }
import ./span { Position, Span }

// How many bytes each of an edition's figures takes. The lowest number of that size is a blank.
type Width = Int where 1 <= it <= 8

// The periods before `kept` are as in the log's previous edition, those in `periods` have their
// figures in the log, and all others are blank. `row` is where the input had the edition.
pub data Heading { edition: Edition, row: Size, kept: Position, periods: Span }
  where kept <= periods.start

pub type Reprint { pub readonly heading: Heading, width: Width, bytes: [u8] }

pub inline fn Reprint.month(self) -> Month { @heading.edition.month() }

// The figure in a word's low bytes.
inline fn figure_in(word: u64, width: Width) -> Figure {
  spare_bits = 64 - 8 * width
  high = Int.wrap(word <<% spare_bits)
  if high == blank { blank } else { high >> spare_bits }
}

// What the log holds for one of the heading's periods.
pub spec fn Reprint.logged(self, period: Int) -> Figure {
  opaque

  claim blank <= result <= Int.max_value()

  at = (period - @heading.periods.start) * @width
  if 0 <= at <= @bytes.size - 8 { figure_in(@bytes.load_le64(at), @width) } else { blank }
}

pub inline fn Reprint.figure(self, period: Int) -> Figure {
  claim result == @logged(period)

  figure_in(@bytes.load_le64((period - @heading.periods.start) * @width), @width)
}

// The figure that one of these editions printed for a period, whether it changed or was kept.
pub spec fn printed(all: [Reprint], index: Int, period: Int) -> Figure {
  claim blank <= result <= Int.max_value()

  if not (0 <= index < all.size) { return blank }
  heading = all[index].heading
  if period < heading.kept { return printed(all, index - 1, period) }
  if heading.periods.start <= period < heading.periods.end {
    all[index].logged(period)
  } else {
    blank
  }
}

const origin = Heading {
  edition: Edition { date: Date { year: 0, month: 1, day: 1 }, base: none },
  row: 0,
  kept: 0,
  periods: span.empty,
}

// A heading is usually short, and holds the small steps from the one before. The rest are long.
// Both begin with a bit that says which, then the width and then the day.
const short_bytes = 5
const long_bytes = 21

// A log is orderly if each of its editions may follow the one before.
pub type Log {
  buffer: Buffer = Buffer {},
  first: Edition = origin.edition,
  last: Heading = origin,
  pub readonly count: Size = 0,
  pub readonly is_orderly: Bool = true,
}

pub fn Log.new() -> Log { Log {} }

pub inline fn Log.add(edit self, heading: Heading, cells: [Figure]) {
  require cells.size == heading.periods.size()

  width = width_of(cells)
  @buffer.make_room(long_bytes + width * cells.size)
  @add_heading(heading, width)

  lowest = blank >> (64 - 8 * width)
  edit room = @buffer.bytes[@buffer.size..]
  for index, figure in cells {
    room.store_le64(index * width, u64.wrap(max(figure, lowest)))
  }

  @buffer.size += width * cells.size

  if @count == 0 {
    @first = heading.edition
  } else if not heading.edition.may_follow(@last.edition) {
    @is_orderly = false
  }

  @last = heading
  @count += 1
}

// Whether the logs would be orderly if they were put end to end.
pub fn are_orderly(logs: [Log]) -> Bool {
  var last: Edition? = none
  for log in logs {
    if log.count == 0 { continue }
    if not log.is_orderly { return false }
    if last is some(earlier) and not log.first.may_follow(earlier) { return false }
    last = log.last.edition
  }

  true
}

inline fn width_of(cells: [Figure]) -> Width {
  // The shift makes room for a sign, and drops a blank's only bit.
  var bits: u64 = 1
  for figure in cells { bits |= u64.wrap(max(figure, 0 -% figure)) <<% 1 }
  (bits.bit_width() + 7) / 8
}

inline fn Log.add_heading(edit self, heading: Heading, width: Width) {
  Heading { edition: published, row, kept, periods } = heading
  common = ((width - 1) << 1) | (published.date.day << 4)
  months = u64.wrap(published.month() - @last.edition.month() + 4)
  shift = u64.wrap(periods.start - @last.periods.start + 128)
  rows = u64.wrap(row - @last.row)
  count = u64(periods.size())

  is_routine = published.base == @last.edition.base and kept == periods.start
  if is_routine and months < 8 and shift < 256 and count < 256 and rows < 4096 {
    word = u64(common) | (months << 9) | (shift << 12) | (count << 20) | (rows << 28)
    @buffer.add_word(word, short_bytes)
  } else {
    base = published.base.map(year => year + 1) else 0
    @buffer.add_word(u64(1 | common | (published.month() << 9) | (base << 26)), 5)
    @buffer.add_word(u64(kept | (periods.start << 20) | (periods.end << 40)), 8)
    @buffer.add_word(u64(row), 8)
  }
}

pub fn Log.shrink(edit self) { @buffer.shrink() }

inline fn field(word: u64, start: Int, bits: Int) -> Int {
  Int((word >> start) & ((u64(1) << bits) - 1))
}

// The editions, in the order in which they were added.
pub fn Log.reprints(self) -> List<Reprint> {
  var all = List<Reprint>()
  all.reserve(@count)

  bytes = @buffer.bytes[..]
  var at: Size = 0, month = 0, base: Base = none, row: Size = 0, start = 0
  while at < @buffer.size {
    bytes.prefetch(at + prefetch_bytes)
    word = bytes.load_le64(at)
    var kept = 0, end = 0
    if field(word, 0, 1) == 0 {
      month += field(word, 9, 3) - 4
      start += field(word, 12, 8) - 128
      (kept, end) = (start, start + field(word, 20, 8))
      row += field(word, 28, 12)
      at += short_bytes
    } else {
      month = field(word, 9, 17)
      base = time.Year.of(field(word, 26, 14) - 1)
      places = bytes.load_le64(at + 5)
      (kept, start, end) = (field(places, 0, 20), field(places, 20, 20), field(places, 40, 20))
      row = Int(bytes.load_le64(at + 13))
      at += long_bytes
    }

    date = Date { year: month / 12, month: month % 12 + 1, day: field(word, 4, 5) }
    heading = Heading { edition: Edition { date, base }, row, kept, periods: Span { start, end } }
    width = field(word, 1, 3) + 1
    all.push(Reprint { heading, width, bytes: bytes[at..] })
    at += width * (end - start)
  }

  all
}

pub fn all_in(logs: [Log]) -> List<Reprint> {
  if logs is [only] { return only.reprints() }
  var all = List<Reprint>()
  for log in logs { all.append(log.reprints()) }
  all
}

// Returns one log with all the editions in order of date. Their figures lie within `periods`.
pub simd fn merged(logs: [Log], periods: Span) -> Log {
  var order = List<(Size, Size)>(), replays = List<Replay>()
  for which, each in logs {
    for index in 0..each.count { order.push((which, index)) }
    all = each.reprints()
    replays.push(Replay {
      sources: sources_of_kept(all),
      all,
      row: List.filled(periods.size(), blank),
    })
  }

  order.sort_by_int(((which, index)) => replays[which].all[index].month())

  var log = Log(), last_row = List.filled(periods.size(), blank), last_end = 0, last_log = 0
  for (which, index) in order {
    edit replay = replays[which]
    heading = replay.all[index].heading
    (kept, end) = replay.turn_to(index, periods.start)

    var start = if which == last_log { kept } else { 0 }
    shared = min(end, last_end)
    if start < shared {
      start += replay.row[start..shared].common_prefix(last_row[start..]).size
    }

    last_row[start..end].copy_from(replay.row[start..end])
    changed = Span { start: periods.start + start, end: periods.start + end }
    log.add(
      Heading { ..heading, row: 0, kept: changed.start, periods: changed },
      last_row[start..end],
    )
    (last_end, last_log) = (end, which)
  }

  log.shrink()
  log
}

// A log's editions, and the figures of the one before `next`.
data Replay { all: List<Reprint>, sources: List<Int?>, row: List<Figure>, next: Size = 0 }

// Puts an edition's figures in the row, and returns the range of it that was written.
inline fn Replay.turn_to(edit self, index: Size, first_period: Int) -> (Int, Int) {
  heading = @all[index].heading
  start = if index == @next { max(heading.kept - first_period, 0) } else { 0 }
  end = max(heading.periods.end - first_period, 0)
  @row[start..end].fill(blank)

  var source: Int? = index, unknown_end: Int = first_period + end
  while source is some(at) and unknown_end > first_period + start {
    reprint = @all[at]
    for period in reprint.heading.periods.start..min(reprint.heading.periods.end, unknown_end) {
      @row[period - first_period] = reprint.figure(period)
    }

    (source, unknown_end) = (@sources[at], reprint.heading.kept)
  }

  @next = index + 1
  (start, end)
}

// For each edition, the nearest one before it that kept less, and so gave some of what it keeps.
fn sources_of_kept(all: [Reprint]) -> List<Int?> {
  var sources = List<Int?>()
  for index, reprint in all {
    var source: Int? = if index == 0 { none } else { index - 1 }
    while source is some(at) and all[at].heading.kept >= reprint.heading.kept {
      source = sources[at]
    }

    sources.push(source)
  }

  sources
}
