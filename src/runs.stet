// A compact log of a sheared table's period rows. A figure stands unchanged for many ages, so a row
// is read and kept as runs of equal cells.
part proofs/runs

import masks
import ./breaks
import ./buffer { Buffer, low_part, prefetch_bytes, start_alike, word_at }
import ./figures { Figure, blank, vector_bytes, comma_of, figure_of, is_row }
import ./span { Span, calendar_months }

// `row` is where the input had the period, and `first_age` is the age of its first cell.
pub data Heading { period: Int, row: Size, first_age: Int }

fn Heading.next(self) -> Heading { Heading { ..self, period: @period + 1, row: @row + 1 } }

const origin = Heading { period: -1, row: 0, first_age: 0 }

// A row begins with its runs' size in bytes, and a bit that says whether a heading follows. If none
// does, it has the next heading.
const size_bytes = 4
const heading_bytes = 16

// A run begins with a token of 16 bits: the width of its figure, the blanks before it and its
// length. Then comes the figure, as its difference from the last. A token whose width is `gap` has
// only a larger number of blanks.
const token_bytes = 2
const max_blanks = 7
const max_length = 511
const gap = 15
const max_gap = 4095

// A row as it was given to a log. It has a figure for each column up to its last one.
pub spec data Entry { heading: Heading, cells: List<Figure> }

pub spec fn Entry.figure(self, column: Int) -> Figure { @cells.get(column) else blank }

// A log is orderly if its periods rise.
pub type Log {
  buffer: Buffer = Buffer {},
  last: Heading = origin,
  pub readonly periods: Span = span.empty,
  pub readonly is_orderly: Bool = true,
  pub readonly entries: ProofOnly<List<Entry>> = proof_only([]),
  places: ProofOnly<List<Place>> = proof_only([]),
}
  claim @last == heading_before(@entries, @entries.size) and holds(@buffer, @entries, @places)

pub fn Log.new() -> Log { Log {} }

pub fn Log.shrink(edit self) {
  claim @entries == old @entries

  @buffer.shrink()
}

// Whether the logs would be orderly if they were put end to end.
pub fn are_orderly(logs: [Log]) -> Bool {
  var end = 0
  for log in logs {
    if log.periods.is_empty() { continue }
    if not log.is_orderly or log.periods.start < end { return false }
    end = log.periods.end
  }

  true
}

// Reads the cells that begin at `start`, and returns where the next line does. If they're refused,
// it logs the row without them and returns none. `reach` has an item for each cell, which is raised
// to the length of any run of figures that starts there. `scratch` has `breaks.capacity` items.
pub inline fn Log.read(
  edit self,
  heading: Heading,
  text: [u8],
  start: Size,
  edit reach: [u16],
  edit scratch: [u16],
) -> Size? {
  proved require 0 <= heading.period < calendar_months,
    -calendar_months <= heading.first_age <= calendar_months

  // A row is refused exactly when it has a bad cell, or too many or too few.
  claim (result is not none) == is_row(text, start, reach.size)

  // Otherwise it's logged with each of its figures, and no others.
  claim @entries.size == old @entries.size + 1 and (old @entries).is_prefix_of(@entries)
  claim @entries[@entries.size - 1].heading == heading
  claim result is none or has_row(@entries[@entries.size - 1].cells, text, start, reach.size)

  @buffer.make_room(size_bytes + heading_bytes + reach.size * (token_bytes + 8))
  top = @buffer.size
  @buffer.size += size_bytes
  has_heading = heading != @last.next()
  if has_heading { add_heading(edit @buffer, heading) }

  spec headed = @buffer
  var writer = Writer {}
  next_line = read_runs(
    text,
    start,
    edit writer,
    edit @buffer.bytes[@buffer.size..],
    edit reach,
    edit scratch,
  )
  if next_line is none { writer = Writer {} }

  spec code = @buffer.bytes[@buffer.size..@buffer.size + writer.size]
  proof steps_are_kept(@buffer.bytes[@buffer.size..], code, writer.size, writer.steps, writer.cells)
  @buffer.bytes.store_le32(top, u32(2 * writer.size + Int(has_heading)))
  @buffer.size += writer.size

  spec (entry, place) = (
    Entry { heading, cells: writer.cells },
    Place { start: top, runs: headed.size, code, steps: writer.steps },
  )
  proof one_more_entry(old @buffer, @buffer, @entries, @places, entry, place)
  (@entries, @places) = (proof_only(@entries + [entry]), proof_only(@places + [place]))

  if heading.period <= @last.period { @is_orderly = false }
  (@last, @periods) = (heading, @periods.union(Span.only(heading.period)))
  next_line
}

inline fn add_heading(edit out: Buffer, heading: Heading) {
  proved require 0 <= heading.period < calendar_months,
    -calendar_months <= heading.first_age <= calendar_months
  claim out.extends(old out)
    and out.size == old out.size + heading_bytes
    and out.bytes.size == old out.bytes.size
  claim has_heading_at(out.bytes, old out.size, heading)

  word = u64.wrap(heading.period | (heading.first_age <<% 32))
  out.add_word(word, 8)
  out.add_word(u64(heading.row), 8)
}

// Whether these are the figures of a row's first `count` cells, without the blanks after the last.
pub spec fn has_row(cells: [Figure], text: [u8], start: Int, count: Int) -> Bool {
  cells.size <= count and every column in 0..count {
    figure_of(text, start, column) == (cells.get(column) else blank)
  }
}

// Returns where the next line starts.
inline fn read_runs(
  text: [u8],
  start: Size,
  edit writer: Writer,
  edit out: [u8],
  edit reach: [u16],
  edit ends: [u16],
) -> Size? {
  proved require writer.column == 0, writer.has_read(out, text, start, start)
  claim (result is not none) == is_row(text, start, reach.size)
  claim result is none
    or (writer.has_written(out) and has_row(writer.cells, text, start, reach.size))

  var at = start, searches = 0
  while text[at] == ',' {
    invariant writer.has_read(out, text, start, at)

    if text[at + 1] == ',' {
      count = figures.count_empty(text, at)
      proof figures.cells_are_empty(text, start, writer.column, count)
      at += count
      writer.column += count
      continue
    }

    (first, end) = try figures.read(text, at)
    stride = end - at
    var figure = first

    // Most rows' figures are all as wide as the first, and this takes all their runs but the last.
    if searches < max_searches and figures.read_exactly(text, at, stride) is some(plain) {
      proof figures.number_is_read(text, at, at + 1, end, plain)
      searches += 1
      count = breaks.find(text, end, stride, edit ends)
      for index in 0..count {
        invariant writer.has_read(out, text, start, at) and is_plain_cell(text, at, stride, figure)
        invariant at + stride == end + breaks.last_of(ends, index)

        comma = end + ends[index] - stride
        next = figures.read_exactly(text, comma, stride) else break
        length = short_quotient(comma - at, stride)
        if text[comma] != ',' or length > max_length { break }

        proof only_copies_between(text, start, writer.column, figure, end, stride, comma, next)
        if not writer.add(edit out, edit reach, figure, length) { return none }
        writer.column += comma - at - length * stride
        (at, figure) = (comma, next)
      }
    }

    length = count_copies(text, at, stride)
    proof copies_are_cells(text, start, writer.column, stride, figure, length)
    if figure == blank {
      writer.column += length
    } else if not writer.add(edit out, edit reach, figure, length) {
      return none
    }

    at += length * stride
  }

  if writer.column == reach.size { at + 1 + Int(text[at] == '\r') } else { none }
}

// Divides by multiplying, since the inverse is the same for a whole search.
inline fn short_quotient(distance: Int, stride: Int) -> Int {
  proved require -9 <= distance <= u16.max_value(), 2 <= stride <= 9
  claim distance < 0 or result == distance / stride

  (distance * ((1 << 32) / stride + 1)) >> 32
}

// A row whose figures keep changing width would waste a search on each change.
const max_searches = 3

// How many cells in a row have the `stride` bytes of the one at `comma`, up to `max_length`. They
// last as long as the text is the same one cell further on.
inline fn count_copies(text: [u8], comma: Size, stride: Size) -> Int {
  proved require stride >= 1
  claim 1 <= result <= max_length and are_copies(text, comma, stride, result)

  if text[comma + stride] != ',' { return 1 }

  // The first comma is left out, so each copy has to be followed by one.
  var same: Size = 0
  while same < 8 * max_length {
    invariant repeats(text, comma, stride, same)

    at = comma + 1 + same
    changes = figures.differences(text, at, text, at + stride)
    if changes != 0 {
      same += masks.first_set_bit(changes)
      break
    }

    same += vector_bytes
  }

  if same < stride { 1 } else { min(1 + same / stride, max_length) }
}

// How far a row's runs have got. The last one ended at the column `logged`.
data Writer {
  size: Int = 0,
  column: Int = 0,
  logged: Int = 0,
  previous: Figure = 0,
  steps: ProofOnly<List<Step>> = proof_only([]),
  cells: ProofOnly<List<Figure>> = proof_only([]),
}

// Returns false if the run would pass the last column.
inline fn Writer.add(
  edit self,
  edit out: [u8],
  edit reach: [u16],
  figure: Figure,
  length: Int,
) -> Bool {
  proved require @has_written(out), 1 <= length <= max_length, figure != blank
  claim result == (old @column + length <= reach.size)
  claim if result {
    @has_written(out)
      and @column == old @column + length
      and @cells.size == @column
      and every column in 0..@column {
        @cells[column]
          == if column >= old @column { figure } else { (old @cells).get(column) else blank }
      }
  }

  if length > reach.size - @column { return false }
  while @column - @logged > max_blanks {
    invariant @has_written(out) and @column == old @column
    invariant every column in 0..@cells.size {
      @cells[column] == ((old @cells).get(column) else blank)
    }

    spec before = out
    blanks = min(@column - @logged, max_gap)
    token = u16(gap | (blanks << 4))
    out.store_le16(@size, token)
    spec step = Step {
      size: @size + token_bytes,
      start: @logged + blanks,
      end: @logged + blanks,
      figure: @previous,
    }

    proof one_more_step(before, out, @steps, @cells, step)
    (@steps, @cells) = (proof_only(@steps + [step]), proof_only(extended(@cells, step)))
    (@size, @logged) = (@size + token_bytes, @logged + blanks)
  }

  spec before = out
  @size = add_run(edit out, @size, @column - @logged, length, figure -% @previous)
  spec step = Step { size: @size, start: @column, end: @column + length, figure }
  proof one_more_step(before, out, @steps, @cells, step)
  (@steps, @cells) = (proof_only(@steps + [step]), proof_only(extended(@cells, step)))
  reach[@column] = max(reach[@column], u16(length))
  @column += length
  (@logged, @previous) = (@column, figure)
  true
}

inline fn add_run(
  edit out: [u8],
  start: Size,
  blanks: Size,
  length: Size,
  difference: Int,
) -> Size {
  proved require blanks <= max_blanks, length <= max_length
  claim start_alike(out, old out, start) and result <= out.size
  claim has_run(out, start, result, blanks, length, difference)

  zigzag = u64.wrap((difference <<% 1) ^ (difference >> 63))
  width = (zigzag.bit_width() + 7) / 8
  token = u16(width | (blanks << 4) | (length << 7))
  out.store_le16(start, token)
  out.store_le64(start + token_bytes, zigzag)
  proof token_is_loaded(out, start)
  proof buffer.word_is_loaded(out, start + token_bytes, width)
  prove low_part(zigzag, width) == zigzag and difference_of(zigzag) == difference
  start + token_bytes + width
}

inline fn difference_of(zigzag: u64) -> Int { Int(zigzag >> 1) ^ -Int(zigzag & 1) }

pub type Row {
  pub readonly heading: Heading,
  size: Size,
  bytes: [u8],
  pub readonly entry: ProofOnly<Entry>,
  steps: ProofOnly<List<Step>>,
}
  claim @heading == @entry.heading and has_steps(@bytes, @size, @steps, @entry.cells)

// The figure that the row has from a month's edition.
pub spec fn Row.figure(self, month: Int) -> Figure {
  @entry.figure(month - @heading.period - @heading.first_age)
}

// The rows, in the order in which they were read.
pub fn Log.rows(self) -> List<Row> {
  claim result.size == @entries.size
  claim every index, row in result { row.entry == @entries[index] }

  bytes = @buffer.bytes[..]
  var all = List<Row>(), heading = origin, at: Size = 0
  while at < @buffer.size {
    invariant all.size <= @entries.size
      and at == end_before(@places, all.size)
      and heading == heading_before(@entries, all.size)

    spec (entry, place) = (@entries[all.size], @places[all.size])
    prove has_entry(bytes, place, heading, entry)
    bytes.prefetch(at + prefetch_bytes)
    word = bytes.load_le32(at)
    at += size_bytes
    heading = heading.next()
    if word % 2 == 1 {
      (period, first_age) = (bytes.load_le32(at), i32.wrap(bytes.load_le32(at + 4)))
      heading = Heading { period, row: Int(bytes.load_le64(at + 8)), first_age }
      at += heading_bytes
    }

    proof steps_are_kept(place.code, bytes[at..], place.code.size, place.steps, entry.cells)
    all.push(Row {
      heading,
      size: word / 2,
      bytes: bytes[at..],
      entry: proof_only(entry),
      steps: proof_only(place.steps),
    })

    at += word / 2
  }

  all
}

// A figure that was printed in each of the months `start..end`.
pub data Run { start: Int, end: Int, figure: Figure }

const low_bytes = List.filled_by(16, width => {
  if width >= 8 { u64.max_value() } else { (u64(1) << (8 * width)) - 1 }
})

// Goes through a row's runs. It has given all those before `month`.
pub type Runs {
  pub readonly row: Row,
  pub readonly month: Int,
  at: Size = 0,
  figure: Figure = 0,
  done: ProofOnly<Size> = proof_only(0),
}
  claim @row.is_at(@done, @at, @month, @figure)

pub inline fn Row.runs(self) -> Runs {
  claim result.row == self and result.month == @heading.period + @heading.first_age

  Runs { row: self, month: @heading.period + @heading.first_age }
}

pub inline fn Runs.next(edit self) -> Run? {
  claim @row == old @row

  // A run has its figure in each of its months, and the months that it passes over are blank.
  claim if result is some(run) {
    old @month <= run.start < run.end
      and run.end == @month
      and run.figure != blank
      and every month in old @month..run.end {
        @row.figure(month) == if month < run.start { blank } else { run.figure }
      }
  } else {
    every month: Int { month < old @month or @row.figure(month) == blank }
  }

  while @at < @row.size {
    invariant @row.is_at(@done, @at, @month, @figure) and @row == old @row
    invariant @month >= old @month
      and every month in old @month..@month { @row.figure(month) == blank }

    prove is_step(@row.bytes, step_before(@row.steps, @done), @row.steps[@done])
    token = Int(@row.bytes.load_le16(@at))
    proof token_is_loaded(@row.bytes, @at)
    width = token & 15
    @at += token_bytes
    @done = proof_only(@done + 1)
    if width == gap {
      @month += token >> 4
      continue
    }

    zigzag = @row.bytes.load_le64(@at) & low_bytes[width]
    proof buffer.word_is_loaded(@row.bytes, @at, width)
    prove zigzag == low_part(@row.bytes.load_le64(@at), width) by { cases width }
    @figure = @figure +% difference_of(zigzag)
    start = @month + ((token >> 4) & max_blanks)
    (@at, @month) = (@at + width, start + (token >> 7))
    return Run { start, end: @month, figure: @figure }
  }

  none
}

pub inline fn Row.each_run(self, visit: fn(Run)) {
  var all = @runs()
  while all.next() is some(run) { visit(run) }
}
