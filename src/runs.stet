// A compact log of a sheared table's period rows. A figure stands unchanged for many ages, so a row
// is read and kept as runs of equal cells.
import masks
import ./breaks
import ./buffer { Buffer, prefetch_bytes }
import ./figures { Figure, blank, block_bytes }
import ./span { Span }

// `row` is where the input had the period, and `first_age` is the age of its first cell.
pub data Heading { period: Int, row: Size, first_age: Int }

fn Heading.next(self) -> Heading { Heading { ..self, period: @period + 1, row: @row + 1 } }

const origin = Heading { period: -1, row: 0, first_age: 0 }

// A row begins with its runs' size in bytes, and a bit that says whether a heading follows. If none
// does, it has the next heading.
const size_bytes = 4
const heading_bytes = 16

// A run begins with a token of 16 bits: the width of its figure, the blanks before it and its
// length. Then comes the figure, as its difference from the last. A token whose width is `gap` has
// only a larger number of blanks.
const token_bytes = 2
const max_blanks = 7
const max_length = 511
const gap = 15
const max_gap = 4095

// A log is orderly if its periods rise.
pub type Log {
  buffer: Buffer = Buffer {},
  last: Heading = origin,
  pub readonly periods: Span = span.empty,
  pub readonly is_orderly: Bool = true,
}

pub fn Log.new() -> Log { Log {} }

pub fn Log.shrink(edit self) { @buffer.shrink() }

// Whether the logs would be orderly if they were put end to end.
pub fn are_orderly(logs: [Log]) -> Bool {
  var end = 0
  for log in logs {
    if log.periods.is_empty() { continue }
    if not log.is_orderly or log.periods.start < end { return false }
    end = log.periods.end
  }

  true
}

// Reads the cells that begin at `start`, and returns where the next line does. If they're refused,
// it logs the row without them and returns none. `reach` has an item for each cell, which is raised
// to the length of any run of figures that starts there. `scratch` has `breaks.capacity` items.
pub inline fn Log.read(
  edit self,
  heading: Heading,
  text: [u8],
  start: Size,
  edit reach: [u16],
  edit scratch: [u16],
) -> Size? {
  @buffer.make_room(size_bytes + heading_bytes + reach.size * (token_bytes + 8))
  top = @buffer.size
  @buffer.size += size_bytes
  has_heading = heading != @last.next()
  if has_heading {
    @buffer.add_word(u64.wrap(heading.period | (heading.first_age <<% 32)), 8)
    @buffer.add_word(u64(heading.row), 8)
  }

  found = read_runs(text, start, edit @buffer.bytes[@buffer.size..], edit reach, edit scratch)
  size = found?.0 else 0
  @buffer.bytes.store_le32(top, u32(2 * size + Int(has_heading)))
  @buffer.size += size

  if heading.period <= @last.period { @is_orderly = false }
  (@last, @periods) = (heading, @periods.union(Span.only(heading.period)))
  found?.1
}

// Returns the bytes that it wrote, and where the next line starts.
inline fn read_runs(
  text: [u8],
  start: Size,
  edit out: [u8],
  edit reach: [u16],
  edit ends: [u16],
) -> (Size, Size)? {
  var at = start, writer = Writer {}, searches = 0
  while text[at] == ',' {
    if text[at + 1] == ',' {
      count = figures.count_empty(text, at)
      at += count
      writer.column += count
      continue
    }

    (first, end) = try figures.read(text, at)
    stride = end - at
    var figure = first

    // Most rows' figures are all as wide as the first, and this takes all their runs but the last.
    if searches < max_searches and figures.read_exactly(text, at, stride) is not none {
      searches += 1
      inverse = (1 << 32) / stride + 1  // Multiplying by this divides a short distance.
      for index in 0..breaks.find(text, end, stride, edit ends) {
        comma = end + ends[index] - stride
        next = figures.read_exactly(text, comma, stride) else break
        length = ((comma - at) * inverse) >> 32
        if text[comma] != ',' or length > max_length { break }
        if not writer.add(edit out, edit reach, figure, length) { return none }
        writer.column += comma - at - length * stride
        (at, figure) = (comma, next)
      }
    }

    length = count_copies(text, at, stride)
    if figure == blank {
      writer.column += length
    } else if not writer.add(edit out, edit reach, figure, length) {
      return none
    }

    at += length * stride
  }

  if writer.column == reach.size { (writer.size, at + 1 + Int(text[at] == '\r')) } else { none }
}

// A row whose figures keep changing width would waste a search on each change.
const max_searches = 3

// How many cells in a row have the `stride` bytes of the one at `comma`, up to `max_length`. They
// last as long as the text is the same one cell further on.
inline fn count_copies(text: [u8], comma: Size, stride: Size) -> Int {
  if text[comma + stride] != ',' { return 1 }

  // The first comma is left out, so each copy has to be followed by one.
  var same: Size = 0
  while same < 8 * max_length {
    at = comma + 1 + same
    changes = figures.differences(text, at, text, at + stride)
    if changes != 0 {
      same += masks.first_set_bit(changes)
      break
    }

    same += block_bytes
  }

  if same < stride { 1 } else { min(1 + same / stride, max_length) }
}

// How far a row's runs have got. The last one ended at the column `logged`.
data Writer { size: Int = 0, column: Int = 0, logged: Int = 0, previous: Figure = 0 }

// Returns false if the run would pass the last column.
inline fn Writer.add(
  edit self,
  edit out: [u8],
  edit reach: [u16],
  figure: Figure,
  length: Int,
) -> Bool {
  if length > reach.size - @column { return false }
  @size = add_run(edit out, @size, @column - @logged, length, figure -% @previous)
  reach[@column] = max(reach[@column], u16(length))
  @column += length
  (@logged, @previous) = (@column, figure)
  true
}

inline fn add_run(
  edit out: [u8],
  start: Size,
  blanks: Size,
  length: Size,
  difference: Int,
) -> Size {
  var at = start, rest = blanks
  while rest > max_blanks {
    out.store_le16(at, u16(gap | (min(rest, max_gap) << 4)))
    (at, rest) = (at + token_bytes, rest - min(rest, max_gap))
  }

  zigzag = u64.wrap((difference <<% 1) ^ (difference >> 63))
  width = (zigzag.bit_width() + 7) / 8
  out.store_le16(at, u16(width | (rest << 4) | (length << 7)))
  out.store_le64(at + token_bytes, zigzag)
  at + token_bytes + width
}

pub type Row { pub readonly heading: Heading, size: Size, bytes: [u8] }

// The rows, in the order in which they were read.
pub fn Log.rows(self) -> List<Row> {
  bytes = @buffer.bytes[..]
  var all = List<Row>(), heading = origin, at: Size = 0
  while at < @buffer.size {
    bytes.prefetch(at + prefetch_bytes)
    word = bytes.load_le32(at)
    at += size_bytes
    heading = heading.next()
    if word % 2 == 1 {
      (period, first_age) = (bytes.load_le32(at), i32.wrap(bytes.load_le32(at + 4)))
      heading = Heading { period, row: Int(bytes.load_le64(at + 8)), first_age }
      at += heading_bytes
    }

    all.push(Row { heading, size: word / 2, bytes: bytes[at..] })
    at += word / 2
  }

  all
}

// A figure that was printed in each of the months `start..end`.
pub data Run { start: Int, end: Int, figure: Figure }

const low_bytes = List.filled_by(16, width => {
  if width >= 8 { u64.max_value() } else { (u64(1) << (8 * width)) - 1 }
})

pub inline fn Row.each_run(self, visit: fn(Run)) {
  var at: Size = 0, month = @heading.period + @heading.first_age, figure = 0
  while at < @size {
    token = Int(@bytes.load_le16(at))
    width = token & 15
    at += token_bytes
    if width == gap {
      month += token >> 4
      continue
    }

    zigzag = @bytes.load_le64(at) & low_bytes[width]
    figure = figure +% (Int(zigzag >> 1) ^ -Int(zigzag & 1))
    start = month + ((token >> 4) & max_blanks)
    (at, month) = (at + width, start + (token >> 7))
    visit(Run { start, end: month, figure })
  }
}
