// How a log's bytes hold its rows, and why a row's runs are its cells.
part of runs

// Where a token and its figure end, and the columns that it fills. A gap fills none.
spec data Step { size: Int, start: Int, end: Int, figure: Int }

spec fn step_before(steps: [Step], index: Int) -> Step {
  if 0 < index <= steps.size {
    steps[index - 1]
  } else {
    Step { size: 0, start: 0, end: 0, figure: 0 }
  }
}

spec fn token_at(bytes: [u8], at: Int) -> Int { Int(word_at(bytes, at, token_bytes)) }

proof fn token_is_loaded(bytes: [u8], at: Int) {
  require 0 <= at <= bytes.size - token_bytes
  claim token_at(bytes, at) == bytes.load_le16(at)
}

spec fn has_run(
  bytes: [u8],
  start: Int,
  end: Int,
  blanks: Int,
  length: Int,
  difference: Int,
) -> Bool {
  token = token_at(bytes, start)
  (token & 15) <= 8
    and end == start + token_bytes + (token & 15)
    and blanks == (token >> 4) & max_blanks
    and length == token >> 7
    and difference == difference_of(word_at(bytes, start + token_bytes, token & 15))
}

spec fn is_step(bytes: [u8], last: Step, step: Step) -> Bool {
  token = token_at(bytes, last.size)
  if (token & 15) == gap {
    return step.size == last.size + token_bytes
      and step.start == step.end == last.end + (token >> 4)
      and step.figure == last.figure
  }

  blank < step.figure <= Int.max_value()
    and blank <= last.figure <= Int.max_value()
    and step.start < step.end
    and has_run(
      bytes,
      last.size,
      step.size,
      step.start - last.end,
      step.end - step.start,
      Int.wrap(step.figure - last.figure),
    )
}

spec fn has_steps(bytes: [u8], size: Int, steps: [Step], cells: [Figure]) -> Bool {
  size == step_before(steps, steps.size).size
    and size <= bytes.size
    and cells.size == step_before(steps, steps.size).end
    and every index in 0..steps.size {
      (last, step) = (step_before(steps, index), steps[index])
      is_step(bytes, last, step)
        and 0 <= last.size < step.size <= size
        and 0 <= last.end <= step.start <= step.end <= cells.size
        and every column in last.end..step.end {
          cells[column] == if column < step.start { blank } else { step.figure }
        }
    }
}

proof fn steps_are_kept(bytes: [u8], others: [u8], size: Int, steps: [Step], cells: [Figure]) {
  require has_steps(bytes, size, steps, cells), start_alike(bytes, others, size)
  claim has_steps(others, size, steps, cells)

  prove every index in 0..steps.size {
    is_step(others, step_before(steps, index), steps[index])
  } by {
    spec at = step_before(steps, index).size
    buffer.word_is_kept(bytes, others, at, token_bytes)
    buffer.word_is_kept(bytes, others, at + token_bytes, steps[index].size - at - token_bytes)
  }
}

spec fn extended(cells: [Figure], step: Step) -> [Figure] {
  opaque

  claim result.size == max(step.end, 0)
  claim every column in 0..result.size {
    result[column] == if column < step.start { cells.get(column) else blank } else { step.figure }
  }

  range_list(0, step.end)
    .map(column => if column < step.start { cells.get(column) else blank } else { step.figure })
}

proof fn one_more_step(before: [u8], after: [u8], steps: [Step], cells: [Figure], step: Step) {
  spec last = step_before(steps, steps.size)

  require has_steps(before, last.size, steps, cells), start_alike(before, after, last.size)
  require is_step(after, last, step), step.size <= after.size

  claim has_steps(after, step.size, steps + [step], extended(cells, step))

  steps_are_kept(before, after, last.size, steps, cells)
}

spec fn Writer.has_written(self, out: [u8]) -> Bool {
  has_steps(out, @size, @steps, @cells)
    and @logged == @cells.size
    and @logged <= @column
    and @previous == step_before(@steps, @steps.size).figure
}

spec fn Writer.has_read(self, out: [u8], text: [u8], start: Int, at: Int) -> Bool {
  @has_written(out)
    and at == comma_of(text, start, @column)
    and has_row(@cells, text, start, @column)
}

spec fn Row.is_at(self, done: Int, at: Int, month: Int, figure: Int) -> Bool {
  last = step_before(@steps, done)
  0 <= done <= @steps.size
    and at == last.size
    and figure == last.figure
    and month == @heading.period + @heading.first_age + last.end
}

// Where a row starts, where its runs do, and their bytes.
spec data Place { start: Int, runs: Int, code: List<u8>, steps: List<Step> }

spec fn heading_before(entries: [Entry], index: Int) -> Heading {
  if 0 < index <= entries.size { entries[index - 1].heading } else { origin }
}

spec fn end_before(places: [Place], index: Int) -> Int {
  if 0 < index <= places.size { places[index - 1].runs + places[index - 1].code.size } else { 0 }
}

spec fn has_heading_at(bytes: [u8], at: Int, heading: Heading) -> Bool {
  0 <= at <= bytes.size - heading_bytes
    and bytes.load_le32(at) == heading.period
    and i32.wrap(bytes.load_le32(at + 4)) == heading.first_age
    and bytes.load_le64(at + 8) == heading.row
}

spec fn has_entry(bytes: [u8], place: Place, last: Heading, entry: Entry) -> Bool {
  0 <= place.start <= bytes.size - size_bytes
    and bytes.load_le32(place.start) / 2 == place.code.size
    and appears_at(bytes, place.code, place.runs)
    and has_steps(place.code, place.code.size, place.steps, entry.cells)
    and if bytes.load_le32(place.start) % 2 == 1 {
      place.runs == place.start + size_bytes + heading_bytes
        and has_heading_at(bytes, place.start + size_bytes, entry.heading)
    } else {
      place.runs == place.start + size_bytes
        and entry.heading.period == last.period + 1
        and entry.heading.row == last.row + 1
        and entry.heading.first_age == last.first_age
    }
}

spec fn has_entries(bytes: [u8], size: Int, entries: [Entry], places: [Place]) -> Bool {
  places.size == entries.size and every index in 0..entries.size {
    places[index].start == end_before(places, index)
      and end_before(places, index + 1) <= size
      and has_entry(bytes, places[index], heading_before(entries, index), entries[index])
  }
}

spec fn holds(out: Buffer, entries: [Entry], places: [Place]) -> Bool {
  out.size == end_before(places, places.size)
    and out.size <= out.bytes.size
    and has_entries(out.bytes, out.size, entries, places)
}

proof fn entries_are_kept(before: Buffer, after: Buffer, entries: [Entry], places: [Place]) {
  require holds(before, entries, places), after.extends(before)
  claim has_entries(after.bytes, before.size, entries, places)
}

proof fn one_more_entry(
  before: Buffer,
  after: Buffer,
  entries: [Entry],
  places: [Place],
  entry: Entry,
  place: Place,
) {
  require holds(before, entries, places), after.extends(before)
  require place.start == before.size, place.runs + place.code.size == after.size
  require has_entry(after.bytes, place, heading_before(entries, entries.size), entry)
  claim holds(after, entries + [entry], places + [place])

  entries_are_kept(before, after, entries, places)
}

spec fn is_cell(text: [u8], comma: Int, stride: Int, figure: Figure) -> Bool {
  figures.figure_after(text, comma) == figure
    and figures.cell_end(text, comma + 1) == comma + stride
}

spec fn is_plain_cell(text: [u8], comma: Int, stride: Int, figure: Figure) -> Bool {
  is_cell(text, comma, stride, figure) and figure != blank and text.get(comma + stride) == ','
}

// Whether this many bytes after a comma are the same one cell further on.
spec fn repeats(text: [u8], comma: Int, stride: Int, size: Int) -> Bool {
  every at in comma + 1 + stride..comma + 1 + stride + size {
    text.get(at) == text.get(at - stride)
  }
}

spec fn are_copies(text: [u8], comma: Int, stride: Int, count: Int) -> Bool {
  count == 1
    or (text.get(comma + stride) == ',' and repeats(text, comma, stride, (count - 1) * stride))
}

// Whether `count` cells from this column on all have this figure, and this size.
spec fn is_run(
  text: [u8],
  start: Int,
  column: Int,
  stride: Int,
  figure: Figure,
  count: Int,
) -> Bool {
  comma_of(text, start, column + count) == comma_of(text, start, column) + count * stride
    and every each in column..column + count { figure_of(text, start, each) == figure }
}

proof fn copies_are_cells(
  text: [u8],
  start: Int,
  column: Int,
  stride: Int,
  figure: Figure,
  count: Int,
) {
  spec comma = comma_of(text, start, column)

  require column >= 0,
    count >= 1,
    is_cell(text, comma, stride, figure),
    are_copies(text, comma, stride, count),
    text.size <= Size.max_items()
  decreases count

  claim is_run(text, start, column, stride, figure, count)

  if count > 1 {
    copies_are_cells(text, start, column + 1, stride, figure, count - 1)
  }
}

// Up to the cell that ends at a break, there are only copies, and then perhaps one empty cell.
proof fn copies_then_blank(
  search: breaks.Search,
  start: Int,
  column: Int,
  figure: Figure,
  limit: Int,
) {
  spec (text, stride) = (search.text, search.stride)
  spec comma = comma_of(text, start, column)

  require column >= 0,
    2 <= stride <= 9,
    is_plain_cell(text, comma, stride, figure),
    text.size <= Size.max_items()
  require search.comma <= comma + stride <= limit, text.get(limit) == ','
  require search.is_quiet(comma + stride - search.comma, limit + 1 - search.comma)
  decreases limit - comma

  claim is_run_up_to(text, start, column, stride, figure, limit)

  prove comma_of(text, start, column + 1) == comma + stride
  if limit > comma + stride {
    breaks.what_follows(search, comma + stride - search.comma, limit - search.comma)
    if limit == comma + stride + 1 {} else {
      copies_then_blank(search, start, column + 1, figure, limit)
    }
  }
}

spec fn is_run_up_to(
  text: [u8],
  start: Int,
  column: Int,
  stride: Int,
  figure: Figure,
  limit: Int,
) -> Bool {
  require stride >= 2

  distance = limit - comma_of(text, start, column)
  count = distance / stride
  count >= 1
    and is_run(text, start, column, stride, figure, count)
    and (distance == count * stride
      or (distance == count * stride + 1
        and figure_of(text, start, column + count) == blank
        and comma_of(text, start, column + count + 1) == limit))
}

proof fn only_copies_between(
  text: [u8],
  start: Int,
  column: Int,
  figure: Figure,
  from: Int,
  stride: Int,
  limit: Int,
  next: Figure,
) {
  spec (comma, search) =
    (comma_of(text, start, column), breaks.Search { text, comma: from, stride })

  require column >= 0,
    2 <= stride <= 9,
    is_plain_cell(text, comma, stride, figure),
    text.size <= Size.max_items()
  require from <= comma + stride,
    comma < limit,
    search.is_quiet(comma + stride - from, limit + stride - from)
  require text.get(limit) == ',',
    text.get(limit + stride) == ',',
    figures.is_number(text, limit + 1, limit + stride, next)

  claim is_run_up_to(text, start, column, stride, figure, limit)
    and is_plain_cell(text, limit, stride, next)

  figures.number_is_read(text, limit, limit + 1, limit + stride, next)
  copies_then_blank(search, start, column, figure, limit)
}
