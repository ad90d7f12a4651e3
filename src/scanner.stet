// Reads the rows that it's given, on one core, and keeps a track for each series that it meets.
import xxh
import cpu/simd512
import ./breaks
import ./calendar { Month }
import ./cell_count
import ./coverage { Coverage }
import ./edition { Edition }
import ./edition_rows
import ./figures { Figure, blank, figure_of, is_row }
import ./bare_labels
import ./reprints { Heading, are_chained, entered, lie_within }
import ./runs
import ./selection { Selection }
import ./sheet { Kind, Problem }
import ./span { Span }

// If the input has several faults, one of the earliest stage is reported. The first three stages
// cover the whole input, and the rest cover one series at a time.
pub type Stage = labels | editions | left_out | rows | schedule | figures

// A scanner numbers its rows in the order in which it reads them.
pub data Fault { stage: Stage, row: Size, problem: Problem }

fn note(edit fault: Fault?, stage: Stage, row: Size, problem: Problem) {
  if fault is some(earlier) and Int(earlier.stage) <= Int(stage) { return }
  fault = Fault { stage, row, problem }
}

// The selected rows of one series. `periods` has all that they list, `filled` those with figures,
// and `ages` has the age of every figure. A sheared table's figures are in `runs`, and `covered`
// has the stretches of months that they came from.
pub data Track {
  name: Text,
  first_row: Size? = none,
  editions: reprints.Log = reprints.Log(),
  runs: runs.Log = runs.Log(),
  covered: List<(Int, Int)> = [],
  periods: Span = span.empty,
  filled: Span = span.empty,
  ages: Span = span.empty,
  fault: Fault? = none,
}

// Whether it has only editions that were asked for, and its spans have all their figures. A sheared
// table is always read whole.
pub spec fn Track.is_sound(self, kind: Kind, wanted: Selection) -> Bool {
  entries = @editions.entries
  are_chained(entries)
    and lie_within(entries, @periods, @ages)
    and lie_within(entries, @filled, @ages)
    and every entry in entries {
      kind is :sheared or wanted.is_met_by(@name, entry.heading.edition)
    }
}

// `label` is how the series' rows usually begin, and `next` is the series that last came after it.
data Cursor {
  track: Box<Track>,
  label: List<u8>,
  next: Size,
  reader: edition_rows.Reader = edition_rows.Reader(),
  coverage: Coverage = Coverage(),
}

spec fn Cursor.last_figure(self, period: Int) -> Figure {
  entered(@track.editions.entries, @track.editions.entries.size - 1, period)
}

// The reader's last row is the log's last edition.
spec fn Cursor.is_sound(self, kind: Kind, wanted: Selection) -> Bool {
  @track.is_sound(kind, wanted)
    and (kind is :sheared
      or (@reader.filled.end <= max(@track.editions.entries.last()?.heading.periods.end else 0, 0)
        and every period: Size { @reader.figure(period) == @last_figure(period) }))
}

pub type Scanner {
  pub readonly kind: Kind,
  pub readonly wanted: Selection,
  pub readonly row: Size = 0,
  pub readonly fault: Fault? = none,
  cursors: List<Cursor> = [],
  by_label: Map<List<u8>, Size> = Map(),
  current: Size = 0,
  cells: List<Figure> = [],
  scratch: List<u16> = List.filled(breaks.capacity, 0),
}
  claim every cursor in @cursors { cursor.is_sound(@kind, @wanted) }
  claim every method { @kind == old @kind and @wanted == old @wanted }

// Whether all that it has gathered is as it was, apart from one series, if that's given. A series
// that it has met since has nothing but its name.
spec fn Scanner.keeps_tracks(self, earlier: Scanner, except: Int?) -> Bool {
  earlier.cursors.size <= @cursors.size and every index, cursor in @cursors {
    index == except or cursor.is_as(earlier.cursors.get(index))
  }
}

spec fn Cursor.is_as(self, earlier: Cursor?) -> Bool {
  if earlier is some(was) {
    identical(@track, was.track) and identical(@reader, was.reader)
  } else {
    @track.first_row is none
      and @track.editions.entries.is_empty()
      and @track.fault is none
      and @track.periods == span.empty
      and @track.filled == span.empty
      and @track.ages == span.empty
      and identical(@reader, edition_rows.Reader())
  }
}

pub fn Scanner.new(kind: Kind, wanted: Selection) -> Scanner { Scanner { kind, wanted } }

// Takes lines as the module `blocks` gives them.
pub fn Scanner.add_lines(edit self, columns: Span, text: [u8], start: Size, end: Size) {
  @cells.grow_to(columns.size(), 0)
  match @kind {
    :editions => @add_edition_lines(columns, text, start, end)
    :sheared => @add_sheared_lines(columns, text, start, end)
  }
}

// Counts a line that another scanner reads.
pub fn Scanner.skip_line(edit self) { @row += 1 }

// How many series it has met, including those that were left out.
pub fn Scanner.series_count(self) -> Size { @cursors.size }

// The hashes of their names, in the order in which it met them.
pub fn Scanner.name_hashes(self, first: Size) -> List<u64> {
  @cursors[first..].map(cursor => xxh.xxh64(cursor.label))
}

simd fn Scanner.add_edition_lines(edit self, columns: Span, text: [u8], start: Size, end: Size) {
  proved require @kind is :editions

  simd512.enable()
  var at = start
  while at < end {
    at = @add_edition(columns, text, at) else figures.start_of_next_line(text, at)
    @row += 1
  }
}

simd fn Scanner.add_sheared_lines(edit self, columns: Span, text: [u8], start: Size, end: Size) {
  proved require @kind is :sheared

  simd512.enable()
  var at = start
  while at < end {
    at = @add_sheared(columns, text, at) else figures.start_of_next_line(text, at)
    @row += 1
  }
}

pub fn Scanner.into_tracks(take self) -> List<Box<Track>> {
  claim every track in result {
    track.first_row is not none and track.is_sound(old @kind, old @wanted)
  }

  claim every cursor in old @cursors {
    cursor.track.first_row is none or any track in result {
      track.name == cursor.track.name
        and track.editions.entries == cursor.track.editions.entries
        and track.fault == cursor.track.fault
    }
  }

  var tracks = List<Box<Track>>()
  for cursor in take @cursors {
    var track = take cursor.track
    track.editions.shrink()
    track.runs.shrink()
    track.covered = cursor.coverage.stretches()
    if track.first_row is not none { tracks.push(track) }
  }

  tracks
}

spec fn Cursor.has_gained(self, earlier: Cursor?, published: Edition) -> Bool {
  entries = @track.editions.entries
  @track.first_row is not none
    and entries.last()?.heading.edition == published
    and entries[..entries.size - 1]
      == if earlier is some(was) { was.track.editions.entries } else { [] }
}

// Whether the last edition has just the figures of this row, or else the row is refused.
spec fn Cursor.has_row(self, columns: Span, text: [u8], start: Int) -> Bool {
  if not is_row(text, start, columns.size()) { return @track.fault is not none }
  every period: Size {
    @last_figure(period)
      == if columns.start <= period < columns.end {
        figure_of(text, start, period - columns.start)
      } else {
        blank
      }
  }
}

// Returns where the next line starts, if it read that far.
inline fn Scanner.add_edition(edit self, columns: Span, text: [u8], at: Size) -> Size? {
  proved require @kind is :editions

  // Every answer is worked out from the logs, and a later edition never gets into one.
  claim before reprints.Log.add(_, logged, _) {
    if (old self).wanted.as_of is some(date) { selection.is_out_by(logged.edition.date, date) }
  }

  // Nor can a later row refuse the input by its labels.
  claim if @wanted.is_row_too_late(figures.rest_of_line(text, at)) { @fault == old @fault }

  // An edition that was asked for goes to its own series, and any other leaves no trace.
  claim Scanner.read_labels.calls.size == 1
  claim every Scanner.read_labels(_, _, _, _) returned labels {
    if labels is some((published, start))
        and @wanted.is_met_by(@cursors[@current].track.name, published) {
      @keeps_tracks(old self, @current)
        and @cursors[@current].has_gained((old @cursors).get(@current), published)
        and @cursors[@current].has_row(columns, text, start)
    } else {
      @keeps_tracks(old self, none)
    }
  }

  (published, start) = try @read_labels(columns, text, at)
  edit cursor = @cursors[@current]
  if not @wanted.allows(cursor.track.name, published) {
    return @pass_over(published, columns, text, at, start)
  }

  cursor.add_row(published, @row, columns, text, start, edit @cells, proof_only(@wanted))
}

// A row that's left out still needs the header's cells, since another may have run into it.
inline fn Scanner.pass_over(
  edit self,
  published: Edition,
  columns: Span,
  text: [u8],
  at: Size,
  start: Size,
) -> Size? {
  if @wanted.is_too_late(published.date) { return none }
  if cell_count.skip_plain_row(text, start, columns.size()) is some(next_line) { return next_line }
  if cell_count.problem(@kind, columns, text, start) is some(problem) {
    @refuse(figures.rest_of_line(text, at), :left_out, problem)
  }

  none
}

// Returns where the next line starts.
inline fn Cursor.add_row(
  edit self,
  published: Edition,
  row: Size,
  columns: Span,
  text: [u8],
  start: Size,
  edit cells: [Figure],
  wanted: ProofOnly<Selection>,
) -> Size {
  proved require @is_sound(:editions, wanted), wanted.is_met_by(@track.name, published)
  claim @is_sound(:editions, wanted) and @track.name == old @track.name
  claim @has_gained(old self, published) and @has_row(columns, text, start)

  edit track = @track
  if track.first_row is none { track.first_row = row }
  change = @reader.read(text, start, columns, edit cells[..columns.size()]) else {
    if track.fault is none {
      note(edit track.fault, :figures, row, figures.problem(:editions, columns, text, start))
    }

    // The edition is still logged, since a conflict with another is the earlier fault.
    @reader = edition_rows.Reader()
    next_line = figures.start_of_next_line(text, start)
    edition_rows.Change { kept: 0, periods: span.empty, next_line }
  }

  (periods, before) = (change.periods, change.periods.offset_in(columns))
  heading = Heading { edition: published, row: row, kept: change.kept, periods }
  track.editions.add(heading, cells[before..before + periods.size()])
  proof reprints.only_one_entry_is_new(old @track.editions.entries, track.editions.entries)
  prove every period: Size {
    @reader.figure(period) == entered(track.editions.entries, track.editions.count - 1, period)
  }

  track.periods = track.periods.union(columns)

  (filled, month) = (@reader.filled, published.month())
  if not filled.is_empty() {
    track.filled = track.filled.union(filled)
    ages = Span { start: month - filled.end + 1, end: month - filled.start + 1 }
    track.ages = track.ages.union(ages)
  }

  change.next_line
}

// Like `add_edition`, for a row of a sheared table.
inline fn Scanner.add_sheared(edit self, ages: Span, text: [u8], at: Size) -> Size? {
  proved require @kind is :sheared

  if @find_series(text, at) is some(start) {
    if bare_labels.period_at(text, start) is some((period, end)) {
      return @add_period(period, ages, text, end)
    }

    // An edition's row has an empty period, and no figures.
    if bare_labels.edition_at(text, start) is some((published, comma)) {
      end = comma + figures.count_empty(text, comma)
      if end == comma + 1 + ages.size() and figures.is_line_end(text, end) {
        @declare(published)
        return figures.start_of_next_line(text, end)
      }
    }
  }

  (period, end) = try @add_any_sheared(ages, text, at)
  @add_period(period, ages, text, end)
}

// If it's a period's row, this returns the period and where the figures start, to be read next.
fn Scanner.add_any_sheared(edit self, ages: Span, text: [u8], at: Size) -> (Month, Size)? {
  proved require @kind is :sheared

  (labels, end) = try @split_labels(ages, text, at)
  if @cursors[@current].track.first_row is none { @cursors[@current].track.first_row = @row }
  {
    if parse_period(labels) is some(period) { return (period, end) }
    check_blank(ages, text, end)
    @declare(Edition.parse(labels[1], labels[2]))
  } catch problem {
    note(edit @cursors[@current].track.fault, :rows, @row, problem)
  }

  none
}

// Returns none for an edition's row.
fn parse_period(labels: [Text]) -> Month? {
  [_, date, base, period] = labels else panic("a sheared sheet has four labels")
  if period.is_empty() { return none }
  if not date.is_empty() or not base.is_empty() {
    fail Problem("a period's row can't have an edition or a base")
  }

  month = calendar.parse_month(period)
    else fail Problem("the period '{period}' isn't a month such as 2024-01")
  month
}

fn check_blank(ages: Span, text: [u8], start: Size) {
  var reader = edition_rows.Reader(), cells = List.filled(ages.size(), 0)
  change = reader.read(text, start, ages, edit cells)
    else fail figures.problem(:sheared, ages, text, start)
  if not change.periods.is_empty() { fail Problem("a row with figures needs a period") }
}

inline fn Scanner.declare(edit self, published: Edition) {
  proved require @kind is :sheared

  heading = Heading { edition: published, row: @row, kept: 0, periods: span.empty }
  edit log = @cursors[@current].track.editions
  spec before = log.entries
  log.add(heading, [])
  proof reprints.only_one_entry_is_new(before, log.entries)
}

inline fn Scanner.add_period(
  edit self,
  period: Month,
  ages: Span,
  text: [u8],
  start: Size,
) -> Size? {
  edit cursor = @cursors[@current]
  edit track = cursor.track
  track.periods = track.periods.union(Span.only(period))
  track.ages = track.ages.union(ages)

  heading = runs.Heading { period, row: @row, first_age: ages.start }
  edit reach = cursor.coverage.months(period + ages.start, ages.size())
  next_line = track.runs.read(heading, text, start, edit reach, edit @scratch)
  if next_line is none and track.fault is none {
    note(edit track.fault, :figures, @row, figures.problem(@kind, ages, text, start))
  }

  next_line
}

// Turns to the series that a line names, if it has met it and the name is plainly written. Returns
// where the next cell starts.
inline fn Scanner.find_series(edit self, text: [u8], at: Size) -> Size? {
  guess = (try @cursors.get(@current)).next
  if text[at..].starts_with(@cursors[guess].label) {
    @current = guess
  } else {
    end = at + text[at..].find_in_or_end(cell_ends) + 1
    @turn_to(try @by_label.get(text[at..end]))
  }

  at + @cursors[@current].label.size
}

const cell_ends = ascii_set(",\n")

inline fn Scanner.turn_to(edit self, index: Size) {
  @cursors[@current].next = index
  @current = index
}

// Turns to a line's series, and returns its edition and where its figures start.
inline fn Scanner.read_labels(edit self, columns: Span, text: [u8], at: Size) -> (Edition, Size)? {
  claim @keeps_tracks(old self, none)

  @read_bare_labels(text, at) else @read_any_labels(columns, text, at)
}

inline fn Scanner.read_bare_labels(edit self, text: [u8], at: Size) -> (Edition, Size)? {
  bare_labels.edition_at(text, try @find_series(text, at))
}

fn Scanner.read_any_labels(edit self, columns: Span, text: [u8], at: Size) -> (Edition, Size)? {
  (labels, end) = try @split_labels(columns, text, at)
  published = Edition.parse(labels[1], labels[2]) catch problem {
    @refuse(figures.rest_of_line(text, at), :editions, problem)
    return none
  }

  (published, end)
}

// Turns to a line's series, and returns its labels and where they end. Returns none if the line is
// empty or refused.
fn Scanner.split_labels(edit self, columns: Span, text: [u8], at: Size) -> (List<Text>, Size)? {
  line = figures.rest_of_line(text, at)
  if line.is_empty() { return none }
  (labels, end) = sheet.parse_labels(@kind, columns, line) catch problem {
    @refuse(line, :labels, problem)
    return none
  }

  label = sheet.label_of(labels[0])
  index: Size = @by_label.get_or_insert(label, @cursors.size)
  if index == @cursors.size {
    @cursors.push(Cursor { track: Box.of(Track { name: labels[0] }), label, next: index })
  }

  @turn_to(index)
  (labels, at + end)
}

// The date is only read by itself once a row has a fault, so good rows don't pay for it.
fn Scanner.refuse(edit self, line: [u8], stage: Stage, problem: Problem) {
  if not @wanted.is_row_too_late(line) { note(edit @fault, stage, @row, problem) }
}
