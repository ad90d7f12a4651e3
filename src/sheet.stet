// The CSV that both kinds of table share. A few columns of labels come first, and then a column of
// figures for each of a run of months or ages.
import csv
import time { Date }
import ./calendar
import ./quoting
import ./span { Position, Span, calendar_months }

pub table Kind | labels: Str                  | label_count: Size | heading: Str {
  editions     | "series,edition,base"        | 3                 | "a month such as 2024-01"
  sheared      | "series,edition,base,period" | 4                 | "an age in months"
}

fn Kind.parse_heading(self, text: Str) -> Position? {
  match self {
    :editions => try calendar.parse_month(text)
    :sheared => {
      age = try text.to_int()
      if -calendar_months < age < calendar_months { age } else { none }
    }
  }
}

pub fn Kind.heading_text(self, column: Position) -> Text {
  match self {
    :editions => calendar.month_text(column)
    :sheared => "{column}"
  }
}

pub fn Kind.header(self, columns: Span) -> Text {
  var text = "{@labels}"
  for column in columns.start..columns.end { text.add(",{@heading_text(column)}") }
  text + "\n"
}

pub data InputError { message: Text }
pub data Place { file: Str, line: Size }

pub fn Place.text(self) -> Text { "{@file}:{@line}" }

pub fn Place.error(self, message: Str) -> InputError {
  InputError { message: "{@text()}: {message}" }
}

// What's wrong with a line, before its place is known.
pub data Problem { message: Text }

pub fn Problem.new(message: Str) -> Problem { Problem { message } }

pub fn Kind.wrong_count(self, found: Size, columns: Span) -> Problem {
  expected = @label_count + columns.size()
  Problem("the row has {found.with_noun("cell", "cells")}, but the header has {expected}")
}

pub fn Kind.not_an_integer(self, column: Position) -> Problem {
  Problem("the figure under {@heading_text(column)} isn't an integer below 2^63 in size")
}

// The CSV reader refuses spaces outside a cell's quotes. Taking them out means copying the line,
// and few lines have any, so that's only done once a line has failed as it stands.
fn split_cells(text: [u8]) -> List<Text> {
  line = text.utf8() else fail Problem("the line isn't UTF-8")
  split_strictly(line) catch _ { split_strictly(without_spaces_around_quotes(line)) }
}

fn split_strictly(line: Str) -> List<Text> {
  var reader = csv.reader(line, ',')
  _ = reader.next() catch e { fail Problem("{e.kind.message()}") }
  reader.row.map(cell => "{cell.trim()}")
}

const byte_order_mark = "\u{feff}"

// `csv.repair` would drop tabs too.
fn without_spaces_around_quotes(line: Str) -> Text {
  var rest = line.trim_prefix(byte_order_mark), cells = List<Str>()
  loop {
    cell = rest[..quoting.end_of_cells(rest, 1)]
    bare = cell.trim_chars(" ")
    cells.push(if bare.starts_with("\"") { bare } else { cell })
    rest = rest[cell.size..].strip_prefix(",") else return cells.join(",")
  }
}

pub fn parse_header(kind: Kind, line: [u8]) -> Span {
  // A header has hundreds of cells, and most need no CSV reader.
  if line.skip(0, plain_bytes) == line.size and line.utf8() is some(text) {
    return parse_headings(kind, text.split(',').list())
  }

  cells = split_cells(line)
  parse_headings(kind, cells.map(cell => cell[..]))
}

const plain_bytes = ascii_set_where(byte => byte is 'a'..='z' | '0'..='9' | '-' | ',')

fn parse_headings(kind: Kind, cells: [Str]) -> Span {
  if cells.size < kind.label_count or cells[..kind.label_count].join(",") != kind.labels {
    fail Problem("the header has to begin with {kind.labels}")
  }

  var columns: Span = span.empty
  for heading in cells[kind.label_count..] {
    column =
      kind.parse_heading(heading) else fail Problem("the heading '{heading}' isn't {kind.heading}")
    if not columns.is_empty() and column != columns.end {
      fail Problem("the heading '{heading}' isn't one month after the one before it")
    }

    columns = columns.union(Span.only(column))
  }

  columns
}

// R writes an empty figure or base as NA, and Excel as #N/A.
pub inline fn is_blank(cell: [u8]) -> Bool { cell.is_empty() or cell == "NA" or cell == "#N/A" }

const no_break_space = "\u{a0}"

// A name that was pasted may have no-break spaces among the plain ones at its ends.
fn trim_name(cell: Str) -> Str {
  var name = cell
  while (name.strip_prefix(no_break_space) else name.strip_suffix(no_break_space)) is some(rest) {
    name = rest.trim()
  }

  name
}

// Returns a row's labels, and where they end in its line. A blank base is returned as empty.
pub fn parse_labels(kind: Kind, columns: Span, line: [u8]) -> (List<Text>, Size) {
  end = quoting.end_of_cells(line, kind.label_count)
  var labels = split_cells(line[..end])
  if labels.size != kind.label_count { fail kind.wrong_count(labels.size, columns) }
  if labels[0].contains(no_break_space) { labels[0] = "{trim_name(labels[0])}" }
  if labels[0].is_empty() { fail Problem("the series has no name") }
  if is_blank(labels[2]) { labels[2].clear() }
  (labels, end)
}

// The date in a row's second cell, whatever is wrong with the others.
pub fn date_of(line: [u8]) -> Date? {
  from_comma = try quoting.after_cell(line.strip_prefix(byte_order_mark) else line)
  if from_comma.is_empty() { return none }

  cells = split_cells(from_comma[..quoting.end_of_cells(from_comma, 2)]) catch _ { return none }
  Date.parse(cells[1])
}

// A series' name as the first cell of a row, with the comma after it.
pub fn label_of(name: Str) -> List<u8> {
  var text = ""
  csv.add_exact_row(edit text, [name, ""], ',', :lf)
  copy text.trim_suffix("\n").bytes
}
