// The CSV that both kinds of table share. A few columns of labels come first, and then a column of
// figures for each of a run of months or ages.
import csv
import parallel
import ./calendar
import ./figures
import ./grid { Cell, Grid }
import ./span { Position, Span, calendar_months }

pub table Kind | labels: Str                  | label_count: Size | heading: Str {
  editions     | "series,edition,base"        | 3                 | "a month such as 2024-01"
  sheared      | "series,edition,base,period" | 4                 | "an age in months"
}

fn Kind.parse_heading(self, text: Str) -> Position? {
  match self {
    :editions => try calendar.parse_month(text)
    :sheared => {
      age = try text.to_int()
      if -calendar_months < age < calendar_months { age } else { none }
    }
  }
}

fn Kind.heading_text(self, column: Position) -> Text {
  match self {
    :editions => calendar.month_text(column)
    :sheared => "{column}"
  }
}

pub data Input { name: Text, bytes: List<u8> }
pub data InputError { message: Text }
pub data Place { file: Str, line: Size }

pub fn Place.text(self) -> Text { "{@file}:{@line}" }

pub fn Place.error(self, message: Str) -> InputError {
  InputError { message: "{@text()}: {message}" }
}

// The figures stay as text until they're needed, and are then read straight into a grid.
pub data Row { kind: Kind, place: Place, labels: List<Text>, columns: Span, figures: [u8] }
  where labels.size == kind.label_count

pub fn Row.series(self) -> Str { @labels[0] }

// Reads the figures into a row of a grid that has their columns, and may have others.
pub fn Row.read_into(self, edit target: Grid, row: Position) {
  before = @columns.offset_in(target.columns)
  @read_figures(edit target.row(row)[before..before + @columns.size()])
}

pub fn Row.read_figures(self, edit cells: [Cell]) {
  require cells.size == @columns.size()

  figures.parse(@figures, edit cells) catch problem {
    fail @place.error(match problem {
      :wrong_count(found) => wrong_count_message(@labels.size + found, @labels.size + cells.size)
      :not_an_integer(index) => "the figure under {@kind.heading_text(@columns.start + index)} isn't an integer below 2^63 in size"
    })
  }
}

fn wrong_count_message(found: Int, expected: Int) -> Text {
  "the row has {found.with_noun("cell", "cells")}, but the header has {expected}"
}

fn split_cells(text: [u8], place: Place) -> List<Text> {
  var reader = csv.reader(text.utf8() else fail place.error("the line isn't UTF-8"), ',')
  _ = reader.next() catch e { fail place.error("{e.kind.message()}") }
  reader.row.map(cell => "{cell.trim()}")
}

// Where the first `count` cells of a line end.
fn end_of_cells(line: [u8], count: Size) -> Size {
  var commas = 0, is_quoted = false
  for at, byte in line {
    if byte == '"' { is_quoted = not is_quoted }
    if byte == ',' and not is_quoted { commas += 1 }
    if commas == count { return at }
  }

  line.size
}

fn parse_header(kind: Kind, line: [u8], place: Place) -> Span {
  cells = split_cells(line, place)
  if cells.size < kind.label_count or cells[..kind.label_count].join(",") != kind.labels {
    fail place.error("the header has to begin with {kind.labels}")
  }

  var columns: Span = span.empty
  for heading in cells[kind.label_count..] {
    column = kind.parse_heading(heading)
      else fail place.error("the heading '{heading}' isn't {kind.heading}")
    if not columns.is_empty() and column != columns.end {
      fail place.error("the heading '{heading}' isn't one month after the one before it")
    }

    columns = columns.union(Span.only(column))
  }

  columns
}

fn parse_row(kind: Kind, columns: Span, line: [u8], place: Place) -> Row {
  end = end_of_cells(line, kind.label_count)
  labels = split_cells(line[..end], place)
  if labels.size != kind.label_count {
    fail place.error(wrong_count_message(labels.size, kind.label_count + columns.size()))
  }

  if labels[0].is_empty() { fail place.error("the series has no name") }
  Row { kind, place, labels, columns, figures: line[end..] }
}

pub fn read(kind: Kind, input: Input) -> List<Row> {
  lines = input.bytes.lines()
  top = Place { file: input.name, line: 1 }
  columns = parse_header(kind, lines.first() else fail top.error("the file is empty"), top)

  var indexes = List<Size>()
  for index in 1..lines.size {
    if not lines[index].is_empty() { indexes.push(index) }
  }

  parallel.map(indexes, index => {
    parse_row(kind, columns, lines[index], Place { file: input.name, line: index + 1 })
  })
}

// A row that's ready to write. It's padded with blanks once the header is known.
pub type Line { labels: Text, columns: Span, figures: List<u8> }

pub fn Line.new(labels: [Text], columns: Span, cells: [Cell]) -> Line {
  require cells.size == columns.size()

  var text = ""
  csv.add_exact_row(edit text, labels, ',', :lf)
  Line { labels: text.trim_suffix("\n"), columns, figures: figures.format(cells) }
}

pub fn write<E>(kind: Kind, lines: [Line], add: fn([u8]) fails E) {
  var columns: Span = span.empty
  for line in lines { columns = columns.union(line.columns) }

  add(kind.labels)
  for column in columns.start..columns.end { add(",{kind.heading_text(column)}") }
  add("\n")

  blanks = List<u8>.filled(columns.size(), ',')
  for line in lines {
    before = line.columns.offset_in(columns)
    add(line.labels)
    add(blanks[..before])
    add(line.figures)
    add(blanks[before + line.columns.size()..])
    add("\n")
  }
}
