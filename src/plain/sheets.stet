// Part of the plain version, which only tests use.
//
// Reads and writes whole sheets in memory.
import csv
import parallel
import ./figures
import ./grid { Cell, Grid }
import ../selection { Selection }
import ../sheet { Kind, Place }
import ../span { Position, Span }

pub data Input { name: Text, bytes: List<u8> }

// The figures stay as text until they're needed, and are then read straight into a grid.
pub data Row { kind: Kind, place: Place, labels: List<Text>, columns: Span, figures: [u8] }
  where labels.size == kind.label_count

pub fn Row.series(self) -> Str { @labels[0] }

// Reads the figures into a row of a grid that has their columns, and may have others.
pub fn Row.read_into(self, edit target: Grid, row: Position) {
  before = @columns.offset_in(target.columns)
  @read_figures(edit target.row(row)[before..before + @columns.size()])
}

pub fn Row.read_figures(self, edit cells: [Cell]) {
  require cells.size == @columns.size()

  figures.parse(@figures, edit cells) catch problem {
    described = match problem {
      :wrong_count(found) => @kind.wrong_count(@labels.size + found, @columns)
      :not_an_integer(index) => @kind.not_an_integer(@columns.start + index)
    }

    fail @place.error(described.message)
  }
}

// How far a cell has got. A quote opens it only at its start, and reopens it just after it closed.
type Quoting = not_begun | open | just_closed | over

// Fails unless the row has the header's cells, whatever is in them.
pub fn Row.check_count(self) {
  var found = @labels.size, state = Quoting.over, hides_comma = false
  for byte in @figures {
    if state is :open {
      if byte == ',' { hides_comma = true }
      if byte == '"' { (state, hides_comma) = (:just_closed, false) }
    } else if byte == ',' {
      (found, state) = (found + 1, :not_begun)
    } else if byte == '"' and state is not :over {
      state = :open
    } else if not (state is :not_begun and byte.is_space()) {
      state = :over
    }
  }

  if hides_comma { fail @place.error("a quote isn't closed") }
  if found != @labels.size + @columns.size() {
    fail @place.error(@kind.wrong_count(found, @columns).message)
  }
}

fn parse_row(kind: Kind, columns: Span, line: [u8], place: Place) -> Row {
  (labels, end) = sheet.parse_labels(kind, columns, line) catch e { fail place.error(e.message) }
  Row { kind, place, labels, columns, figures: line[end..] }
}

pub fn read(kind: Kind, input: Input, wanted: Selection = Selection {}) -> List<Row> {
  from input

  lines = input.bytes.lines()
  top = Place { file: input.name, line: 1 }
  header = lines.first() else fail top.error("the file is empty")
  columns = sheet.parse_header(kind, header) catch e { fail top.error(e.message) }

  var indexes = List<Size>()
  for index in 1..lines.size {
    if not lines[index].is_empty() and not wanted.is_row_too_late(lines[index]) {
      indexes.push(index)
    }
  }

  parallel.map(indexes, index => {
    parse_row(kind, columns, lines[index], Place { file: input.name, line: index + 1 })
  })
}

// A row that's ready to write. It's padded with blanks once the header is known.
pub type Line { labels: Text, columns: Span, figures: List<u8> }

pub fn Line.new(labels: [Text], columns: Span, cells: [Cell]) -> Line {
  require cells.size == columns.size()

  var text = ""
  csv.add_exact_row(edit text, labels, ',', :lf)
  Line { labels: text.trim_suffix("\n"), columns, figures: figures.format(cells) }
}

pub fn write<E>(kind: Kind, lines: [Line], add: fn([u8]) fails E) {
  var columns: Span = span.empty
  for line in lines { columns = columns.union(line.columns) }

  add(kind.labels)
  for column in columns.start..columns.end { add(",{kind.heading_text(column)}") }
  add("\n")

  blanks = List<u8>.filled(columns.size(), ',')
  for line in lines {
    before = line.columns.offset_in(columns)
    add(line.labels)
    add(blanks[..before])
    add(line.figures)
    add(blanks[before + line.columns.size()..])
    add("\n")
  }
}
