// Where in the input a scanner's rows came from. A scanner only counts its rows, since a job that
// starts in the middle of a file can't know what line it's on.

// Spots are ordered as they come in the input.
pub data Spot { file: Size, line: Size }

pub Spot is Ordered

// The line after a file's header.
const first_row_line = 2

// Some of a scanner's rows, which were consecutive lines of one file from `start` on.
data Part { start: Spot, first_row: Size, end_row: Size }

pub type Origins { parts: List<Part> = [] }

pub fn Origins.new() -> Origins { Origins {} }

// Records that the rows since the last part, up to `end_row`, came from a file. They're taken to
// follow its header, unless `move_down` says otherwise.
pub fn Origins.add_part(edit self, file: Size, end_row: Size) {
  start = Spot { file, line: first_row_line }
  @parts.push(Part { start, first_row: @parts.last()?.end_row else 0, end_row })
}

pub fn Origins.rows_in(self, part: Size) -> Size { @parts[part].end_row - @parts[part].first_row }

// Records that some other rows of its file came before a part.
pub fn Origins.move_down(edit self, part: Size, rows: Size) { @parts[part].start.line += rows }

pub fn Origins.spot(self, row: Size) -> Spot {
  part = @parts[@parts.partition_point(each => each.end_row <= row)]
  Spot { ..part.start, line: part.start.line + row - part.first_row }
}
