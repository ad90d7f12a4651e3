// A series' table of revisions. Its cells are all ASCII, so they can be lined up by their sizes.
import ./buffer { Buffer }
import ./digits
import ./tally { Statistics }

const headings = ["age", "compared", "up", "down", "median", "mean", "mean size", "relative"]
const columns = headings.size

// This is more than an i128 takes, with its sign, its point and the space between columns.
const max_cell_bytes = 64

// The cells' text end to end, and the bounds between them.
pub type Table { text: Buffer = Buffer {}, bounds: List<Size> = [0] }

pub fn Table.new() -> Table {
  var table = Table {}
  for heading in headings { table.add_text(heading) }
  table
}

pub fn Table.add(edit self, label: Str, row: Statistics) {
  @add_text(label)
  @text.make_room(columns * max_cell_bytes)
  for count in [row.count, row.up, row.down] {
    digits.add_number(edit @text, count)
    @end_cell()
  }

  for amount in [row.median, row.mean] {
    @text.add_word(if amount.units < 0 { '-' } else { '+' }, Int(amount.units != 0))
    digits.add_size(edit @text, amount)
    @end_cell()
  }

  digits.add_size(edit @text, row.mean_size)
  @end_cell()
  if row.relative_size is some(percent) {
    digits.add_size(edit @text, percent)
    @add_text("%")
  } else {
    @add_text("-")
  }
}

fn Table.end_cell(edit self) { @bounds.push(@text.size) }

fn Table.add_text(edit self, cell: Str) {
  @text.add(cell)
  @end_cell()
}

// Adds the table, unless it has only its headings. The first column is aligned left.
pub simd fn Table.write(self, edit out: Buffer) {
  rows = @bounds.size / columns
  if rows == 1 { return }

  var widths = [0; columns]
  for cell in 0..rows * columns {
    widths[cell % columns] = max(widths[cell % columns], @bounds[cell + 1] - @bounds[cell])
  }

  out.make_room(rows * (columns * max_cell_bytes + 1))
  for cell in 0..rows * columns {
    (column, start, size) = (cell % columns, @bounds[cell], @bounds[cell + 1] - @bounds[cell])
    at = out.size + 2 + if column == 0 { 0 } else { widths[column] - size }
    out.bytes[out.size..][..max_cell_bytes].fill(' ')
    out.bytes[at..][..max_cell_bytes].copy_from(@text.bytes[start..][..max_cell_bytes])
    out.bytes[at + size..][..max_cell_bytes].fill(' ')
    out.size += 2 + widths[column]
    if column == columns - 1 { out.add_word('\n', 1) }
  }
}
