// Divides rows among jobs by their first cells, so that a series goes to one job wherever its rows
// are. Each job has to pass over the whole input, so it's slower than a plan that fits.
import xxh
import ./figures
import ./quoting
import ./scanner { Scanner }
import ./span { Span }

pub data Share { index: Size, count: Size } where index < count

// With more, a job would spend nearly all its time on the others' rows.
const most_shares = 8

pub fn for_cores(cores: Size) -> List<Share> {
  count = min(cores, most_shares)
  List.filled_by(count, index => Share { index, count })
}

// Like `Scanner.add_lines`, but the lines of other shares are only counted.
pub simd fn Share.add_lines(
  self,
  edit rows: Scanner,
  columns: Span,
  text: [u8],
  start: Size,
  end: Size,
) {
  claim rows.kind == old rows.kind and rows.wanted == old rows.wanted

  if @count == 1 { return rows.add_lines(columns, text, start, end) }

  var at = start
  while at < end {
    line = text[at..figures.start_of_next_line(text, at)]
    if @has(line) { rows.add_lines(columns, text, at, at + line.size) } else { rows.skip_line() }
    at += line.size
  }
}

fn Share.has(self, line: [u8]) -> Bool {
  xxh.xxh64(line[..quoting.end_of_cells(line, 1)]) % u64(@count) == u64(@index)
}
