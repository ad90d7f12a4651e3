// Guesses how the rows of the files are ordered, for the plan. It only samples them, and a wrong
// guess only costs time, since any cut between pieces is as right as another.
import io
import ./blocks
import ./plan { Piece }
import ./quoting

// Each piece of `by_series` seems to have a series' editions together, and each of `by_edition` to
// have an edition's series together.
pub data Survey { by_series: List<Piece> = [], by_edition: List<Piece> = [] }

// Adds the rows of a file. The stream has read up to the first of them.
pub fn Survey.add(
  edit self,
  file: io.File,
  body: Piece,
  edit stream: io.Reader,
  block_bytes: Size,
) {
  if mixes_series(edit stream) {
    @by_edition.append(editions_in(file, body, block_bytes))
  } else {
    @by_series.push(body)
  }
}

// Guesses from its first two rows whether a file has an edition's series together.
fn mixes_series(edit stream: io.Reader) -> Bool {
  first = blocks.read_line(edit stream) else return false
  name = first[..quoting.end_of_cells(first, 1)]
  stream.fill(name.size + 1) > name.size and not stream.buffered().starts_with(concat([name, ","]))
}

// Cuts a piece into one for each edition. Once an edition is too small to share among jobs, the
// rest is left whole.
fn editions_in(file: io.File, whole: Piece, block_bytes: Size) -> List<Piece> {
  var sample = List<u8>.filled(max(block_bytes / 16, 64), 0), pieces = List<Piece>()
  var start = whole.start, size = whole.size()
  while date_at(file, start, edit sample) is some(date) {
    end = find_end(start, start + size, whole.end, sample.size / 2, at => {
      date_at(file, at, edit sample).map(found => found == date) else true
    })

    if end == whole.end or end - start < 4 * block_bytes { break }
    pieces.push(Piece { file: whole.file, start, end })
    (start, size) = (end, end - start)
  }

  pieces.push(Piece { ..whole, start })
  pieces
}

// The second cell of the first line that starts here or soon after.
fn date_at(file: io.File, at: Size, edit sample: [u8]) -> List<u8>? {
  count = file.read_at(at - 1, edit sample)
  line = try sample[..count].cut('\n').1
  (start, end) = (quoting.end_of_cells(line, 1), quoting.end_of_cells(line, 2))
  if end < line.size { copy line[start..end] } else { none }
}

// Returns a place at most `precision` after `is_inside` stops holding, or `limit` if it doesn't.
// Editions are of similar sizes, so it searches outward from a guess.
fn find_end(
  start: Size,
  guess: Size,
  limit: Size,
  precision: Size,
  is_inside: fn(Size) -> Bool fails io.Error,
) -> Size {
  var low: Int = start
  var high: Int = limit
  var probe: Int = min(guess, limit - precision)
  var step = 4 * precision
  while high - low > precision {
    if not (low < probe < high) { probe = (low + high) / 2 }
    if is_inside(probe) {
      (low, probe) = (probe, probe + step)
    } else {
      (high, probe) = (probe, probe - step)
    }

    step = min(2 * step, limit)
  }

  high
}
