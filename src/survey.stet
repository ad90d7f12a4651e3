// Finds where each edition starts in a file that has an edition's series together. It only samples
// the file, and a wrong answer only costs time, since any cut between pieces is as right as
// another.
import io
import ./plan { Piece }
import ./sheet

// Cuts a piece into one for each edition. Once an edition is too small to share among jobs, the
// rest is left whole.
pub fn editions_in(file: io.File, whole: Piece, block_bytes: Size) -> List<Piece> {
  var sample = List<u8>.filled(max(block_bytes / 16, 64), 0), pieces = List<Piece>()
  var start = whole.start, size = whole.size()
  while date_at(file, start, edit sample) is some(date) {
    end = find_end(start, start + size, whole.end, sample.size / 2, at => {
      date_at(file, at, edit sample).map(found => found == date) else true
    })

    if end == whole.end or end - start < 4 * block_bytes { break }
    pieces.push(Piece { file: whole.file, start, end })
    (start, size) = (end, end - start)
  }

  pieces.push(Piece { ..whole, start })
  pieces
}

// The second cell of the first line that starts here or soon after.
fn date_at(file: io.File, at: Size, edit sample: [u8]) -> List<u8>? {
  count = file.read_at(at - 1, edit sample)
  line = try sample[..count].cut('\n').1
  (start, end) = (sheet.end_of_cells(line, 1), sheet.end_of_cells(line, 2))
  if end < line.size { copy line[start..end] } else { none }
}

// Returns a place at most `precision` after `is_inside` stops holding, or `limit` if it doesn't.
// Editions are of similar sizes, so it searches outward from a guess.
fn find_end(
  start: Size,
  guess: Size,
  limit: Size,
  precision: Size,
  is_inside: fn(Size) -> Bool fails io.Error,
) -> Size {
  var low: Int = start
  var high: Int = limit
  var probe: Int = min(guess, limit - precision)
  var step = 4 * precision
  while high - low > precision {
    if not (low < probe < high) { probe = (low + high) / 2 }
    if is_inside(probe) {
      (low, probe) = (probe, probe + step)
    } else {
      (high, probe) = (probe, probe - step)
    }

    step = min(2 * step, limit)
  }

  high
}

test "the end is found from any guess" (end: u16, guess: u16) {
  expect end < find_end(0, guess, 70_000, 10, at => at <= end) <= Int(end) + 10
}
