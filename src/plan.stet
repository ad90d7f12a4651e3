// Divides the input among jobs. Any division gives the same answers, but it's fastest for a job to
// get all the editions of a few series, since their last rows then stay in its core's cache.

// The lines of a file that start in `start..end`.
pub data Piece { file: Size, start: Size, end: Size } where start <= end

pub fn Piece.size(self) -> Size { @end - @start }

// A job's pieces are in the order of the input.
pub type Job = List<Piece>

// This many let the cores finish together, and more would only split more series.
const jobs_per_core = 16

// Each piece of `by_series` has a series' editions together, and each of `by_edition` has an
// edition's series together. `block_bytes` is the size of a read that's worth making.
pub fn jobs(by_series: [Piece], by_edition: [Piece], cores: Size, block_bytes: Size) -> List<Job> {
  require cores > 0, block_bytes > 0

  most = cores * jobs_per_core
  var all = along(by_series, min(total_size(by_series).ceil_div(8 * block_bytes), most))
  blocks = total_size(by_edition).ceil_div(block_bytes)
  if by_edition.size <= cores {
    all.append(along(by_edition, min(blocks, cores)))
  } else {
    // About two blocks of each edition fit in the cache, and fewer would only split more series.
    count = blocks.ceil_div(2 * by_edition.size).round_up(cores)
    all.append(across(by_edition, min(count, min(blocks, most))))
  }

  all
}

pub fn total_size(pieces: [Piece]) -> Size { pieces.sum(piece => piece.size()) }

// Gives each job the same part of every piece.
fn across(pieces: [Piece], count: Size) -> List<Job> {
  List.filled_by(count, job => pieces.map(piece => Piece {
    file: piece.file,
    start: piece.start + piece.size() * job / count,
    end: piece.start + piece.size() * (job + 1) / count,
  }))
}

// Puts the pieces end to end, and gives each job one stretch.
fn along(pieces: [Piece], count: Size) -> List<Job> {
  if count == 0 { return [] }

  share = total_size(pieces).ceil_div(count)
  var all = List<Job>.filled(count, []), given = 0
  for piece in pieces {
    var start = piece.start
    while start < piece.end {
      end = min(piece.end, start + share - given % share)
      all[given / share].push(Piece { file: piece.file, start, end })
      given += end - start
      start = end
    }
  }

  all
}
