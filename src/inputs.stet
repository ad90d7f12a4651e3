// Opens the input and scans it: files on all cores, and pipes as their lines arrive.
import cores
import io
import unix { Process }
import ./blocks
import ./census { Census, Scattered }
import ./origins { Origins, Spot }
import ./plan { Job, Piece }
import ./scanner { Fault, Scanner, Track }
import ./selection { Selection }
import ./share { Share }
import ./sheet { Kind, Problem }
import ./span { Span }
import ./survey

// The path is none for standard input.
pub data Input { name: Text, path: Path? }

// Tests use small blocks, so that a small input is cut in many places.
pub data Request { inputs: List<Input>, wanted: Selection, block_bytes: Size = 128 * 1024 }

pub data Scan { origins: Origins, fault: Fault?, tracks: List<Box<Track>> }

pub spec fn Scan.is_sound(self, kind: Kind, wanted: Selection) -> Bool {
  every track in @tracks { track.is_sound(kind, wanted) }
}

fn Scan.of(take origins: Origins, take rows: Scanner) -> Scan {
  claim result.is_sound(old rows.kind, old rows.wanted)

  Scan { origins, fault: rows.fault, tracks: rows.into_tracks() }
}

// A regular file whose header has been read. If it isn't kept open, each piece opens it again.
data Source { file: io.File?, stat: io.Stat, body: Piece, columns: Span }

// Returns the scans, and the first header that was refused.
pub fn scan(kind: Kind, request: Request) -> (List<Scan>, (Spot, Problem)?) {
  claim if succeeds {
    every each in result.0 { each.is_sound(kind, request.wanted) }
  }

  var bad_header: (Spot, Problem)? = none, sources = Map<Size, Source>()
  var by_series = List<Piece>(), by_edition = List<Piece>()

  // The streams share a scanner, since each may have every series.
  var streamed = Scanner(kind, request.wanted), origins = Origins()
  max_open = max_open_files()
  for index, input in request.inputs {
    var file = if input.path is some(path) { some(io.open(path)) } else { io.open_stdin() }
    stat = if file is some(open) { some(open.stat()) } else { none }
    var stream = if file is some(open) { open.reader() } else { io.stdin() }
    columns = read_header(kind, edit stream) catch Problem(problem) {
      if bad_header is none { bad_header = (Spot { file: index, line: 1 }, problem) }

      // A pipe's writer is left to finish.
      if regular_only(stat) is none {
        blocks.read_stream(edit stream, (_, _, _) => {})
      }

      continue
    }

    regular = regular_only(stat) else {
      blocks.read_stream(edit stream, (text, start, end) => {
        streamed.add_lines(columns, text, start, end)
      })

      origins.add_part(index, streamed.row)
      if file is some(open) and stat is some(was) { check_unchanged(open, was) }
      continue
    }

    piece = Piece { file: index, start: stream.position(), end: stream.size() else regular.size }
    if mixes_series(edit stream) and file is some(open) {
      by_edition.append(survey.editions_in(open, piece, request.block_bytes))
    } else {
      by_series.push(piece)
    }

    if sources.size >= max_open and input.path is not none { file = none }
    sources[index] = Source { file, stat: regular, body: piece, columns }
  }

  var scans: List<Scan> = [Scan.of(origins, streamed)]
  jobs = plan.jobs(by_series, by_edition, cores.count(), request.block_bytes)
  scans.append(scan_jobs(kind, request, sources, jobs) catch Scattered(_) {
    scan_shares(kind, request, sources)
  })

  for index, source in sources {
    with_open(source, request.inputs[index], file => check_unchanged(file, source.stat))
  }

  (scans, bad_header)
}

// Leaves enough descriptors for the cores, and for the files that they open.
fn max_open_files() -> Int {
  :ok(limit, _) = Process.resource_limit(:files) else return 0
  limit / 2 - 4 * cores.count()
}

// Returns none for a pipe, a device or a file that reports no size, which have to be read in order.
fn regular_only(stat: io.Stat?) -> io.Stat? {
  if stat is some(found) and found.kind is :file and found.size > 0 { stat } else { none }
}

// A file's header and blocks are read at different times, so they only belong together if it's
// still as it was before the first of them.
fn check_unchanged(file: io.File, was: io.Stat) {
  if was.kind is :file and file.stat() != was { fail file.error(:changed) }
}

fn read_header(kind: Kind, edit stream: io.Reader) -> Span {
  sheet.parse_header(kind, blocks.read_line(edit stream) else fail Problem("the file is empty"))
}

// Guesses from its first two rows whether a file has an edition's series together.
fn mixes_series(edit stream: io.Reader) -> Bool {
  first = blocks.read_line(edit stream) else return false
  name = first[..sheet.end_of_cells(first, 1)]
  stream.fill(name.size + 1) > name.size and not stream.buffered().starts_with(concat([name, ","]))
}

// Returns a scan for each job. Fails if the jobs keep meeting the same series.
fn scan_jobs(kind: Kind, request: Request, sources: Map<Size, Source>, jobs: [Job]) -> List<Scan> {
  claim if succeeds {
    every each in result { each.is_sound(kind, request.wanted) }
  }

  var scans = with Census = census.Count(jobs.size, jobs.sum(job => plan.total_size(job))) {
    cores.map(jobs, job => scan_job(kind, request, sources, job))
  }

  number_lines(jobs, edit scans)
  scans
}

fn scan_job(kind: Kind, request: Request, sources: Map<Size, Source>, job: Job) -> Scan {
  claim if succeeds { result.is_sound(kind, request.wanted) }

  var rows = Scanner(kind, request.wanted), origins = Origins(), text = List<u8>()
  for piece in job {
    read_piece(request, sources, piece, edit text, (columns, block, start, end) => {
      known = rows.series_count()
      rows.add_lines(columns, block, start, end)
      Census.add(rows.name_hashes(known))
    })

    origins.add_part(piece.file, rows.row)
  }

  Scan.of(origins, rows)
}

// A piece's first line isn't known until the pieces before it have been scanned.
fn number_lines(jobs: [Job], edit scans: [Scan]) {
  claim every index, each in scans { identical(each.tracks, (old scans)[index].tracks) }

  var order = List<(Size, Size)>(), rows_by_file = Map<Size, Size>()
  for index, job in jobs {
    for part in 0..job.size { order.push((index, part)) }
  }

  order.sort_by_int(((index, part)) => jobs[index][part].start)
  for (index, part) in order {
    edit rows = rows_by_file.get_or_insert(jobs[index][part].file, 0)
    scans[index].origins.move_down(part, rows)
    rows += scans[index].origins.rows_in(part)
  }
}

// Reads all the files again, when their rows weren't in the order that the plan expected.
fn scan_shares(kind: Kind, request: Request, sources: Map<Size, Source>) -> List<Scan> {
  claim if succeeds {
    every each in result { each.is_sound(kind, request.wanted) }
  }

  cores.map(share.for_cores(cores.count()), own => scan_share(kind, request, sources, own))
}

// A share counts every line of every file, so its lines need no numbering afterwards.
fn scan_share(kind: Kind, request: Request, sources: Map<Size, Source>, own: Share) -> Scan {
  claim if succeeds { result.is_sound(kind, request.wanted) }

  var rows = Scanner(kind, request.wanted), origins = Origins(), text = List<u8>()
  for index, source in sources {
    read_piece(request, sources, source.body, edit text, (columns, block, start, end) => {
      own.add_lines(edit rows, columns, block, start, end)
    })

    origins.add_part(index, rows.row)
  }

  Scan.of(origins, rows)
}

// Passes on a piece's lines as the module `blocks` does, with their file's columns.
fn read_piece<E>(
  request: Request,
  sources: Map<Size, Source>,
  piece: Piece,
  edit text: List<u8>,
  handle: fn(Span, [u8], Size, Size) fails E,
) {
  source = sources.get(piece.file) else panic("pieces are cut from sources")
  with_open(source, request.inputs[piece.file], file => {
    blocks.read_part(
      file,
      source.body.end,
      piece.start,
      piece.end,
      request.block_bytes,
      edit text,
      (block, start, end) => handle(source.columns, block, start, end),
    )
  })
}

fn with_open<E>(source: Source, input: Input, use: fn(io.File) fails E) {
  if source.file is some(file) { return use(file) }
  again = io.open(input.path else panic("standard input is kept open"))
  if not again.stat().is_same_file(source.stat) { fail again.error(:changed) }
  use(again)
}
