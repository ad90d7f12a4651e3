// Scans the input: streams as their lines arrive, and then regular files on all cores.
import cores
import ./blocks
import ./census { Census, Scattered }
import ./origins { Origins, Spot }
import ./plan { Job }
import ./request { Request }
import ./scanner { Fault, Scanner, Track }
import ./selection { Selection }
import ./share { Share }
import ./sheet { Kind, Problem }
import ./sources { Sources }
import ./survey { Survey }

pub data Scan { origins: Origins, fault: Fault?, tracks: List<Box<Track>> }

pub spec fn Scan.is_sound(self, kind: Kind, wanted: Selection) -> Bool {
  every track in @tracks { track.is_sound(kind, wanted) }
}

fn Scan.of(take origins: Origins, take rows: Scanner) -> Scan {
  claim result.is_sound(old rows.kind, old rows.wanted)

  Scan { origins, fault: rows.fault, tracks: rows.into_tracks() }
}

// Returns the scans, and the first header that was refused.
pub fn scan(kind: Kind, request: Request) -> (List<Scan>, (Spot, Problem)?) {
  claim if succeeds {
    every each in result.0 { each.is_sound(kind, request.wanted) }
  }

  // The streams share a scanner, since each may have every series.
  var streamed = Scanner(kind, request.wanted), origins = Origins()
  sources = Sources.open(kind, request, (index, columns, edit stream) => {
    blocks.read_stream(edit stream, (text, start, end) => {
      streamed.add_lines(columns, text, start, end)
    })

    origins.add_part(index, streamed.row)
  })

  var scans: List<Scan> = [Scan.of(origins, streamed)]
  scans.append(scan_jobs(kind, request, sources) catch Scattered(_) {
    scan_shares(kind, request, sources)
  })

  sources.check_unchanged()
  (scans, sources.first_bad_header)
}

// Divides the files among jobs by their likely order. Fails if the jobs keep meeting the same
// series.
fn scan_jobs(kind: Kind, request: Request, sources: Sources) -> List<Scan> {
  claim if succeeds {
    every each in result { each.is_sound(kind, request.wanted) }
  }

  Survey { by_series, by_edition } = sources.survey
  jobs = plan.jobs(by_series, by_edition, cores.count(), request.block_bytes)
  var scans = with Census = census.Count(jobs.size, jobs.sum(job => plan.total_size(job))) {
    cores.map(jobs, job => scan_job(kind, request, sources, job))
  }

  number_lines(jobs, edit scans)
  scans
}

fn scan_job(kind: Kind, request: Request, sources: Sources, job: Job) -> Scan {
  claim if succeeds { result.is_sound(kind, request.wanted) }

  var rows = Scanner(kind, request.wanted), origins = Origins(), text = List<u8>()
  for piece in job {
    sources.read(piece, edit text, (columns, block, start, end) => {
      known = rows.series_count()
      rows.add_lines(columns, block, start, end)
      Census.add(rows.name_hashes(known))
    })

    origins.add_part(piece.file, rows.row)
  }

  Scan.of(origins, rows)
}

// A piece's first line isn't known until the pieces before it have been scanned.
fn number_lines(jobs: [Job], edit scans: [Scan]) {
  claim every index, each in scans { identical(each.tracks, (old scans)[index].tracks) }

  var order = List<(Size, Size)>(), rows_by_file = Map<Size, Size>()
  for index, job in jobs {
    for part in 0..job.size { order.push((index, part)) }
  }

  order.sort_by_int(((index, part)) => jobs[index][part].start)
  for (index, part) in order {
    edit rows = rows_by_file.get_or_insert(jobs[index][part].file, 0)
    scans[index].origins.move_down(part, rows)
    rows += scans[index].origins.rows_in(part)
  }
}

// Reads all the files again, when their rows weren't in the order that the plan expected.
fn scan_shares(kind: Kind, request: Request, sources: Sources) -> List<Scan> {
  claim if succeeds {
    every each in result { each.is_sound(kind, request.wanted) }
  }

  cores.map(share.for_cores(cores.count()), own => scan_share(kind, request, sources, own))
}

// A share counts every line of every file, so its lines need no numbering afterwards.
fn scan_share(kind: Kind, request: Request, sources: Sources, own: Share) -> Scan {
  claim if succeeds { result.is_sound(kind, request.wanted) }

  var rows = Scanner(kind, request.wanted), origins = Origins(), text = List<u8>()
  for body in sources.bodies() {
    sources.read(body, edit text, (columns, block, start, end) => {
      own.add_lines(edit rows, columns, block, start, end)
    })

    origins.add_part(body.file, rows.row)
  }

  Scan.of(origins, rows)
}
