import io
import random
import system { FakeDisk }
import unix { FakeProcess, Process }
import ./calendar
import ./pipes { Pipes }
import ./requests { File }

const text = "series,edition,base,2024-01\na,2024-02-15,,1\n\nb,2024-02-15,,2\nc,2024-02-15,,3"

with Fs, Disk, FileInfo, FileControl = FakeDisk.new(), Stdin = Pipes {}, Process = FakeProcess.new()

test "each row's place is known, in a pipe, an open file or one that was opened again" {
  Process.limits[:files] = (each(8, 8192), 8192)
  files = [File { bytes: text.bytes, is_piped: true }, File { bytes: text.bytes }]
  request = requests.for_files(files, block_bytes: each(1, 1000))

  (scans, bad_header) = scan(:editions, request)
  var found = List<Text>()
  for each in scans {
    for track in each.tracks {
      spot = each.origins.spot(track.first_row else panic("a track has rows"))
      found.push("{track.name} {spot.file}:{spot.line}")
    }
  }

  expect bad_header is none
  expect found.sorted() == ["a 0:2", "a 1:2", "b 0:4", "b 1:4", "c 0:5", "c 1:5"]
}

test "a file that has changed since it was opened is refused, however it's read" {
  request = requests.for_files([File { bytes: text.bytes }], block_bytes: 128 * 1024)
  Process.limits[:files] = (each(8, 8192), 8192)

  // A file that was empty then is read in order, like a pipe.
  Disk.stat_file.answer_next(:ok(io.Stat { ..io.open("in0").stat(), size: each(0, text.size - 1) }))
  expect scan(:editions, request) fails io.Error { reason: :changed, .. }
}

const series_count = 300

// A row of each series for one edition.
fn edition_lines(month: Int, name: fn(Int) -> Text) -> List<Text> {
  date = "{calendar.month_text(24_288 + month)}-15"
  List.filled_by(series_count, number => "{name(number)},{date},,{number}\n")
}

// Each track takes about 1 KB, so they're most of the memory that short rows need.
fn tracks_for(rows: [List<Text>], is_piped: fn(Int) -> Bool) -> Int {
  files = List.filled_by(rows.size, index => File {
    bytes: concat(["series,edition,base,2024-01\n", rows[index].join("")]),
    is_piped: is_piped(index),
  })

  (scans, _) = scan(:editions, requests.for_files(files, block_bytes: 256))
  expect scans.sum(each => each.tracks.sum(track => track.editions.count))
    == rows.sum(lines => lines.size)
  scans.sum(each => each.tracks.size)
}

test "a series isn't kept once an edition because the first name has a comma" {
  months = List.filled_by(36, month => edition_lines(month, number => "\"GDP, region {number}\""))
  expect tracks_for([months.flatten()], _ => false) <= 2 * series_count
}

test "a series isn't kept once an edition because monthly files are shuffled or piped" {
  var rng = random.new(1)
  var months = List.filled_by(36, month => edition_lines(month, number => "s{number}"))
  is_piped = each(false, true)
  if not is_piped {
    for edit lines in months { rng.shuffle(edit lines) }
  }

  expect tracks_for(months, _ => is_piped) <= 2 * series_count
}

test "a series has only a few tracks, however its rows are ordered, split or piped" (seed: u64) {
  var rng = random.new(seed)
  prefix = ["s", "\"GDP, ", " \"a \"\"b\"\","][rng.below(3)]
  var rows = List<(Int, Int, Text)>()
  for month in 0..12 {
    lines =
      edition_lines(month, number => "{prefix}{number}{if prefix == "s" { "" } else { "\"" }}")
    for number, line in lines { rows.push((month, number, line)) }
  }

  // The groups are of one series, of one country's series, or of all.
  group = [1, 50, series_count][rng.below(3)]
  rows.sort_by_int(row => row.1 / group)
  for start in 0..rows.size by series_count {
    if seed % 3 == 0 { rng.shuffle(edit rows[start..start + series_count]) }
  }

  if seed % 5 == 0 { rng.shuffle(edit rows) }

  // The first two rows may suggest another order.
  if rng.below(2) == 0 { rows.swap(1, series_count) }

  lines = rows.map(row => row.2)
  files = lines.chunks(series_count * [1, 2, 4, 12][rng.below(4)]).map(chunk => copy chunk)
  share_piped = [0, 0, 1, 2][rng.below(4)]
  expect tracks_for(files, _ => rng.below(2) < share_piped) < 3 * series_count
}
