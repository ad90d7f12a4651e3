import system { FakeDisk, FakeStdin }
import unix { FakeProcess }

const text = "series,edition,base,2024-01\na,2024-02-15,,1\n\nb,2024-02-15,,2\nc,2024-02-15,,3"

with Fs, Disk, FileInfo, FileControl = FakeDisk.new(), Stdin = FakeStdin.new(text)
with Process = FakeProcess.new()

test "each row's place is known, in a pipe, an open file or one that was opened again" {
  Fs.write_file("in", text)
  Process.limits[:files] = (each(8, 8192), 8192)
  request = Request {
    inputs: [Input { name: "-", path: none }, Input { name: "in", path: "in" }],
    wanted: Selection {},
    block_bytes: each(1, 1000),
  }

  (scans, bad_header) = scan(:editions, request)
  var found = List<Text>()
  for each in scans {
    for track in each.tracks {
      spot = each.origins.spot(track.first_row else panic("a track has rows"))
      found.push("{track.name} {spot.file}:{spot.line}")
    }
  }

  expect bad_header is none
  expect found.sorted() == ["a 0:2", "a 1:2", "b 0:4", "b 1:4", "c 0:5", "c 1:5"]
}

test "a file that was replaced since its header was read is refused" {
  Fs.write_file("in", text)
  source = Source { file: none, stat: io.open("in").stat(), size: text.size, columns: span.empty }
  io.save("in", text)
  expect with_open(source, Input { name: "in", path: "in" }, _ => {}) fails io.Error {
    reason: :changed,
    ..,
  }
}

test "a file that has changed since it was opened is refused, however it's read" {
  Fs.write_file("in", text)
  Process.limits[:files] = (each(8, 8192), 8192)

  // A file that was empty then is read in order, like a pipe.
  Disk.stat_file.answer_next(:ok(io.Stat { ..io.open("in").stat(), size: each(0, text.size - 1) }))
  request = Request { inputs: [Input { name: "in", path: "in" }], wanted: Selection {} }
  expect scan(:editions, request) fails io.Error { reason: :changed, .. }
}
