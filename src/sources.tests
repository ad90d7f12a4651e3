import system { FakeDisk }

with Fs, Disk, FileInfo, FileControl = FakeDisk.new()

test "a file that was replaced since its header was read is refused" {
  text = "series,edition,base\n"
  Fs.write_file("in", text)
  body = Piece { file: 0, start: text.size, end: text.size }
  source = Source { handle: :closed("in"), stat: io.open("in").stat(), columns: span.empty, body }
  io.save("in", text)
  expect source.with_file(_ => {}) fails io.Error { reason: :changed, .. }
}
