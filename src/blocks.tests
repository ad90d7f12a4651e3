import system { FakeDisk }

with Fs, Disk, FileInfo, FileControl = FakeDisk.new()

table Part | text: Str {
  letter   | "a"
  long     | "a line that's longer than a block"
  cr       | "\r"
  lf       | "\n"
}

type BlockBytes = Int where 1 <= it <= 20

fn save_lines(parts: [Part]) -> List<u8> {
  body = parts.map(part => "{part.text}").join("")
  io.save("in", "header\r\n{body}", durable: false)
  body.into_bytes()
}

fn lines_of(text: [u8]) -> List<List<u8>> { text.lines().map(line => copy line) }

test "each line is read once, wherever a file is cut" (
  parts: List<Part>,
  cuts: List<u8>,
  block_bytes: BlockBytes,
) {
  body = save_lines(parts)
  file = io.open("in")
  size = file.size()
  var found = List<List<u8>>(), text = List<u8>(), start: Int = size - body.size
  for cut in cuts.map(cut => Int(cut)) + [size] {
    end = min(start + cut, size)
    read_part(file, size, start, end, block_bytes, edit text, (block, from, to) => {
      found.append(lines_of(block[from..to]))
    })

    start = end
  }

  expect found == lines_of(body)
}

test "each line of a stream is read once" (parts: List<Part>) {
  body = save_lines(parts.repeat(20))
  var stream = io.reader("in"), found = List<List<u8>>()
  expect read_line(edit stream)?.utf8_lossy() == "header"
  read_stream(edit stream, (block, from, to) => found.append(lines_of(block[from..to])))
  expect found == lines_of(body)
}

test "a file that has shrunk isn't taken for complete" {
  _ = save_lines([:letter])
  var text = List<u8>()
  expect read_part(io.open("in"), 99, 8, 99, 64, edit text, (_, _, _) => {}) fails io.Error {
    reason: :busy,
    ..,
  }
}
