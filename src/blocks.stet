// Reads whole lines a block at a time, into a buffer that's small enough to stay in the cache.
//
// A handler is given the buffer, and where the lines start and end in it. The last line always has
// a line ending, and `slack` bytes follow it.
import io
import ./buffer { slack }

// This is added to a last line that has no ending. An LF alone would hide a CR at the line's end.
const line_ending = "\r\n"

// Passes on the lines that start in `start..end`, of a file that had this size when it was opened.
pub fn read_part<E>(
  file: io.File,
  size: Size,
  start: Size,
  end: Size,
  block_bytes: Size,
  edit text: List<u8>,
  handle: fn([u8], Size, Size) fails E,
) {
  require 0 < start <= end <= size, block_bytes > 0

  // Each read begins at or before the line feed that ends the previous line.
  var at: Size = start - 1, margin: Size = block_bytes.ceil_div(32)
  while at + 1 < end {
    var count: Size = min(min(end - at, block_bytes) + margin, size - at)
    text.grow_to(count + line_ending.size + slack, 0)
    if file.read_at(at, edit text[..count]) < count { fail file.error(:busy) }
    if at + count == size and text[count - 1] != '\n' {
      text[count..count + line_ending.size].copy_from(line_ending)
      count += line_ending.size
    }

    inside = min(end - 1 - at, count)
    first = text[..inside].find('\n') else {
      at += inside
      continue
    }

    last = text[inside..count].find('\n').map(after => inside + after)
      else text[..inside].find_last('\n')
      else first
    if last == first { margin *= 2 } else { handle(text, first + 1, last + 1) }
    at += last
  }
}

// Passes on all the lines that are left in a stream.
pub fn read_stream(edit stream: io.Reader, handle: fn([u8], Size, Size)) {
  var text = List<u8>()
  while stream.fill(1) > 0 {
    chunk = stream.buffered()
    end = chunk.find_last('\n').map(last => text.size + last + 1)
    text.extend(chunk)
    stream.skip(stream.buffered().size)
    if end is some(size) { pass_on(edit text, size, handle) }
  }

  if not text.is_empty() {
    text.extend(line_ending)
    pass_on(edit text, text.size, handle)
  }
}

fn pass_on(edit text: List<u8>, end: Size, handle: fn([u8], Size, Size)) {
  text.grow_by(slack, 0)
  handle(text, 0, end)
  text.truncate(text.size - slack)
  text.remove_range(0, end)
}

// Reads one line, and returns it without its line ending.
pub fn read_line(edit stream: io.Reader) -> List<u8>? {
  while not stream.buffered().has('\n') {
    size = stream.buffered().size
    if stream.fill(2 * size + 1) == size { break }
  }

  if stream.buffered().is_empty() { return none }
  (text, rest) = stream.buffered().cut('\n')
  line = copy if rest is none { text } else { text.strip_suffix("\r") else text }
  used = text.size + Int(rest is not none)
  stream.skip(used)
  line
}
