// Bytes that are written a word or a vector at a time. A write may run past the end of what it
// means to add, and the next write covers the excess.

// How far a read or a write may run past the bytes that matter: two vectors and a word.
pub const slack = 136

// How far ahead to fetch a log, whose entries can only be found one after another.
pub const prefetch_bytes = 2048

// Only `bytes[..size]` has been written.
pub data Buffer { bytes: List<u8> = [], size: Size = 0 }

pub fn Buffer.written(self) -> [u8] { @bytes[..@size] }

// Makes room to write this many more bytes, with `slack` after them. It adds a little more, so that
// most calls have nothing to do.
pub inline fn Buffer.make_room(edit self, count: Size) {
  needed = @size + count + slack
  if needed > @bytes.size { @bytes.grow_to(needed + min(@size + 32, 512), 0) }
}

pub inline fn Buffer.add(edit self, more: [u8]) {
  @make_room(more.size)
  @bytes[@size..@size + more.size].copy_from(more)
  @size += more.size
}

// Adds the low bytes of a word. The caller has made room for them.
pub inline fn Buffer.add_word(edit self, word: u64, count: Size) {
  @bytes.store_le64(@size, word)
  @size += count
}

// Gives back the spare memory, apart from enough to read the last byte as part of a word.
pub fn Buffer.shrink(edit self) {
  if @size > 0 { @bytes = copy @bytes[..@size + 8] }
}

test "a word's high bytes are covered by what's added next" {
  var buffer = Buffer {}
  buffer.make_room(2)
  buffer.add_word(0x6463_6261, 2)
  buffer.shrink()
  buffer.add("x")
  expect buffer.written() == "abx"
}
