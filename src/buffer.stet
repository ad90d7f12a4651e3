// Bytes that are written a word or a vector at a time. A write may run past the end of what it
// means to add, and the next write covers the excess.

import ./figures { byte_of }

// How far a read or a write may run past the bytes that matter: two vectors and a word.
pub const slack = 136

// How far ahead to fetch a log, whose entries can only be found one after another.
pub const prefetch_bytes = 2048

// Only `bytes[..size]` has been written.
pub data Buffer { bytes: List<u8> = [], size: Size = 0 }

pub fn Buffer.written(self) -> [u8] { @bytes[..@size] }

// Whether the first `count` bytes of both are the same.
pub spec fn start_alike(bytes: [u8], others: [u8], count: Int) -> Bool {
  count <= bytes.size and count <= others.size and every at in 0..count { bytes[at] == others[at] }
}

// Whether all that was written to an earlier buffer is still there.
pub spec fn Buffer.extends(self, earlier: Buffer) -> Bool {
  earlier.size <= @size
    and start_alike(@bytes, earlier.bytes, min(earlier.size, earlier.bytes.size))
}

// Whether it's an earlier buffer with just this text added.
pub spec fn Buffer.has_added(self, earlier: Buffer, text: [u8]) -> Bool {
  @extends(earlier)
    and @size == earlier.size + text.size
    and earlier.size <= @bytes.size
    and appears_at(@bytes, text, earlier.size)
}

spec fn byte_at(bytes: [u8], at: Int, is_wanted: Bool) -> Int {
  if is_wanted and 0 <= at < bytes.size { bytes[at] } else { 0 }
}

// Up to eight bytes as a little-endian word, without those that follow them.
pub spec fn word_at(bytes: [u8], at: Int, count: Int) -> u64 {
  opaque

  u64(
    byte_at(bytes, at, count > 0)
      + 0x100 * byte_at(bytes, at + 1, count > 1)
      + 0x1_0000 * byte_at(bytes, at + 2, count > 2)
      + 0x100_0000 * byte_at(bytes, at + 3, count > 3)
      + 0x1_0000_0000 * byte_at(bytes, at + 4, count > 4)
      + 0x100_0000_0000 * byte_at(bytes, at + 5, count > 5)
      + 0x1_0000_0000_0000 * byte_at(bytes, at + 6, count > 6)
      + 0x100_0000_0000_0000 * byte_at(bytes, at + 7, count > 7)
  )
}

pub spec fn low_part(word: u64, count: Int) -> u64 {
  if count <= 0 { 0 } else if count >= 8 { word } else { word & ((u64(1) << (8 * count)) - 1) }
}

pub proof fn word_is_loaded(bytes: [u8], at: Int, count: Int) {
  require 0 <= at <= bytes.size - 8, 0 <= count <= 8
  claim word_at(bytes, at, count) == low_part(bytes.load_le64(at), count)
}

pub proof fn word_is_kept(bytes: [u8], others: [u8], at: Int, count: Int) {
  require start_alike(bytes, others, at + count)
  claim word_at(bytes, at, count) == word_at(others, at, count)
}

// Makes room to write this many more bytes, with `slack` after them. It adds a little more, so that
// most calls have nothing to do, but not much, since every series may have a buffer at once.
pub inline fn Buffer.make_room(edit self, count: Size) {
  claim @size == old @size and @extends(old self) and @size + count + slack <= @bytes.size

  needed = @size + count + slack
  if needed > @bytes.size { @bytes.grow_to(needed + min(@size / 8 + 32, 512), 0) }
}

pub inline fn Buffer.add(edit self, more: [u8]) {
  claim @has_added(old self, more)

  @make_room(more.size)
  @bytes[@size..@size + more.size].copy_from(more)
  @size += more.size
}

// Adds the low bytes of a word. The caller has made room for them.
pub inline fn Buffer.add_word(edit self, word: u64, count: Size) {
  claim @size == old @size + count and @bytes.size == old @bytes.size and @extends(old self)
  claim old @size + 8 <= @bytes.size and @bytes.load_le64(old @size) == word
  claim every at in old @size..old @size + 8 { @bytes[at] == byte_of(word, at - old @size) }

  @bytes.store_le64(@size, word)
  @size += count
}

// Gives back the spare memory, apart from enough to read the last byte as part of a word.
pub fn Buffer.shrink(edit self) {
  if @size > 0 { @bytes = copy @bytes[..@size + 8] }
}

test "a word's high bytes are covered by what's added next" {
  var buffer = Buffer {}
  buffer.make_room(2)
  buffer.add_word(0x6463_6261, 2)
  buffer.shrink()
  buffer.add("x")
  expect buffer.written() == "abx"
}
