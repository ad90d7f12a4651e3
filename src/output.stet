// Prints a command's answer, which is written on all cores.
//
// Each command prints by a single call here. Its claim that the input was read first can then be
// about that call, which is far easier to prove than one about each `print` in the loop.
part of commands

// About this many bytes are worth handing to a core, and then printing.
const batch_bytes = 256 * 1024

// Prints the header, and then each part's rows. `typical_bytes` is a guess at a part's size.
inline fn print_table<T>(
  header: [u8],
  parts: [T],
  typical_bytes: Size,
  write: concurrent fn(edit Buffer, T),
) {
  print(header)
  _ = print_batches(parts, batch_bytes.ceil_div(typical_bytes + 1), (edit out, batch) => {
    out.bytes.reserve(batch.size * typical_bytes)
    for part in batch { write(edit out, part) }
  })
}

const sections_per_batch = 8

// Prints a section for each item, and then a closing that sums up what `write` found in them.
inline fn print_sections<T, Found: Copy + Owned>(
  items: [T],
  write: concurrent fn(edit Buffer, T) -> Found?,
  closing: fn([Found]) -> Text,
) {
  found = print_batches(items, sections_per_batch, (edit out, batch) => {
    batch.filter_map(item => write(edit out, item))
  })

  print(closing(found.flatten()))
}

// Writes the items on all cores, a batch at a time, and prints each batch in its turn, so that few
// are in memory at once. Returns what `write` returned for each batch.
inline fn print_batches<T, R: Copy + Owned>(
  items: [T],
  batch_size: Size,
  write: concurrent fn(edit Buffer, [T]) -> R,
) -> List<R> {
  cores.fold(
    items.chunks(batch_size).list(),
    :in_order,
    List<R>(),
    batch => {
      var out = Buffer {}
      found = write(edit out, batch)
      (out, found)
    },
    (edit so_far, take written) => {
      (out, found) = take written
      print(out.written())
      so_far.push(found)
    },
  )
}

fn print(text: [u8]) { io.with_stdout(add => add(text)) }
