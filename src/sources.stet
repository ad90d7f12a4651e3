// Opens the inputs, and reads their headers. A regular file is then kept as a source, which any
// core can read pieces of. Anything else is a stream, which has to be read in order.
import cores
import io
import unix { Process }
import ./blocks
import ./origins { Spot }
import ./plan { Piece }
import ./request { Input, Request }
import ./sheet { Kind, Problem }
import ./span { Span }
import ./survey { Survey }

// Once too many files are open, the rest are closed, and are opened again for each use.
type Handle = open(io.File) | closed(Path)

// `stat` is from before the header was read, and `body` is all that follows the header.
data Source { handle: Handle, stat: io.Stat, columns: Span, body: Piece }

pub type Sources {
  kind: Kind,
  block_bytes: Size,
  max_open: Int,
  by_input: Map<Size, Source> = Map(),
  pub readonly survey: Survey = Survey {},
  pub readonly first_bad_header: (Spot, Problem)? = none,
}

// Opens the inputs in turn. Each stream is given to `read_stream`, with its number and its columns,
// before the next input is opened, since one program may be writing them all.
pub fn Sources.open(
  kind: Kind,
  request: Request,
  read_stream: fn(Size, Span, edit io.Reader) fails io.Error,
) -> Sources {
  var sources = Sources { kind, block_bytes: request.block_bytes, max_open: max_open_files() }
  for index, input in request.inputs {
    sources.add(index, input, (columns, edit stream) => {
      read_stream(index, columns, edit stream)
    }) catch Problem(problem) {
      if sources.first_bad_header is none {
        sources.first_bad_header = (Spot { file: index, line: 1 }, problem)
      }
    }
  }

  sources
}

// Leaves enough descriptors for the cores, and for the files that they open.
fn max_open_files() -> Int {
  :ok(limit, _) = Process.resource_limit(:files) else return 0
  limit / 2 - 4 * cores.count()
}

// Fails with a `Problem` if the input's header is refused.
fn Sources.add(
  edit self,
  index: Size,
  input: Input,
  read_stream: fn(Span, edit io.Reader) fails io.Error,
) {
  opened = if input.path is some(path) { some(io.open(path)) } else { io.open_stdin() }
  file = take opened else return pass_on(@kind, io.stdin(), read_stream)
  stat = file.stat()

  // A file that reports no size may still have rows, so it's read like a pipe or a device.
  if stat.kind is not :file or stat.size == 0 {
    pass_on(@kind, file.reader(), read_stream)
    return check_same(file, stat)
  }

  var stream = file.reader()
  columns = read_header(@kind, edit stream)
  body = Piece { file: index, start: stream.position(), end: stream.size() else stat.size }
  @survey.add(file, body, edit stream, @block_bytes)

  is_crowded = @by_input.size >= @max_open
  handle: Handle = if is_crowded and input.path is some(path) { :closed(path) } else { :open(file) }
  @by_input[index] = Source { handle, stat, columns, body }
}

fn pass_on(
  kind: Kind,
  take stream: io.Reader,
  read_stream: fn(Span, edit io.Reader) fails io.Error,
) {
  columns = read_header(kind, edit stream) catch Problem(problem) {
    blocks.read_stream(edit stream, (_, _, _) => {})  // A pipe's writer is left to finish.
    fail problem
  }

  read_stream(columns, edit stream)
}

fn read_header(kind: Kind, edit stream: io.Reader) -> Span {
  sheet.parse_header(kind, blocks.read_line(edit stream) else fail Problem("the file is empty"))
}

// All the rows of each source, in the order of the input.
pub fn Sources.bodies(self) -> List<Piece> { @by_input.map((_, source) => source.body) }

// Passes on a piece's lines as the module `blocks` does, after their file's columns.
pub fn Sources.read<E>(
  self,
  piece: Piece,
  edit text: List<u8>,
  handle: fn(Span, [u8], Size, Size) fails E,
) {
  source = @by_input.get(piece.file) else panic("pieces are cut from sources")
  source.with_file(file => {
    blocks.read_part(
      file,
      source.body.end,
      piece.start,
      piece.end,
      @block_bytes,
      edit text,
      (block, start, end) => handle(source.columns, block, start, end),
    )
  })
}

// A file's header and blocks are read at different times, so they only belong together if it's
// still as it was before the first of them.
pub fn Sources.check_unchanged(self) {
  for _, source in @by_input { source.with_file(file => check_same(file, source.stat)) }
}

fn check_same(file: io.File, was: io.Stat) {
  if was.kind is :file and file.stat() != was { fail file.error(:changed) }
}

fn Source.with_file<E>(self, use: fn(io.File) fails E) {
  match @handle {
    :open(file) => use(file)
    :closed(path) => {
      again = io.open(path)
      if not again.stat().is_same_file(@stat) { fail again.error(:changed) }
      use(again)
    }
  }
}
