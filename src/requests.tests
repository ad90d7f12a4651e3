// Sets up a test's input, and builds the request that reads it. The caller has to provide these
// same kinds of fake.
import system { FakeDisk }
import ./pipes { Pipes }
import ./request { Input, Request }
import ./selection { Selection }

with Fs, Disk, FileInfo, FileControl = FakeDisk.new(), Stdin = Pipes {}

pub data File { bytes: List<u8>, is_piped: Bool = false }

pub fn name_of(index: Int) -> Text { "in{index}" }

pub fn for_files(files: [File], block_bytes: Size, wanted: Selection = Selection {}) -> Request {
  var inputs = List<Input>()
  for index, file in files {
    name = name_of(index)
    if file.is_piped { Stdin.waiting.push(file.bytes) } else { Fs.write_file(name, file.bytes) }
    inputs.push(Input { name, path: if file.is_piped { none } else { "./{name}" } })
  }

  Request { inputs, wanted, block_bytes }
}
