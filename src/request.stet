// What a command is asked to read.
import ./selection { Selection }

// The path is none for standard input.
pub data Input { name: Text, path: Path? }

// Tests use small blocks, so that a small input is cut in many places.
pub data Request { inputs: List<Input>, wanted: Selection, block_bytes: Size = 128 * 1024 }
