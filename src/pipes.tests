// Stands for several pipes, which the fake disk lacks. Standard input gives each in turn, and ends
// after each, so every input that has no path gets its own.
import system { Stdin }

pub shared type Pipes { pub waiting: List<List<u8>> = [] }

pub Pipes is Stdin {
  fn read(edit self, _max_bytes: Int) -> Stdin.read { panic("a Reader calls read_into") }

  fn read_into(edit self, edit into: [u8]) -> Stdin.read_into {
    count = min(into.size, @waiting[0].size)
    if count == 0 {
      _ = @waiting.remove(0)
      return :closed
    }

    into[..count].copy_from(@waiting[0][..count])
    @waiting[0].remove_range(0, count)
    :ok(count)
  }

  fn open_file(self) -> Stdin.open_file { :stream }

  fn stat_file(self) -> Stdin.stat_file { :stream }
}
