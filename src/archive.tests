import system { FakeDisk }
import unix { FakeProcess, Process }
import ./pipes { Pipes }
import ./requests { File }

with Fs, Disk, FileInfo, FileControl = FakeDisk.new(), Stdin = Pipes {}, Process = FakeProcess.new()

// Each text is what follows the labels in a file's header.
fn read_files(texts: [Str]) -> List<Series> {
  files = texts.map(text => File { bytes: concat(["series,edition,base,", text]) })
  read(:editions, requests.for_files(files, block_bytes: 1))
}

test "editions from several files, in any order, make one series" {
  all = read_files(["2024-02,2024-03\na,2024-04-30,,21,30", "2024-01\na,2024-02-01,,10"])
  expect all.map(series => (series.periods.size(), series.ages)) == [(3, Span { start: 1, end: 3 })]
  expect all[0].reprints().map(each => "{each.heading.edition.date}")
    == ["2024-02-01", "2024-04-30"]
}

fn refusal(rows: Str) -> Text {
  read_files(["2024-01\n{rows}"])[0].name catch e {
    match e {
      InputError(error) => error.message
      else => panic("the file can be read")
    }
  }
}

test refusal {
  "a,2024-02-01,,x\na,2024-02-28,,2"     => "in0:3: 'a' has two editions in 2024-02 (see in0:2)"
  "a,2024-02-15,2020,1\na,2024-03-15,,2" => "in0:3: 'a' needs a base year in every edition or in none (see in0:2)"
  "a,2024-02-15,,x\nb,2024-02-15,20,1"   => "in0:3: the base '20' isn't a year such as 2020"
}
