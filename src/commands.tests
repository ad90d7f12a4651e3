// Compares each command's output, or its refusal, with that of the plain version.
import random { Rng }
import system { FakeDisk, FakeStdin, FakeStdout }
import time { Date }
import unix { FakeProcess, Process }
import ./inputs { Input }
import ./plain/commands as plain
import ./plain/sheets
import ./samples
import ./selection { Selection }

with Fs, Disk, FileInfo, FileControl = FakeDisk.new(), Stdin = FakeStdin.new("")
with Stdout, Console = FakeStdout.new(), Process = FakeProcess.new()

data Trial { files: List<sheets.Input>, request: Request }

// Saves the files, though one may go to standard input instead.
fn Trial.of(edit rng: Rng, texts: [Text], faults: Int) -> Trial {
  var contents = texts.map(text => copy text.bytes)
  for _ in 0..if texts.is_empty() { 0 } else { faults } {
    index = rng.below(contents.size)
    samples.damage(edit rng, edit contents[index])
  }

  piped = rng.below(4 * contents.size + 1)
  var files = List<sheets.Input>(), all = List<Input>()
  for index, bytes in contents {
    name = "in{index}"
    files.push(sheets.Input { name, bytes })
    if index == piped {
      Stdin.input = bytes
      all.push(Input { name, path: none })
    } else {
      Fs.write_file(name, bytes)
      all.push(Input { name, path: "./{name}" })
    }
  }

  date = Date { year: 2020 + rng.below(3), month: 1 + rng.below(12), day: 14 + rng.below(2) }
  wanted = match rng.below(8) {
    0 | 1 => Selection { as_of: date }
    2 => Selection { series: "é" }
    3 => Selection { base: 2000 }
    else => Selection {}
  }

  block_bytes = [20, 200, 20_000][rng.below(3)]
  Trial { files, request: Request { inputs: all, wanted, block_bytes } }
}

// A third of these are damaged.
fn any_trial(seed: u64, max_periods: Int) -> Trial {
  var rng = random.new(seed)
  texts = samples.any_archive(edit rng, max_periods)
  faults = max(rng.below(9) - 5, 0)
  Trial.of(edit rng, texts, faults)
}

fn printed(command: fn() fails InputError | io.Error) -> Text {
  Stdout.out = []
  command() catch InputError(e) {
    expect Stdout.out.is_empty()
    return e.message
  }

  Stdout.out.utf8_lossy()
}

fn Trial.check_known(self) {
  expected = plain.latest_figures(@files, @request.wanted) catch e { e.message }
  expect printed(() => latest_figures(@request)) == expected
}

test "known agrees with the plain version" (seed: u64) { any_trial(seed, 30).check_known() }

fn Trial.check_report(self, max_age: Size) {
  expected = plain.revision_report(@files, @request.wanted, max_age, 0.5) catch e { e.message }
  expect printed(() => revision_report(@request, max_age, 0.5)) == expected
}

test "report agrees with the plain version" (seed: u64, max_age: Size) {
  any_trial(seed, 30).check_report(max_age)
}

fn sheet_text(kind: Kind, lines: [sheets.Line]) -> Text {
  var out = List<u8>()
  sheets.write(kind, lines, bytes => out.extend(bytes))
  out.utf8_lossy()
}

fn Trial.check_shear(self) {
  expected = sheet_text(:sheared, plain.shear(@files, @request.wanted)) catch e { e.message }
  expect printed(() => shear(@request)) == expected
}

test "shear agrees with the plain version" (seed: u64) { any_trial(seed, 80).check_shear() }

fn Trial.check_unshear(self) {
  expected = sheet_text(:editions, plain.unshear(@files)) catch e { e.message }
  expect printed(() => unshear(Request { ..@request, wanted: Selection {} })) == expected
}

test "unshear agrees with the plain version" (seed: u64) {
  var rng = random.new(seed)
  files =
    samples.any_archive(edit rng, 80).map(text => sheets.Input { name: "in", bytes: text.bytes })
  texts = samples.rearranged(
    edit rng,
    sheet_text(:sheared, plain.shear(files, Selection {})) catch _ { "" },
  )
  faults = max(rng.below(6) - 2, 0)
  Trial.of(edit rng, texts, faults).check_unshear()
}

fn check_every_command(text: Str) {
  var rng = random.new(1)
  saved = Trial.of(edit rng, [text], 0)
  trial = Trial { ..saved, request: Request { ..saved.request, wanted: Selection {} } }
  Stdin.input = text.bytes
  trial.check_known()
  Stdin.input = text.bytes
  trial.check_report(12)
  Stdin.input = text.bytes
  trial.check_shear()
  Trial.of(edit rng, [Stdout.out.utf8_lossy()], 0).check_unshear()
  expect Stdout.out == text
}

const example: [u8] = embed "../examples/editions.csv"

test "every command agrees with the plain version on the example" {
  check_every_command(example.utf8_lossy())
}

test "every command agrees with the plain version at the ends of the calendar" {
  ends = [("0000-01", "0000-02"), ("9999-11", "9999-12")]
  (periods, months) = (ends[each(0, 1)], ends[each(0, 1)])
  check_every_command("""
    series,edition,base,{periods.0},{periods.1}
    a,{months.0}-01,0000,1,
    a,{months.1}-28,0000,-2,0

    """)
}
