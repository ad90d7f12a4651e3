// Runs a command on some files, without its command line, and the plain version on the same files.
// Each run has its own disk and streams, so none depends on another.
import random { Rng }
import system { FakeDisk, FakeStdout }
import time { Date, Year }
import unix { FakeProcess, Process }
import ../commands
import ../model { Options, Release }
import ../pipes { Pipes }
import ../plain/commands as plain
import ../plain/sheets
import ../request { Request }
import ../requests { File }
import ../samples
import ../selection { Selection }
import ../sheet { InputError, Kind }
import ../significance { ExactSignificance, FloatSignificance }
import ../studies { Design }

pub type Command =
  | report(max_age: Size, significance: FloatSignificance)
  | growth(Design, ExactSignificance)
  | growth_details(Design)
  | known
  | shear
  | unshear

pub data Trial { files: List<File>, wanted: Selection, block_bytes: Size }

// These files as they are, none of which is piped.
pub fn Trial.of(texts: [Text], options: Options = Options {}) -> Trial {
  Trial.of_bytes(texts.map(text => copy text.bytes), options)
}

pub fn Trial.of_bytes(contents: [List<u8>], options: Options) -> Trial {
  wanted = Selection {
    as_of: options.as_of.map(date => Date.parse(date) else panic("it's a date")),
    series: options.series,
    base: options.base.map(year => Year(year)),
  }

  Trial { files: contents.map(bytes => File { bytes }), wanted, block_bytes: 500 }
}

// Any of the options that choose this edition.
pub fn any_options(edit rng: Rng, release: Release) -> Options {
  Options {
    as_of: if rng.below(2) == 0 { release.date() } else { none },
    series: if rng.below(3) == 0 { release.name } else { none },
    base: if rng.below(3) == 0 { release.base } else { none },
  }
}

// These files with some faults, under any options and any size of block. One of them may be piped.
pub fn Trial.drawn(edit rng: Rng, texts: [Text], faults: Int) -> Trial {
  var files = texts.map(text => File { bytes: text.bytes })
  for _ in 0..if texts.is_empty() { 0 } else { faults } {
    index = rng.below(files.size)
    samples.damage(edit rng, edit files[index].bytes)
  }

  piped = rng.below(4 * files.size + 1)
  if piped < files.size { files[piped].is_piped = true }

  date = Date { year: 2020 + rng.below(3), month: 1 + rng.below(12), day: 14 + rng.below(2) }
  wanted = Selection {
    as_of: if rng.below(3) == 0 { date } else { none },
    series: if rng.below(4) == 0 { "é" } else { none },
    base: if rng.below(4) == 0 { Year(2000 + rng.below(2)) } else { none },
  }

  Trial { files, wanted, block_bytes: [20, 200, 20_000][rng.below(3)] }
}

// A third of these are damaged.
pub fn any_trial(seed: u64, max_periods: Int) -> Trial {
  var rng = random.new(seed)
  texts = samples.any_archive(edit rng, max_periods)
  faults = max(rng.below(9) - 5, 0)
  Trial.drawn(edit rng, texts, faults)
}

// What the command prints, or the message that it refuses the input with.
pub fn Trial.answer(self, command: Command) -> Text {
  with Fs, Disk, FileInfo, FileControl = FakeDisk.new(), Process = FakeProcess.new() {
    with Stdin = Pipes {}, Stdout, Console = FakeStdout.new() {
      run(command, requests.for_files(@files, @block_bytes, @wanted)) catch InputError(e) {
        expect Stdout.out.is_empty()
        return e.message
      }

      Stdout.out.utf8_lossy()
    }
  }
}

fn run(command: Command, request: Request) {
  match command {
    :report(max_age, significance) => commands.revision_report(request, max_age, significance)
    :growth(design, significance) => commands.growth_summary(request, design, significance)
    :growth_details(design) => commands.growth_details(request, design)
    :known => commands.latest_figures(request)
    :shear => commands.shear(request)
    :unshear => commands.unshear(Request { ..request, wanted: Selection {} })
  }
}

// The same for the plain version.
pub fn Trial.plain_answer(self, command: Command) -> Text {
  @plain_output(command) catch e { e.message }
}

// Fails if the plain version refuses the input.
pub fn Trial.plain_output(self, command: Command) -> Text {
  files = List.filled_by(@files.size, index => sheets.Input {
    name: requests.name_of(index),
    bytes: @files[index].bytes,
  })

  match command {
    :report(max_age, significance) => plain.revision_report(files, @wanted, max_age, significance)
    :known => plain.latest_figures(files, @wanted)
    :shear => sheet_text(:sheared, plain.shear(files, @wanted))
    :unshear => sheet_text(:editions, plain.unshear(files))
    :growth(_, _) | :growth_details(_) => panic("the plain version has no growth")
  }
}

fn sheet_text(kind: Kind, lines: [sheets.Line]) -> Text {
  var out = List<u8>()
  sheets.write(kind, lines, bytes => out.extend(bytes))
  out.utf8_lossy()
}

// Whether an answer is a table, and not a refusal.
pub fn is_table(answer: Str) -> Bool { answer.starts_with("series,") }

// The command's answer, which the plain version has to give too.
pub fn Trial.agreed_answer(self, command: Command) -> Text {
  answer = @answer(command)
  expect answer == @plain_answer(command)
  answer
}

pub data Answers { report: Text, known: Text, sheared: Text }

pub fn Trial.agreed_answers(
  self,
  max_age: Size = 99,
  significance: FloatSignificance = 0.05,
) -> Answers {
  Answers {
    report: @agreed_answer(:report(max_age, significance)),
    known: @agreed_answer(:known),
    sheared: @agreed_answer(:shear),
  }
}
