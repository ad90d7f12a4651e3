// Compares each command's output, or its refusal, with the plain version's and the slow model's.
import random { Rng }
import sim
import system { FakeDisk, FakeStdin, FakeStdout }
import time { Date, Year }
import unix { FakeProcess, Process }
import ./calendar
import ./request { Input }
import ./model { Options, Release }
import ./pipes { Pipes }
import ./plain/commands as plain
import ./plain/sheets
import ./samples
import ./selection { Selection }

with Fs, Disk, FileInfo, FileControl = FakeDisk.new(), Stdin = FakeStdin.new("")
with Stdout, Console = FakeStdout.new(), Process = FakeProcess.new()

data Trial { files: List<sheets.Input>, request: Request }

// Saves the files, though one may go to standard input instead.
fn Trial.of(edit rng: Rng, texts: [Text], faults: Int) -> Trial {
  var contents = texts.map(text => copy text.bytes)
  for _ in 0..if texts.is_empty() { 0 } else { faults } {
    index = rng.below(contents.size)
    samples.damage(edit rng, edit contents[index])
  }

  piped = rng.below(4 * contents.size + 1)
  var files = List<sheets.Input>(), all = List<Input>()
  for index, bytes in contents {
    name = "in{index}"
    files.push(sheets.Input { name, bytes })
    if index == piped {
      Stdin.input = bytes
      all.push(Input { name, path: none })
    } else {
      Fs.write_file(name, bytes)
      all.push(Input { name, path: "./{name}" })
    }
  }

  date = Date { year: 2020 + rng.below(3), month: 1 + rng.below(12), day: 14 + rng.below(2) }
  wanted = Selection {
    as_of: if rng.below(3) == 0 { date } else { none },
    series: if rng.below(4) == 0 { "é" } else { none },
    base: if rng.below(4) == 0 { Year(2000 + rng.below(2)) } else { none },
  }

  block_bytes = [20, 200, 20_000][rng.below(3)]
  Trial { files, request: Request { inputs: all, wanted, block_bytes } }
}

// A third of these are damaged.
fn any_trial(seed: u64, max_periods: Int) -> Trial {
  var rng = random.new(seed)
  texts = samples.any_archive(edit rng, max_periods)
  faults = max(rng.below(9) - 5, 0)
  Trial.of(edit rng, texts, faults)
}

fn printed(command: fn() fails InputError | io.Error) -> Text {
  Stdout.out = []
  command() catch InputError(e) {
    expect Stdout.out.is_empty()
    return e.message
  }

  Stdout.out.utf8_lossy()
}

fn Trial.check_known(self) {
  expected = plain.latest_figures(@files, @request.wanted) catch e { e.message }
  expect printed(() => latest_figures(@request)) == expected
}

test "known agrees with the plain version" (seed: u64) { any_trial(seed, 30).check_known() }

test "known agrees with the plain version when several inputs are pipes" (seed: u64) {
  var rng = random.new(seed), trial = any_trial(seed, 30), piped = Pipes {}
  for index, edit input in trial.request.inputs {
    if input.path is none or rng.below(4) != 0 {
      piped.waiting.push(trial.files[index].bytes)
      input.path = none
    }
  }

  with Stdin = take piped { trial.check_known() }
}

fn Trial.check_report(self, max_age: Size, significance: Significance) {
  expected = plain.revision_report(@files, @request.wanted, max_age, significance) catch e {
    e.message
  }

  expect printed(() => revision_report(@request, max_age, significance)) == expected
}

// Some of these are p-values themselves, so that a series often falls just on the threshold.
const significances: List<Significance> = [0.001, 0.03125, 0.05, 0.125, 0.25, 0.5, 0.99]

test "report agrees with the plain version" (seed: u64, max_age: Size) {
  any_trial(seed, 30).check_report(max_age, sim.one_of(significances))
}

fn sheet_text(kind: Kind, lines: [sheets.Line]) -> Text {
  var out = List<u8>()
  sheets.write(kind, lines, bytes => out.extend(bytes))
  out.utf8_lossy()
}

fn Trial.check_shear(self) {
  expected = sheet_text(:sheared, plain.shear(@files, @request.wanted)) catch e { e.message }
  expect printed(() => shear(@request)) == expected
}

test "shear agrees with the plain version" (seed: u64) { any_trial(seed, 80).check_shear() }

fn Trial.check_unshear(self) {
  expected = sheet_text(:editions, plain.unshear(@files)) catch e { e.message }
  expect printed(() => unshear(Request { ..@request, wanted: Selection {} })) == expected
}

test "unshear agrees with the plain version" (seed: u64) {
  var rng = random.new(seed)
  files =
    samples.any_archive(edit rng, 80).map(text => sheets.Input { name: "in", bytes: text.bytes })
  texts = samples.rearranged(
    edit rng,
    sheet_text(:sheared, plain.shear(files, Selection {})) catch _ { "" },
  )
  faults = max(rng.below(6) - 2, 0)
  Trial.of(edit rng, texts, faults).check_unshear()
}

// So many series are in so many jobs that the plan is given up.
test "shuffled rows of many series give the plain version's answer, or its refusal" (seed: u64) {
  var rng = random.new(seed), rows = List<Text>()
  for month in 2..10 {
    for number in 0..40 {
      name = ["s{number}", "\"s{number}\"", "s{number} "][rng.below(3)]
      rows.push("{name},2020-0{month}-15,2000,{rng.below(3)},{rng.below(3)}\n")
    }
  }

  rng.shuffle(edit rows)
  texts = rows.chunks([40, 320][rng.below(2)])
    .map(chunk => "series,edition,base,2020-01,2020-02\n{chunk.join("")}")
  faults = rng.below(3)
  trial = Trial.of(edit rng, texts, faults)
  request = Request { ..trial.request, wanted: Selection {}, block_bytes: 200 }
  Trial { ..trial, request }.check_shear()

  var sheared = Stdout.out.utf8_lossy().lines().map(line => "{line}\n")
  if sheared.is_empty() { return }
  rng.shuffle(edit sheared[1..])
  Trial.of(edit rng, [sheared.join("")], 1).check_unshear()
}

fn month_after_may_1981(months: Int) -> Text { calendar.month_text(1981 * 12 + 4 + months) }

// The runs of equal figures overlap in any way, and often just one passes through the missing
// month.
test "unshear refuses a table exactly when a figure has no edition" (seed: u64) {
  var rng = random.new(seed)
  for _ in 0..10 {
    ages = [4, 12, 12, 40, 600][rng.below(5)]
    (missing, periods) = (rng.below(ages + 4), 1 + rng.below(4))
    var sheet = "series,edition,base,period", is_stray = false
    for age in 0..ages { sheet.add(",{age}") }
    for month in 0..ages + 4 {
      if month != missing {
        sheet.add("\na,{month_after_may_1981(month)}-15,,{",".repeat(ages)}")
      }
    }

    for period in 0..periods {
      var cells = List<Text>.filled(ages, ",")
      for _ in 0..1 + rng.below(2) {
        cells[rng.below(ages)..].first_items(1 + rng.below(ages)).fill(",{rng.below(2)}")
      }

      if (cells.get(missing - period) else ",") != "," { is_stray = true }
      sheet.add("\na,,,{month_after_may_1981(period)}{cells.join("")}")
    }

    saved = Trial.saved(samples.rearranged(edit rng, sheet))
    request = Request { ..saved.request, block_bytes: [50, 50_000][rng.below(2)] }
    answer = printed(() => unshear(request))
    expect answer.ends_with("is from a month that has no edition") == is_stray
    expect answer.starts_with("series,") == not is_stray
  }
}

fn check_every_command(text: Str) {
  var rng = random.new(1)
  saved = Trial.of(edit rng, [text], 0)
  trial = Trial { ..saved, request: Request { ..saved.request, wanted: Selection {} } }
  Stdin.input = text.bytes
  trial.check_known()
  Stdin.input = text.bytes
  trial.check_report(12, 0.5)
  Stdin.input = text.bytes
  trial.check_shear()
  Trial.of(edit rng, [Stdout.out.utf8_lossy()], 0).check_unshear()
  expect Stdout.out == text
}

const example: [u8] = embed "../examples/editions.csv"

test "every command agrees with the plain version on the example" {
  check_every_command(example.utf8_lossy())
}

test "every command agrees with the plain version at the ends of the calendar" {
  ends = [("0000-01", "0000-02"), ("9999-11", "9999-12")]
  (periods, months) = (ends[each(0, 1)], ends[each(0, 1)])
  check_every_command("""
    series,edition,base,{periods.0},{periods.1}
    a,{months.0}-01,0000,1,
    a,{months.1}-28,0000,-2,0

    """)
}

// Saves some well-formed files, none of which goes to standard input.
fn Trial.saved(texts: [Text], options: Options = Options {}) -> Trial {
  Trial.saved_bytes(texts.map(text => copy text.bytes), options)
}

fn Trial.saved_bytes(contents: [List<u8>], options: Options) -> Trial {
  files = List.filled_by(contents.size, index => sheets.Input {
    name: "in{index}",
    bytes: contents[index],
  })

  for file in files { Fs.write_file(file.name, file.bytes) }
  wanted = Selection {
    as_of: options.as_of.map(date => Date.parse(date) else panic("it's a date")),
    series: options.series,
    base: options.base.map(year => Year(year)),
  }

  all = files.map(file => Input { name: file.name, path: "./{file.name}" })
  Trial { files, request: Request { inputs: all, wanted, block_bytes: 500 } }
}

// What `report`, `known` and `shear` print, which the plain version has to print too.
fn Trial.answers(self, max_age: Size = 99, significance: Significance = 0.05) -> List<Text> {
  @check_report(max_age, significance)
  var all: List<Text> = [Stdout.out.utf8_lossy()]
  @check_known()
  all.push(Stdout.out.utf8_lossy())
  @check_shear()
  all + [Stdout.out.utf8_lossy()]
}

// Any of the options that choose this edition.
fn any_options(edit rng: Rng, release: Release) -> Options {
  Options {
    as_of: if rng.below(2) == 0 { release.date() } else { none },
    series: if rng.below(3) == 0 { release.name } else { none },
    base: if rng.below(3) == 0 { release.base } else { none },
  }
}

test "each command agrees with the model, under any options" (seed: u64) {
  var rng = random.new(seed)
  releases = model.any_archive(edit rng)
  options = any_options(edit rng, releases[rng.below(releases.size)])
  (max_age, significance) = (rng.below(20), significances[rng.below(significances.size)])
  answers = Trial.saved([model.archive_text(releases)], options).answers(max_age, significance)

  chosen = model.chosen(releases, options)
  expect answers[0].lines().map(line => line.words().list().join(" ") + "\n").join("")
    == model.report(chosen, max_age, significance)
  expect answers[1] == model.known(chosen)
  expect answers[2] == model.sheared(chosen, options.as_of is not none)
}

test "a file that's sheared and unsheared is the same, byte for byte" (seed: u64) {
  var rng = random.new(seed)
  original = model.archive_text(model.any_archive(edit rng))
  Trial.saved([original]).check_shear()
  Trial.saved([Stdout.out.utf8_lossy()]).check_unshear()
  expect Stdout.out == original
}

test "a series of 513 months, which is written in two parts, has a row for each" {
  var editions = "series,edition,base", row = "prices,2024-02-15,2015"
  var header = "series,edition,base,period", rows = "prices,2024-02-15,2015,{",".repeat(513)}\n"
  for period in 0..513 {
    (month, figure) = (month_after_may_1981(period), 100 + period)
    editions.add(",{month}")
    row.add(",{figure}")
    header.add(",{period + 1}")
    rows.add("prices,,,{month}{",".repeat(513 - period)}{figure}{",".repeat(period)}\n")
  }

  request = Trial.saved(["{editions}\n{row}\n"]).request
  expect printed(() => shear(request)) == "{header}\n{rows}"
}

test "series that are written in several parts come back whole" (seed: u64) {
  var rng = random.new(seed), original = "series,edition,base"
  periods = 64 * (9 + rng.below(10)) + [-1, 0, 1, rng.below(64)][rng.below(4)]
  expect periods * (periods - 64) > cells_per_part  // So there is more than one part.

  for period in 0..periods { original.add(",{month_after_may_1981(period)}") }
  for name in ["a", "b"] {
    for month in [rng.below(periods), periods + rng.below(3), periods + 3 + rng.below(100)] {
      original.add("\n{name},{month_after_may_1981(month)}-15,")
      for period in 0..periods {
        original.add(if period >= month or rng.below(9) == 0 { "," } else { ",{rng.below(999)}" })
      }
    }
  }

  there = Trial.saved(["{original}\n"]).request
  back = Trial.saved([printed(() => shear(there))]).request
  expect printed(() => unshear(back)) == "{original}\n"
}

test "series that were sheared apart, each with its own ages, come back as one table" (seed: u64) {
  var rng = random.new(seed), sheared = List<Text>()
  releases = model.any_archive(edit rng)
  for series in releases.chunks_by(release => release.name) {
    Trial.saved([model.archive_text(series)]).check_shear()
    sheared.push(Stdout.out.utf8_lossy())
  }

  Trial.saved(sheared).check_unshear()
  expect Stdout.out == model.archive_text(releases)
}

test "an answer as of a date is the one that the archive of that date gave" (seed: u64) {
  var rng = random.new(seed)
  releases = model.any_archive(edit rng)
  last = releases[rng.below(releases.size)]
  options = Options { ..any_options(edit rng, last), as_of: last.date() }
  earlier = model.chosen(releases, Options { as_of: last.date() })
  expect Trial.saved([model.archive_text(releases)], options).answers()
    == Trial.saved([model.archive_text(earlier, model.width_of(earlier))], options).answers()
}

test "a row dated after --as-of neither changes the answer nor prevents it" (seed: u64) {
  var rng = random.new(seed)
  releases = model.any_archive(edit rng)
  last = releases[rng.below(releases.size)]
  options = Options { ..any_options(edit rng, last), as_of: last.date() }
  text = model.archive_text(releases)

  var lines = text.lines().map(line => copy line.bytes)
  for _ in 0..20 {
    later = Release { ..last, month: last.month + rng.below(3), day: last.day + 1 }
    lines.insert(1 + rng.below(lines.size), samples.any_row_dated(edit rng, later.date()))
  }

  expect Trial.saved_bytes([lines.join("\n".bytes)], options).answers()
    == Trial.saved([text], options).answers()
}

test "a row with too many or too few cells is refused, unless it's after --as-of" (seed: u64) {
  var rng = random.new(seed)
  releases = model.any_archive(edit rng)
  text = model.archive_text(releases)
  for _ in 0..5 {
    options = any_options(edit rng, releases[rng.below(releases.size)])
    extra = Release { ..releases[rng.below(releases.size)], name: "z", base: 1999 }
    count = model.periods + [0, 0, -1, 1, -model.periods, rng.below(99)][rng.below(6)]
    var row = concat(["{extra.name},{extra.date()},1999"])
    for _ in 0..count { row.extend(concat([",", samples.any_cell(edit rng)])) }

    var lines = text.lines().map(line => copy line.bytes)
    at = 1 + rng.below(lines.size)
    lines.insert(at, row)
    request = Trial.saved_bytes([lines.join(["\n", "\r\n"][rng.below(2)].bytes)], options).request
    answer = printed(() => latest_figures(request))
    is_late = extra.date() > (options.as_of else "9999")
    if count != model.periods and not is_late {
      expect answer.starts_with("in0:{at + 1}: ")
    } else if model.chosen([extra], options).is_empty() {
      expect answer == model.known(model.chosen(releases, options))
    }
  }
}

// The report's words, without its rows by age.
fn on_first_estimates(releases: [Release], options: Options) -> List<Text> {
  report = Trial.saved([model.archive_text(releases)], options).answers(significance: 0.5)[0]
  report.lines()
    .map(line => line.words().list().join(" "))
    .filter(line => not line.starts_with("age ") and line.cut(' ').0.to_int() is none)
}

test "figures for future periods never affect `first to last` or the lean" (seed: u64) {
  var rng = random.new(seed)
  releases = model.any_archive(edit rng)
  options = any_options(edit rng, releases[rng.below(releases.size)])
  rarity = [1, 3, 40][rng.below(3)]
  var with_future = copy releases, without = copy releases
  for index, release in releases {
    for period in release.month + 1..model.periods {
      if rng.below(rarity) == 0 { with_future[index].figures[period] = rng.below(2) }
      without[index].figures[period] = none
    }
  }

  expect on_first_estimates(with_future, options) == on_first_estimates(without, options)
}

// The table with each cell rewritten, given its line and its column. No cell may hold a comma.
fn respelled(table: Str, respell: fn(Str, Int, Int) -> Text) -> Text {
  var text = ""
  for row, line in table.lines() {
    var cells = List<Text>()
    for column, cell in line.split(',').list() { cells.push(respell(cell, row, column)) }
    text.add("{cells.join(",")}\n")
  }

  text
}

// Rewriting the cells in this way mustn't change any command's answer.
fn check_respelling(releases: [Release], options: Options, respell: fn(Str, Int, Int) -> Text) {
  original = model.archive_text(releases)
  answers = Trial.saved([original], options).answers()
  expect Trial.saved([respelled(original, respell)], options).answers() == answers

  Trial.saved([original]).check_shear()
  Trial.saved([respelled(Stdout.out.utf8_lossy(), respell)]).check_unshear()
  expect Stdout.out == original
}

fn any_padding(edit rng: Rng, spaces: [Str]) -> Text {
  List.filled_by(rng.below(2) * rng.below(4), _ => spaces[rng.below(spaces.size)]).join("")
}

test "no mix of plain and no-break spaces around a name changes an answer" (seed: u64) {
  var rng = random.new(seed)

  // In UTF-8, à ends as a no-break space does, and £ begins as one does.
  names = Map<Text, Text>.of_pairs([("x", "£ à"), ("y", "£\u{a0}à"), ("xy", "y")])
  var releases = model.any_archive(edit rng)
  for edit release in releases {
    release.name = names.get(release.name) else panic("it's listed")
  }

  options = any_options(edit rng, releases[rng.below(releases.size)])
  check_respelling(releases, options, (cell, row, column) => {
    if row == 0 or column > 0 { return cell }
    (quote, spaces) = (["", "\""][rng.below(2)], [" ", "\u{a0}"])
    "{quote}{any_padding(edit rng, spaces)}{cell}{any_padding(edit rng, spaces)}{quote}"
  })
}

test "plain spaces around a cell, inside or outside its quotes, never change an answer" (
  seed: u64,
) {
  var rng = random.new(seed)
  releases = model.any_archive(edit rng)
  options = any_options(edit rng, releases[rng.below(releases.size)])
  rarity = [1, 3, 50][rng.below(3)]
  check_respelling(releases, options, (cell, row, column) => {
    mark = if row == 0 and column == 0 and rng.below(4) == 0 { "\u{feff}" } else { "" }
    if rng.below(rarity) != 0 { return mark + cell }
    (quote, pads) = (["", "\""][rng.below(2)], List.filled_by(4, _ => any_padding(edit rng, [" "])))
    "{mark}{pads[0]}{quote}{pads[1]}{cell}{pads[2]}{quote}{pads[3]}"
  })
}

// The table with each empty base written in any of the ways that mean the same.
fn with_bases_respelled(edit rng: Rng, table: Str) -> Text {
  spellings = ["", "NA", "#N/A", " NA ", "\"NA\"", "\"#N/A\""]
  var text = ""
  for line in table.lines() {
    var cells = line.split(',').list()
    if cells[2].is_empty() { cells[2] = spellings[rng.below(spellings.size)] }
    text.add("{cells.join(",")}\n")
  }

  text
}

test "a base of NA or #N/A is an empty one, in any row of any command's input" (seed: u64) {
  var rng = random.new(seed)
  releases = model.any_archive(edit rng)
    .map(release => if release.name == "x" { Release { ..release, base: none } } else { release })
  original = model.archive_text(releases)
  answers = Trial.saved([original]).answers()
  expect Trial.saved([with_bases_respelled(edit rng, original)]).answers() == answers

  Trial.saved([with_bases_respelled(edit rng, answers[2])]).check_unshear()
  expect Stdout.out == original
}

test "it makes no difference how the editions are split into files, or ordered" (seed: u64) {
  var rng = random.new(seed)
  releases = model.any_archive(edit rng)
  files = releases
    .chunks_by(release => release.name)
    .flat_map(series => series.reversed().map(release => model.archive_text([release])))
  expect Trial.saved(files).answers() == Trial.saved([model.archive_text(releases)]).answers()
}

fn any_timing(edit rng: Rng) -> Timing {
  months = [1, 1, 1, 1, 2, 2, 3, 3, 5, 12, 15, Int.max_value()]
  (lag, after) = (months[rng.below(months.size)], months[rng.below(months.size)])
  Timing { lag, after, carry: each(false, true) }
}

fn any_releases(edit rng: Rng) -> List<Release> {
  if each(false, true) { model.any_press_archive(edit rng) } else { model.any_archive(edit rng) }
}

fn details_of(texts: [Text], options: Options, timing: Timing) -> Text {
  request = Trial.saved(texts, options).request
  printed(() => growth_details(request, timing))
}

// One file, or a file for each edition in any order, with only the columns that it needs.
fn any_layout(edit rng: Rng, releases: [Release]) -> List<Text> {
  if rng.below(2) == 0 { return [model.archive_text(releases)] }

  var files = List<Text>()
  for series in releases.chunks_by(release => release.name) {
    starts_late = rng.below(2) == 0
    var own = series.map(release => {
      first = release.figures.find_where(figure => figure is not none) else 0
      model.archive_text([release], model.width_of([release]), if starts_late { first } else { 0 })
    })

    if rng.below(2) == 0 { rng.shuffle(edit own) }
    files.append(own)
  }

  files
}

test "growth's detail rows agree with the model, under any options" (seed: u64) {
  var rng = random.new(seed)
  releases = any_releases(edit rng)
  options = any_options(edit rng, releases[rng.below(releases.size)])
  timing = any_timing(edit rng)
  expect details_of(any_layout(edit rng, releases), options, timing)
    == model.growth_details(model.chosen(releases, options), timing.lag, timing.after, timing.carry)
}

test "once a period isn't pending, no later edition changes its detail row" (seed: u64) {
  var rng = random.new(seed)
  releases = any_releases(edit rng)
  earlier = model.chosen(releases, Options { as_of: releases[rng.below(releases.size)].date() })
  timing = any_timing(edit rng)
  then = details_of([model.archive_text(earlier, model.width_of(earlier))], Options {}, timing)
  now = details_of([model.archive_text(releases)], Options {}, timing)
  for row in then.lines() { expect row.ends_with(",pending") or now.lines().has(row) }
}

test "growth refuses just what report does, in the same words" (seed: u64) {
  (trial, timing) = (any_trial(seed, 30), Timing { lag: 1, after: 1, carry: each(false, true) })
  answer = if each(true, false) {
    printed(() => growth_details(trial.request, timing))
  } else {
    printed(() => growth_summary(trial.request, timing, screen.usual_threshold))
  }

  _ = plain.revision_report(trial.files, trial.request.wanted, 12, 0.05) catch e {
    expect answer == e.message
    return
  }

  expect answer.starts_with("series,")
}

test "a series' counts, means and lean follow from its detail rows" (seed: u64) {
  var rng = random.new(seed)
  releases = any_releases(edit rng)
  options = any_options(edit rng, releases[rng.below(releases.size)])
  (files, timing) = (any_layout(edit rng, releases), any_timing(edit rng))
  request = Trial.saved(files, options).request
  details = details_of(files, options, timing)
  thousandths = 125 * (1 + rng.below(7))
  significance = Threshold.read("0.{thousandths}") else panic("it's below 1")
  expect printed(() => growth_summary(request, timing, significance))
    == model.growth_summary(model.chosen(releases, options), details, thousandths)
}

test "figures for future periods never affect growth" (seed: u64) {
  var rng = random.new(seed)
  releases = any_releases(edit rng)
  var with_future = copy releases
  for index, release in releases {
    for period in release.month + 1..model.periods {
      with_future[index].figures[period] = if rng.below(2) == 0 { rng.below(99) } else { none }
    }
  }

  timing = any_timing(edit rng)
  expect details_of([model.archive_text(with_future)], Options {}, timing)
    == details_of([model.archive_text(releases)], Options {}, timing)
}

test "one benchmark revision triggers a lean in growth only with a long --after" {
  // The series is flat, until the edition of month 8 gives it a trend.
  releases = List.filled_by(model.periods, month => Release {
    name: "x",
    month,
    day: 15,
    base: none,
    figures: List<Int?>.filled_by(model.periods, period => {
      if period > month { none } else if month < 8 { 1000 } else { 1000 + 10 * period }
    }),
  })

  (after, ending) = each((3, ",0.250000,\n"), (6, ",0.031250,low\n"))
  request = Trial.saved([model.archive_text(releases)]).request
  expect printed(() => growth_summary(request, Timing { lag: 1, after }, screen.usual_threshold))
    .ends_with(ending)
}

test "--carry only fills in rates, and changes no row that has both" (seed: u64) {
  var rng = random.new(seed)
  releases = any_releases(edit rng)
  files = any_layout(edit rng, releases)
  timing = Timing { lag: 1 + rng.below(3), after: 1 + rng.below(3) }
  without = details_of(files, Options {}, timing)
  carried = details_of(files, Options {}, Timing { ..timing, carry: true })
  rows = carried.lines()
  expect rows.size == without.lines().size
  for index, row in without.lines() {
    (before, now) = (row.split(',').list(), rows[index].split(',').list())
    for column in 0..6 {
      expect now[column] == before[column] or (column is 3 | 5 and before[column] == "")
    }

    if before[3] != "" and before[5] != "" { expect now == before }
  }
}

test "a series that's only rebased shows no revision to growth" (seed: u64) {
  var rng = random.new(seed)
  var releases = any_releases(edit rng)
  for edit release in releases {
    scale = (release.base else 2000) - 1999
    for period, edit figure in release.figures { figure = figure.map(_ => 100 * scale + period) }
  }

  details = details_of([model.archive_text(releases)], Options {}, any_timing(edit rng))
  for row in details.lines() {
    expect row.ends_with(",compared") == row.ends_with(",0.00,compared")
  }
}

test "no figure is carried from another series" (seed: u64) {
  var rng = random.new(seed)
  releases = model.any_press_archive(edit rng).sorted_by(release => release.month)
  (name, timing) = (releases[0].name, any_timing(edit rng))
  own = model.chosen(releases, Options { series: name })
  together = details_of([model.archive_text(releases)], Options {}, timing)
  alone = details_of([model.archive_text(own)], Options {}, timing)
  expect together.lines().filter(row => row.starts_with("{name},")) == alone.lines()[1..]
}
