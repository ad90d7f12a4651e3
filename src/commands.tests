// Compares each command's output, or its refusal, with the plain version's and the slow model's.
import random { Rng }
import sim
import ./model { Options, Release }
import ./samples
import ./selection { Selection }
import ./tests/trials { Trial, any_options, any_trial, is_table }

test "known agrees with the plain version" (seed: u64) {
  trial = any_trial(seed, 30)
  expect trial.answer(:known) == trial.plain_answer(:known)
}

test "known agrees with the plain version when several inputs are pipes" (seed: u64) {
  var rng = random.new(seed), trial = any_trial(seed, 30)
  for edit file in trial.files { file.is_piped = file.is_piped or rng.below(4) != 0 }
  expect trial.answer(:known) == trial.plain_answer(:known)
}

// Some of these are p-values themselves, so that a series often falls just on the threshold.
const significances: List<Significance> = [0.001, 0.03125, 0.05, 0.125, 0.25, 0.5, 0.99]

test "report agrees with the plain version" (seed: u64, max_age: Size) {
  trial = any_trial(seed, 30)
  command = trials.Command.report(max_age, sim.one_of(significances))
  expect trial.answer(command) == trial.plain_answer(command)
}

test "shear agrees with the plain version" (seed: u64) {
  trial = any_trial(seed, 80)
  expect trial.answer(:shear) == trial.plain_answer(:shear)
}

test "unshear agrees with the plain version" (seed: u64) {
  var rng = random.new(seed)
  by_age = Trial.of(samples.any_archive(edit rng, 80)).plain_output(:shear) catch _ { "" }
  texts = samples.rearranged(edit rng, by_age)
  faults = max(rng.below(6) - 2, 0)
  trial = Trial.drawn(edit rng, texts, faults)
  expect trial.answer(:unshear) == trial.plain_answer(:unshear)
}

// So many series are in so many jobs that the plan is given up.
test "shuffled rows of many series give the plain version's answer, or its refusal" (seed: u64) {
  var rng = random.new(seed), rows = List<Text>()
  for month in 2..10 {
    for number in 0..40 {
      name = ["s{number}", "\"s{number}\"", "s{number} "][rng.below(3)]
      rows.push("{name},2020-0{month}-15,2000,{rng.below(3)},{rng.below(3)}\n")
    }
  }

  rng.shuffle(edit rows)
  texts = rows.chunks([40, 320][rng.below(2)])
    .map(chunk => "series,edition,base,2020-01,2020-02\n{chunk.join("")}")
  faults = rng.below(3)
  trial = Trial { ..Trial.drawn(edit rng, texts, faults), wanted: Selection {}, block_bytes: 200 }
  answer = trial.agreed_answer(:shear)
  if not is_table(answer) { return }

  var lines = answer.lines().map(line => "{line}\n")
  rng.shuffle(edit lines[1..])
  back = Trial.drawn(edit rng, [lines.join("")], 1)
  expect back.answer(:unshear) == back.plain_answer(:unshear)
}

fn check_every_command(text: Str) {
  var rng = random.new(1)
  trial = Trial { ..Trial.drawn(edit rng, [text], 0), wanted: Selection {} }
  answers = trial.agreed_answers(12, 0.5)
  expect Trial.drawn(edit rng, [answers.sheared], 0).agreed_answer(:unshear) == text
}

const example: [u8] = embed "../examples/editions.csv"

test "every command agrees with the plain version on the example" {
  check_every_command(example.utf8_lossy())
}

test "every command agrees with the plain version at the ends of the calendar" {
  ends = [("0000-01", "0000-02"), ("9999-11", "9999-12")]
  (periods, months) = (ends[each(0, 1)], ends[each(0, 1)])
  check_every_command("""
    series,edition,base,{periods.0},{periods.1}
    a,{months.0}-01,0000,1,
    a,{months.1}-28,0000,-2,0

    """)
}

test "each command agrees with the model, under any options" (seed: u64) {
  var rng = random.new(seed)
  releases = model.any_archive(edit rng)
  options = any_options(edit rng, releases[rng.below(releases.size)])
  (max_age, significance) = (rng.below(20), significances[rng.below(significances.size)])
  answers = Trial.of([model.archive_text(releases)], options).agreed_answers(max_age, significance)

  chosen = model.chosen(releases, options)
  expect answers.report.lines().map(line => line.words().list().join(" ") + "\n").join("")
    == model.report(chosen, max_age, significance)
  expect answers.known == model.known(chosen)
  expect answers.sheared == model.sheared(chosen, options.as_of is not none)
}

fn any_timing(edit rng: Rng) -> Timing {
  months = [1, 1, 1, 1, 2, 2, 3, 3, 5, 12, 15, Int.max_value()]
  (lag, after) = (months[rng.below(months.size)], months[rng.below(months.size)])
  Timing { lag, after, carry: each(false, true) }
}

fn any_releases(edit rng: Rng) -> List<Release> {
  if each(false, true) { model.any_press_archive(edit rng) } else { model.any_archive(edit rng) }
}

fn details_of(texts: [Text], options: Options, timing: Timing) -> Text {
  Trial.of(texts, options).answer(:growth_details(timing))
}

// One file, or a file for each edition in any order, with only the columns that it needs.
fn any_layout(edit rng: Rng, releases: [Release]) -> List<Text> {
  if rng.below(2) == 0 { return [model.archive_text(releases)] }

  var files = List<Text>()
  for series in releases.chunks_by(release => release.name) {
    starts_late = rng.below(2) == 0
    var own = series.map(release => {
      first = release.figures.find_where(figure => figure is not none) else 0
      model.archive_text([release], model.width_of([release]), if starts_late { first } else { 0 })
    })

    if rng.below(2) == 0 { rng.shuffle(edit own) }
    files.append(own)
  }

  files
}

test "growth's detail rows agree with the model, under any options" (seed: u64) {
  var rng = random.new(seed)
  releases = any_releases(edit rng)
  options = any_options(edit rng, releases[rng.below(releases.size)])
  timing = any_timing(edit rng)
  expect details_of(any_layout(edit rng, releases), options, timing)
    == model.growth_details(model.chosen(releases, options), timing.lag, timing.after, timing.carry)
}

test "once a period isn't pending, no later edition changes its detail row" (seed: u64) {
  var rng = random.new(seed)
  releases = any_releases(edit rng)
  earlier = model.chosen(releases, Options { as_of: releases[rng.below(releases.size)].date() })
  timing = any_timing(edit rng)
  then = details_of([model.archive_text(earlier, model.width_of(earlier))], Options {}, timing)
  now = details_of([model.archive_text(releases)], Options {}, timing)
  for row in then.lines() { expect row.ends_with(",pending") or now.lines().has(row) }
}

test "growth refuses just what report does, in the same words" (seed: u64) {
  (trial, timing) = (any_trial(seed, 30), Timing { lag: 1, after: 1, carry: each(false, true) })
  answer = if each(true, false) {
    trial.answer(:growth_details(timing))
  } else {
    trial.answer(:growth(timing, screen.usual_threshold))
  }

  _ = trial.plain_output(:report(12, 0.05)) catch e {
    expect answer == e.message
    return
  }

  expect is_table(answer)
}

test "a series' counts, means and lean follow from its detail rows" (seed: u64) {
  var rng = random.new(seed)
  releases = any_releases(edit rng)
  options = any_options(edit rng, releases[rng.below(releases.size)])
  (files, timing) = (any_layout(edit rng, releases), any_timing(edit rng))
  details = details_of(files, options, timing)
  thousandths = 125 * (1 + rng.below(7))
  significance = Threshold.read("0.{thousandths}") else panic("it's below 1")
  expect Trial.of(files, options).answer(:growth(timing, significance))
    == model.growth_summary(model.chosen(releases, options), details, thousandths)
}

test "figures for future periods never affect growth" (seed: u64) {
  var rng = random.new(seed)
  releases = any_releases(edit rng)
  var with_future = copy releases
  for index, release in releases {
    for period in release.month + 1..model.periods {
      with_future[index].figures[period] = if rng.below(2) == 0 { rng.below(99) } else { none }
    }
  }

  timing = any_timing(edit rng)
  expect details_of([model.archive_text(with_future)], Options {}, timing)
    == details_of([model.archive_text(releases)], Options {}, timing)
}

test "one benchmark revision triggers a lean in growth only with a long --after" {
  // The series is flat, until the edition of month 8 gives it a trend.
  releases = List.filled_by(model.periods, month => Release {
    name: "x",
    month,
    day: 15,
    base: none,
    figures: List<Int?>.filled_by(model.periods, period => {
      if period > month { none } else if month < 8 { 1000 } else { 1000 + 10 * period }
    }),
  })

  (after, ending) = each((3, ",0.250000,\n"), (6, ",0.031250,low\n"))
  trial = Trial.of([model.archive_text(releases)])
  expect trial.answer(:growth(Timing { lag: 1, after }, screen.usual_threshold)).ends_with(ending)
}

test "--carry only fills in rates, and changes no row that has both" (seed: u64) {
  var rng = random.new(seed)
  releases = any_releases(edit rng)
  files = any_layout(edit rng, releases)
  timing = Timing { lag: 1 + rng.below(3), after: 1 + rng.below(3) }
  without = details_of(files, Options {}, timing)
  carried = details_of(files, Options {}, Timing { ..timing, carry: true })
  rows = carried.lines()
  expect rows.size == without.lines().size
  for index, row in without.lines() {
    (before, now) = (row.split(',').list(), rows[index].split(',').list())
    for column in 0..6 {
      expect now[column] == before[column] or (column is 3 | 5 and before[column] == "")
    }

    if before[3] != "" and before[5] != "" { expect now == before }
  }
}

test "a series that's only rebased shows no revision to growth" (seed: u64) {
  var rng = random.new(seed)
  var releases = any_releases(edit rng)
  for edit release in releases {
    scale = (release.base else 2000) - 1999
    for period, edit figure in release.figures { figure = figure.map(_ => 100 * scale + period) }
  }

  details = details_of([model.archive_text(releases)], Options {}, any_timing(edit rng))
  for row in details.lines() {
    expect row.ends_with(",compared") == row.ends_with(",0.00,compared")
  }
}

test "no figure is carried from another series" (seed: u64) {
  var rng = random.new(seed)
  releases = model.any_press_archive(edit rng).sorted_by(release => release.month)
  (name, timing) = (releases[0].name, any_timing(edit rng))
  own = model.chosen(releases, Options { series: name })
  together = details_of([model.archive_text(releases)], Options {}, timing)
  alone = details_of([model.archive_text(own)], Options {}, timing)
  expect together.lines().filter(row => row.starts_with("{name},")) == alone.lines()[1..]
}
