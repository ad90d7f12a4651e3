// Compares each command's output, or its refusal, with the plain version's and the slow model's.
import random { Rng }
import sim
import ./model { Options, Release }
import ./samples
import ./selection { Selection }
import ./tests/trials { Trial, any_options, any_trial, is_table }

test "known agrees with the plain version" (seed: u64) {
  trial = any_trial(seed, 30)
  expect trial.answer(:known) == trial.plain_answer(:known)
}

test "known agrees with the plain version when several inputs are pipes" (seed: u64) {
  var rng = random.new(seed), trial = any_trial(seed, 30)
  for edit file in trial.files { file.is_piped = file.is_piped or rng.below(4) != 0 }
  expect trial.answer(:known) == trial.plain_answer(:known)
}

// Some of these are p-values themselves, so that a series often falls just on the threshold.
const significances: List<FloatSignificance> = [0.001, 0.03125, 0.05, 0.125, 0.25, 0.5, 0.99]

test "report agrees with the plain version" (seed: u64, max_age: Size) {
  trial = any_trial(seed, 30)
  command = trials.Command.report(max_age, sim.one_of(significances))
  expect trial.answer(command) == trial.plain_answer(command)
}

test "shear agrees with the plain version" (seed: u64) {
  trial = any_trial(seed, 80)
  expect trial.answer(:shear) == trial.plain_answer(:shear)
}

test "unshear agrees with the plain version" (seed: u64) {
  var rng = random.new(seed)
  by_age = Trial.of(samples.any_archive(edit rng, 80)).plain_output(:shear) catch _ { "" }
  texts = samples.rearranged(edit rng, by_age)
  faults = max(rng.below(6) - 2, 0)
  trial = Trial.drawn(edit rng, texts, faults)
  expect trial.answer(:unshear) == trial.plain_answer(:unshear)
}

// So many series are in so many jobs that the plan is given up.
test "shuffled rows of many series give the plain version's answer, or its refusal" (seed: u64) {
  var rng = random.new(seed), rows = List<Text>()
  for month in 2..10 {
    for number in 0..40 {
      name = ["s{number}", "\"s{number}\"", "s{number} "][rng.below(3)]
      rows.push("{name},2020-0{month}-15,2000,{rng.below(3)},{rng.below(3)}\n")
    }
  }

  rng.shuffle(edit rows)
  texts = rows.chunks([40, 320][rng.below(2)])
    .map(chunk => "series,edition,base,2020-01,2020-02\n{chunk.join("")}")
  faults = rng.below(3)
  trial = Trial { ..Trial.drawn(edit rng, texts, faults), wanted: Selection {}, block_bytes: 200 }
  answer = trial.agreed_answer(:shear)
  if not is_table(answer) { return }

  var lines = answer.lines().map(line => "{line}\n")
  rng.shuffle(edit lines[1..])
  back = Trial.drawn(edit rng, [lines.join("")], 1)
  expect back.answer(:unshear) == back.plain_answer(:unshear)
}

fn check_every_command(text: Str) {
  var rng = random.new(1)
  trial = Trial { ..Trial.drawn(edit rng, [text], 0), wanted: Selection {} }
  answers = trial.agreed_answers(12, 0.5)
  expect Trial.drawn(edit rng, [answers.sheared], 0).agreed_answer(:unshear) == text
}

const example: [u8] = embed "../examples/editions.csv"

test "every command agrees with the plain version on the example" {
  check_every_command(example.utf8_lossy())
}

test "every command agrees with the plain version at the ends of the calendar" {
  ends = [("0000-01", "0000-02"), ("9999-11", "9999-12")]
  (periods, months) = (ends[each(0, 1)], ends[each(0, 1)])
  check_every_command("""
    series,edition,base,{periods.0},{periods.1}
    a,{months.0}-01,0000,1,
    a,{months.1}-28,0000,-2,0

    """)
}

test "each command agrees with the model, under any options" (seed: u64) {
  var rng = random.new(seed)
  releases = model.any_archive(edit rng)
  options = any_options(edit rng, releases[rng.below(releases.size)])
  (max_age, significance) = (rng.below(20), significances[rng.below(significances.size)])
  answers = Trial.of([model.archive_text(releases)], options).agreed_answers(max_age, significance)

  chosen = model.chosen(releases, options)
  expect answers.report.lines().map(line => line.words().list().join(" ") + "\n").join("")
    == model.report(chosen, max_age, significance)
  expect answers.known == model.known(chosen)
  expect answers.sheared == model.sheared(chosen, options.as_of is not none)
}
