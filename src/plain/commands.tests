// Runs the commands on made-up archives, and compares them with a slow model that works on a plain
// list of published figures. The model has no grid, and calls nothing of the program's.
import random
import time

data Release { month: Int, base: Int, figures: List<Int?> }
data Figure { period: Int, month: Int, base: Int, value: Int }

const periods = 16

fn month_name(month: Int) -> Text { "{2023 + month / 12}-{(month % 12 + 1).zero_pad(2)}" }

// An archive with skipped editions, changes of base, holes, and a delay that may be negative.
fn any_archive(seed: u64) -> List<Release> {
  var rng = random.new(seed), releases = List<Release>(), base = 2000
  (delay, drift, first) = (rng.below(4) - 1, rng.below(5) - 2, 2 + rng.below(4))
  var levels = List.filled_by(periods, _ => rng.below(300) - 100)
  for month in first..periods + 3 {
    if rng.below(8) == 0 { base = 2000 + rng.below(3) }
    for edit level in levels { level += rng.below(2) * (rng.below(5) - 2 + drift) }
    figures = List<Int?>.filled_by(periods, period => {
      if period + delay > month or rng.below(12) == 0 { none } else { levels[period] }
    })

    if month == first or rng.below(5) != 0 { releases.push(Release { month, base, figures }) }
  }

  releases
}

fn archive_text(releases: [Release], width: Int = periods) -> Text {
  var text = "series,edition,base"
  for period in 0..width { text.add(",{month_name(period)}") }
  for release in releases {
    text.add("\nx,{month_name(release.month)}-15,{release.base}")
    for figure in release.figures[..width] { text.add(figure.map(n => ",{n}") else ",") }
  }

  text + "\n"
}

fn as_input(text: Str) -> List<Input> { [Input { name: "in", bytes: text.bytes }] }

fn sheet_text(kind: Kind, lines: [Line]) -> Text {
  var out = List<u8>()
  sheets.write(kind, lines, bytes => out.extend(bytes))
  out.utf8_lossy()
}

fn all_answers(inputs: [Input], wanted: Selection) -> List<Text> {
  [
    revision_report(inputs, wanted, 99, 0.05),
    latest_figures(inputs, wanted),
    sheet_text(:sheared, shear(inputs, wanted)),
  ]
}

// Every published figure, oldest first.
fn published(releases: [Release]) -> List<Figure> {
  var all = List<Figure>()
  for release in releases {
    for period, figure in release.figures {
      value = figure else continue
      all.push(Figure { period, month: release.month, base: release.base, value })
    }
  }

  all
}

fn is_first_estimate(figure: Figure, all: [Figure]) -> Bool {
  is_news = all.all(other => other.month >= figure.month or other.period < figure.period)
  is_newest = all.all(other => other.month != figure.month or other.period <= figure.period)
  is_news and (is_newest or figure.month > all[0].month)
}

// The revisions in each row of the report, by the row's label.
fn model_revisions(all: [Figure], max_age: Int) -> Map<Text, List<Int>> {
  var rows = Map<Text, List<Int>>()
  for figure in all {
    later = all.filter(other => other.period == figure.period and other.month > figure.month)
    comparable = later[..later.find_where(other => other.base != figure.base) else later.size]
    if comparable.is_empty() { continue }

    (next, last) = (comparable[0], comparable[comparable.size - 1])
    age = next.month - next.period
    label = if age > max_age { "over {max_age}" } else { "{age}" }
    rows.get_or_insert(label, []).push(next.value - figure.value)
    if is_first_estimate(figure, all) {
      rows.get_or_insert("first to last", []).push(last.value - figure.value)
    }
  }

  rows
}

fn is_rounded(shown: Str, exact: F64) -> Bool {
  shown.to_float() is some(number) and (number - exact).abs() < 0.005_001
}

test "the report agrees with the model" (seed: u64) {
  releases = any_archive(seed)
  expected = model_revisions(published(releases), 9)
  text = revision_report(as_input(archive_text(releases)), Selection {}, 9, 0.05)
  rows = text.lines().filter(line => line.ends_with("%") or line.ends_with("-"))
  expect rows.size == expected.size

  for row in rows {
    words = row.words().list()
    [count, up, down, _, mean, mean_size, _] = words.last_items(7) else panic("too few columns")
    changes = expected.get(words[..words.size - 7].join(" ")) else panic("an extra row")
    expect count.to_int() == changes.size
    expect up.to_int() == changes.count(change => change > 0)
    expect down.to_int() == changes.count(change => change < 0)
    expect is_rounded(mean, F64(changes.sum()) / F64(changes.size))
    expect is_rounded(mean_size, F64(changes.sum(change => change.abs())) / F64(changes.size))
  }
}

test "a file that's sheared and unsheared is the same, byte for byte" (seed: u64) {
  original = archive_text(any_archive(seed))
  sheared = sheet_text(:sheared, shear(as_input(original), Selection {}))
  expect sheet_text(:editions, unshear(as_input(sheared))) == original
}

test "an answer as of a date is the one that the archive of that date gave" (seed: u64, cut: u8) {
  releases = any_archive(seed)
  earlier = releases[..1 + Int(cut) % releases.size]
  all = published(earlier)
  width = all.map(figure => figure.period + 1).max() else 0
  wanted = Selection { as_of: time.Date.parse("{month_name(earlier[earlier.size - 1].month)}-15") }
  answers = all_answers(as_input(archive_text(releases)), wanted)
  expect answers == all_answers(as_input(archive_text(earlier, width)), wanted)

  var expected = "series,period,figure,edition,base,age\n"
  for period in 0..periods {
    last = all.last_where(figure => figure.period == period) else continue
    expected.add("x,{month_name(period)},{last.value},{month_name(last.month)}-15")
    expected.add(",{last.base},{last.month - period}\n")
  }

  expect answers[1] == expected
}

test "it makes no difference how the editions are split into files, or ordered" (seed: u64) {
  releases = any_archive(seed)
  files = releases.reversed().flat_map(release => as_input(archive_text([release])))
  expect all_answers(files, Selection {})
    == all_answers(as_input(archive_text(releases)), Selection {})
}
