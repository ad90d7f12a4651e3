// A slow model of the commands, which works on a plain list of published figures. It has no grid
// and no log, and calls nothing of the program's or of the plain version's.
import random { Rng }

// Months and periods are counted from January 2023.
pub data Release { name: Text, month: Int, day: Int, base: Int?, figures: List<Int?> }

pub const periods = 16

fn month_name(month: Int) -> Text { "{2023 + month / 12}-{(month % 12 + 1).zero_pad(2)}" }

pub fn Release.date(self) -> Text { "{month_name(@month)}-{@day}" }

fn cell(number: Int?) -> Text { number.map(n => ",{n}") else "," }

fn Release.labels(self) -> Text { "{@name},{@date()}{cell(@base)}" }

// Editions with gaps, changes of base, holes, a delay that may be negative, and figures of any
// size. Most revise only their last few figures.
fn any_series(edit rng: Rng, name: Str) -> List<Release> {
  (delay, drift, first) = (rng.below(4) - 1, rng.below(5) - 2, 2 + rng.below(4))
  (scale, holes) = (10.pow([0, 0, 5, 9, 16][rng.below(5)]), [12, 100][rng.below(2)])
  var releases = List<Release>(), base: Int? = if rng.below(4) == 0 { none } else { 2000 }
  var levels = List.filled_by(periods, _ => rng.below(300 * scale) - 100 * scale)
  for month in first..periods + 3 {
    if base is not none and rng.below(8) == 0 { base = 2000 + rng.below(3) }
    revised = [0, 3, 3, periods][rng.below(4)]
    for edit level in levels.first_items(month + 1 - delay).last_items(revised) {
      level += rng.below(2) * (rng.below(5 * scale) + (drift - 2) * scale)
    }

    figures = List<Int?>.filled_by(periods, period => {
      if period + delay > month or rng.below(holes) == 0 { return none }
      if rng.below(300) == 0 { Int.max_value() * (1 - 2 * rng.below(2)) } else { levels[period] }
    })

    if month == first or rng.below(5) != 0 {
      releases.push(Release { name, month, day: 14 + rng.below(3), base, figures })
    }
  }

  releases
}

// One to three series, each with its editions together and in order.
pub fn any_archive(edit rng: Rng) -> List<Release> {
  var releases = List<Release>()
  for name in ["x", "y", "xy"][..1 + rng.below(3)] { releases.append(any_series(edit rng, name)) }
  releases
}

// The same, but most editions print only their last few months, and many figures are forecasts.
pub fn any_press_archive(edit rng: Rng) -> List<Release> {
  var releases = any_archive(edit rng)
  (months, ahead) = (1 + rng.below(6), rng.below(3))
  for edit release in releases {
    if rng.below(6) != 0 {
      release.figures.first_items(max(release.month - months, 0)).fill(none)
    }

    for period in release.month..min(release.month + ahead, periods) {
      release.figures[period] = if rng.below(4) == 0 { none } else { 100 + period }
    }
  }

  releases
}

pub fn archive_text(releases: [Release], width: Int = periods, start: Int = 0) -> Text {
  var text = "series,edition,base"
  for period in start..width { text.add(",{month_name(period)}") }
  for release in releases {
    cells = release.figures[start..width].map(figure => cell(figure))
    text.add("\n{release.labels()}{cells.join("")}")
  }

  text + "\n"
}

pub data Options { as_of: Text? = none, series: Text? = none, base: Int? = none }

pub fn chosen(releases: [Release], options: Options) -> List<Release> {
  releases.filter(release => {
    release.date() <= (options.as_of else "9999")
      and release.name == (options.series else release.name)
      and release.base == (options.base else release.base)
  })
}

fn by_series(releases: [Release]) -> List<List<Release>> {
  releases.group_by(release => release.name).values()
}

data Figure { period: Int, month: Int, date: Text, base: Int?, value: Int }

// Every published figure. Those of one series come oldest first.
fn published(releases: [Release]) -> List<Figure> {
  var all = List<Figure>()
  for release in releases {
    for period, figure in release.figures {
      value = figure else continue
      all.push(Figure {
        period,
        month: release.month,
        date: release.date(),
        base: release.base,
        value,
      })
    }
  }

  all
}

// How many columns the figures need.
pub fn width_of(releases: [Release]) -> Int {
  published(releases).map(figure => figure.period + 1).max() else 0
}

pub fn known(releases: [Release]) -> Text {
  var text = "series,period,figure,edition,base,age\n"
  for series in by_series(releases) {
    all = published(series)
    for period in 0..periods {
      last = all.last_where(figure => figure.period == period) else continue
      text.add("{series[0].name},{month_name(period)},{last.value},{last.date}")
      text.add("{cell(last.base)},{last.month - period}\n")
    }
  }

  text
}

// The numbers from the lowest of these to the highest.
fn range_of(numbers: [Int]) -> List<Int> {
  (low, high) = (numbers.min() else 0, numbers.max() else -1)
  List.filled_by(high + 1 - low, index => low + index)
}

pub fn sheared(releases: [Release], drops_blank_ends: Bool) -> Text {
  ages = range_of(published(releases).map(figure => figure.month - figure.period))
  var text = "series,edition,base,period{ages.map(age => cell(age)).join("")}\n"
  for series in by_series(releases) {
    for release in series { text.add("{release.labels()},{",".repeat(ages.size)}\n") }

    filled = published(series).map(figure => figure.period)
    for period in if drops_blank_ends { range_of(filled) } else { range_of([0, periods - 1]) } {
      text.add("{series[0].name},,,{month_name(period)}")
      for age in ages {
        release = series.first_where(each => each.month == period + age)
        text.add(if release is some(found) { cell(found.figures[period]) } else { "," })
      }

      text.add("\n")
    }
  }

  text
}

fn is_first_estimate(figure: Figure, all: [Figure]) -> Bool {
  is_news = all.all(other => other.month >= figure.month or other.period < figure.period)
  is_newest = all.all(other => other.month != figure.month or other.period <= figure.period)
  is_news and (is_newest or figure.month > all[0].month)
}

data Change { age: Int, before: i128, amount: i128 }

fn Change.between(earlier: Figure, later: Figure) -> Change {
  Change {
    age: later.month - later.period,
    before: earlier.value,
    amount: i128(later.value) - earlier.value,
  }
}

// Each figure's change to the next, and each first estimate's to the last on its base.
fn changes_in(all: [Figure]) -> (List<Change>, List<Change>) {
  var steps = List<Change>(), totals = List<Change>()
  for figure in all {
    later = all.filter(other => other.period == figure.period and other.month > figure.month)
    comparable = later[..later.find_where(other => other.base != figure.base) else later.size]
    if comparable.is_empty() { continue }

    steps.push(Change.between(figure, comparable[0]))
    if is_first_estimate(figure, all) {
      totals.push(Change.between(figure, comparable[comparable.size - 1]))
    }
  }

  (steps, totals)
}

// A ratio to two places, with a half going away from zero.
fn rounded(numerator: i128, denominator: i128, plus: Str = "") -> Text {
  units = (200 * numerator.abs() + denominator) / (2 * denominator)
  sign = if units == 0 { "" } else if numerator < 0 { "-" } else { plus }
  "{sign}{units / 100}.{units / 10 % 10}{units % 10}"
}

fn ups_and_downs(changes: [Change]) -> (Int, Int) {
  (changes.count(change => change.amount > 0), changes.count(change => change.amount < 0))
}

fn table_row(label: Str, changes: [Change]) -> Text {
  if changes.is_empty() { return "" }

  amounts = changes.map(change => change.amount).sorted()
  (count, (up, down)) = (amounts.size, ups_and_downs(changes))
  (size, level) = (amounts.sum(amount => amount.abs()), changes.sum(change => change.before.abs()))
  median = rounded(amounts[(count - 1) / 2] + amounts[count / 2], 2, "+")
  means = "{rounded(amounts.sum(), count, "+")} {rounded(size, count)}"
  relative = if level == 0 { "-" } else { "{rounded(100 * size, level)}%" }
  "{label} {count} {up} {down} {median} {means} {relative}\n"
}

fn revision_table(steps: [Change], totals: [Change], max_age: Int) -> Text {
  var rows = ""
  for age in range_of(steps.map(step => step.age)) {
    if age <= max_age {
      rows.add(table_row("{age}", steps.filter(step => step.age == age)))
    }
  }

  rows.add(table_row("over {max_age}", steps.filter(step => step.age > max_age)))
  rows.add(table_row("first to last", totals))
  if rows.is_empty() {
    ""
  } else {
    "age compared up down median mean mean size relative\n{rows}"
  }
}

// Adds up the outcomes that are at least this uneven, by Pascal's triangle. The floats are exact
// for up to 53 tosses.
pub fn sign_test(up: Int, down: Int) -> F64 {
  var chances: List<F64> = [1.0]
  for _ in 0..up + down {
    chances = List.filled_by(chances.size + 1, heads => {
      ((chances.get(heads - 1) else 0.0) + (chances.get(heads) else 0.0)) / 2.0
    })
  }

  var total = 0.0
  for heads, chance in chances {
    if (2 * heads - up - down).abs() >= (up - down).abs() { total += chance }
  }

  total
}

fn heading(series: [Release]) -> Text {
  (first, last) = (series[0], series[series.size - 1])
  noun = if series.size == 1 { "edition" } else { "editions" }
  var text = "{first.name}: {series.size} {noun}, {first.date()} to {last.date()}\n"

  gaps = range_of([first.month, last.month])
    .split_where(month => series.any(release => release.month == month))
    .filter(gap => not gap.is_empty())
    .map(
      gap => month_name(gap[0])
        + if gap.size > 1 { " to {month_name(gap[gap.size - 1])}" } else { "" }
    )
  if not gaps.is_empty() { text.add("Skipped: {gaps.join(", ")}\n") }

  first_base = first.base else return text
  text.add("Base year: {first_base}")
  for stretch in series.chunks_by(release => release.base).list()[1..] {
    text.add(", {stretch[0].base else panic("all have a base")} from {stretch[0].date()}")
  }

  text + "\n"
}

// The report, with one space between words and none before a line.
pub fn report(releases: [Release], max_age: Int, significance: F64) -> Text {
  var text = "", flags = List<Text>()
  all = by_series(releases)
  for series in all {
    steps = changes_in(published(series)).0
    totals = changes_in(published(series).filter(figure => figure.period <= figure.month)).1
    text.add(heading(series) + revision_table(steps, totals, max_age))
    if totals.is_empty() {
      text.add("No first estimate has a later figure to compare with.\n\n")
      continue
    }

    (up, down) = ups_and_downs(totals)
    (p, way) = (sign_test(up, down), if up > down { "low" } else { "high" })
    chance = if p < 0.0001 { "p < 0.0001" } else { "p = {p.to_fixed(4)}" }
    verdict = if p <= significance { "LEAN {way.upper_ascii()}" } else { "show no clear lean" }
    text.add("First estimates {verdict}: {up} revised up, {down} down, {chance}.\n\n")
    if p <= significance { flags.push("{series[0].name} {way} {up} {down} {chance}\n") }
  }

  text.add("First estimates lean in {flags.size} of {all.size} series, at p <= {significance}.\n")
  if flags.is_empty() { text } else { "{text}series lean up down sign test\n{flags.join("")}" }
}

// The edition with each blank filled in from the latest earlier one that printed the figure, if
// that's on the same base. A forecast isn't such a figure.
fn filled_in(release: Release, series: [Release]) -> Release {
  earlier = published(series).filter(each => each.period <= each.month < release.month)
  figures = List<Int?>.filled_by(periods, period => {
    if release.figures[period] is some(own) { return own }
    last = try earlier.last_where(each => each.period == period)
    if last.base == release.base { last.value } else { none }
  })

  Release { ..release, figures }
}

// A period's rate in an edition, in hundredths.
fn rate_in(release: Release, period: Int, lag: Int) -> i128? {
  if period > release.month or period < lag { return none }
  (earlier, figure) = (i128(try release.figures[period - lag]), i128(try release.figures[period]))
  if earlier <= 0 or figure <= 0 { return none }
  size = (20_000 * (figure - earlier).abs() + earlier) / (2 * earlier)
  if figure < earlier { -size } else { size }
}

fn hundredths(units: i128?) -> Text { units.map(found => rounded(found, 100)) else "" }

pub fn growth_details(releases: [Release], lag: Int, after: Int, carry: Bool) -> Text {
  var text = "series,period,first_edition,first_rate,later_edition,later_rate,revision,status\n"
  for series in by_series(releases) {
    all = published(series).filter(figure => figure.period <= figure.month)
    editions = series.map(each => if carry { filled_in(each, series) } else { each })
    for figure in all.filter(each => is_first_estimate(each, all)).sorted_by(each => each.period) {
      first =
        editions.first_where(each => each.month == figure.month) else panic("it was published")
      first_rate = rate_in(first, figure.period, lag)
      text.add("{first.name},{month_name(figure.period)},{first.date()},{hundredths(first_rate)},")
      later = editions.first_where(each => each.month - first.month >= after) else {
        text.add(",,,pending\n")
        continue
      }

      later_rate = rate_in(later, figure.period, lag)
      text.add("{later.date()},{hundredths(later_rate)},")
      if first.base != later.base {
        text.add(",rebased\n")
      } else if first_rate is some(before) and later_rate is some(now) {
        text.add("{hundredths(now - before)},compared\n")
      } else {
        text.add(",no_rate\n")
      }
    }
  }

  text
}

// A series' counts and means, from the text of its detail rows.
fn growth_totals(name: Str, details: Str) -> (Text, Int, Int) {
  rows = details.lines()[1..].map(line => line.split(',').list()).filter(cells => cells[0] == name)
  var text = "{name}"
  for status in ["compared", "pending", "rebased", "no_rate"] {
    text.add(",{rows.count(cells => cells[7] == status)}")
  }

  compared = rows.filter(cells => cells[7] == "compared")
  revisions = compared.map(cells => units_in(cells[6]))
  (up, down) = (revisions.count(units => units > 0), revisions.count(units => units < 0))
  reversed = compared.count(cells => units_in(cells[3]).sign() * units_in(cells[5]).sign() < 0)
  text.add(",{up},{down},{reversed}")
  for total in [revisions.sum(), revisions.sum(units => units.abs())] {
    text.add(if revisions.is_empty() { "," } else { ",{rounded(total, 100 * revisions.size)}" })
  }

  (text, up, down)
}

fn units_in(amount: Str) -> i128 {
  i128.parse(amount.replace(".", "")) catch _ { panic("it is a number") }
}

// Which splits lean by Benjamini and Hochberg's rule, at a significance in thousandths. It's exact
// for up to 53 tosses.
pub fn leaning(splits: [(Size, Size)], thousandths: Int) -> List<Bool> {
  certain = 2.pow(53)
  var tested = List<(Int, Int)>()
  for index, (up, down) in splits {
    p = (sign_test(up, down) * F64(certain)).to_int() else panic("it's at most 1")
    if up + down > 0 { tested.push((p, index)) }
  }

  tested.sort()
  var flags = List.filled(splits.size, false)
  for k in 1..=tested.size {
    if i128(tested[k - 1].0) * tested.size * 1000 <= i128(certain) * thousandths * k {
      for (_, index) in tested[..k] { flags[index] = true }
    }
  }

  flags
}

pub fn growth_summary(releases: [Release], details: Str, thousandths: Int) -> Text {
  var text = "series,compared,pending,rebased,no_rate,up,down,reversed,mean,mean_size,p,lean\n"
  all = by_series(releases).map(series => growth_totals(series[0].name, details))
  flags = leaning(all.map(((_, up, down)) => (Size(up), Size(down))), thousandths)
  for index, (totals, up, down) in all {
    p = if up + down == 0 { "" } else { sign_test(up, down).to_fixed(6) }
    way = if not flags[index] { "" } else if up > down { "low" } else { "high" }
    text.add("{totals},{p},{way}\n")
  }

  text
}
