import random

const width = 12

// Each edition, with all its figures.
fn replayed(logs: [Log]) -> List<(Edition, List<Figure>)> {
  var row = List.filled(width, blank), editions = List<(Edition, List<Figure>)>()
  for reprint in all_in(logs) {
    periods = reprint.heading.periods
    row[reprint.heading.kept..].fill(blank)
    for period in periods.start..periods.end { row[period] = reprint.figure(period) }
    editions.push((reprint.heading.edition, row))
  }

  editions
}

test "any editions read back" (editions: List<(Edition, Size, u16, List<Figure>)>) {
  var log = Log(), headings = List<Heading>()
  for (published, row, start, cells) in editions {
    periods = Span { start, end: start + cells.size }
    heading = Heading { edition: published, row, kept: start, periods }
    for _ in 0..2 {  // The second has a short heading.
      log.add(heading, cells)
      headings.push(heading)
    }
  }

  log.shrink()
  logs = [log]
  expect all_in(logs).map(reprint => reprint.heading) == headings
  for index, reprint in all_in(logs) {
    for at, figure in editions[index / 2].3 {
      expect reprint.figure(reprint.heading.periods.start + at) == figure
    }
  }
}

test "the lowest number of a width isn't taken for a blank" {
  figure = each(-1, 1) * (1 << (8 * each(1..8) - 1)) + each(-1, 0, 1)
  var log = Log()
  log.add(Heading { ..origin, periods: Span { start: 0, end: 2 } }, [blank, figure])
  expect replayed([log])[0].1[..2] == [blank, figure]
}

test "merging puts the editions in order, and keeps every figure" (seed: u64) {
  var rng = random.new(seed), logs = [Log(), Log()], ends = [0, 0]
  var years = List.filled_by(20, year => year)
  rng.shuffle(edit years[..rng.below(20)])
  for year in years {
    which = rng.below(2)
    kept = rng.below(ends[which] + 1)
    start = if kept == 0 { rng.below(4) } else { kept }
    periods = Span { start, end: start + rng.below(width - start + 1) }
    cells = List.filled_by(periods.size(), _ => [blank, 1, 1, 900][rng.below(4)])
    published = Edition { date: Date { year, month: 1, day: 1 }, base: none }
    logs[which].add(Heading { edition: published, row: 0, kept, periods }, cells)
    ends[which] = periods.end
  }

  expect replayed([merged(logs, Span { start: 0, end: width })])
    == replayed(logs).sorted_by(each => each.0.date)
}

// What the log takes for a row that it holds in full, and what the row took as text.
fn logged_and_text_bytes(cells: [Figure]) -> (Int, Int) {
  var log = Log()
  log.add(Heading { ..origin, periods: Span { start: 0, end: cells.size } }, cells)
  (log.buffer.size, cells.sum(figure => if figure == blank { 1 } else { ",{figure}".size }))
}

test "annual or quarterly figures take less room in the log than they did as text" {
  step = each(12, 3)
  cells = List.filled_by(469, at => if at % step == 0 { 2_500_000_000 + at } else { blank })
  (logged, text) = logged_and_text_bytes(cells)
  expect logged < text
}

test "a row takes about half its text's size, wherever its blanks are" (seed: u64) {
  var rng = random.new(seed), cells = List<Figure>()
  least = 10.pow(rng.below(18))
  for _ in 0..rng.below(5) {
    (rarity, is_regular) = ([1, 2, 3, 12, 1000][rng.below(5)], rng.below(2) == 0)
    for at in 0..rng.below(300) {
      has_figure = if is_regular { at % rarity == 0 } else { rng.below(rarity) == 0 }
      cells.push(if has_figure { least + rng.below(9 * least) } else { blank })
    }
  }

  // At worst a figure takes two bytes for its four characters, and a quarter of a byte to find.
  (logged, text) = logged_and_text_bytes(cells)
  expect logged <= text * 5 / 8 + 64
}

test "a row with many blanks reads back, and so does the one after it" (seed: u64) {
  var rng = random.new(seed), log = Log(), rows = List<List<Figure>>()
  for _ in 0..4 {
    size = max(32 * rng.below(6) + [-1, 0, 1, rng.below(32)][rng.below(4)], 0)
    (rarity, most) = ([1, 2, 12, 1000][rng.below(4)], 10.pow(rng.below(19)))
    cells = List.filled_by(size, _ => {
      if rng.below(rarity) == 0 { rng.below(2 * most) - most } else { blank }
    })

    log.add(Heading { ..origin, kept: 5, periods: Span { start: 5, end: 5 + size } }, cells)
    rows.push(cells)
  }

  log.shrink()
  expect log.reprints()
      .map(each => List.filled_by(each.heading.periods.size(), at => each.figure(5 + at)))
    == rows
}
