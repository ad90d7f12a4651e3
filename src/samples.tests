// Makes up input files, with all the oddities that a reader has to handle.
import random { Rng }

const names: List<Text> = ["a", "ab", "\"a, \"\"b\"\"\"", "é", "a name of some length".repeat(4)]

data Row { name: Text, month: Int, base: Text, figures: List<Int?> }

fn month_name(month: Int) -> Text { "{2020 + month / 12}-{(month % 12 + 1).zero_pad(2)}" }

fn one_in(edit rng: Rng, count: Int) -> Bool { rng.below(count) == 0 }

fn any_figure(edit rng: Rng, digits: Int) -> Int {
  if one_in(edit rng, 200) { return [0, Int.max_value(), -Int.max_value()][rng.below(3)] }
  rng.below(10.pow(digits)) * if one_in(edit rng, 8) { -1 } else { 1 }
}

// Editions with gaps, changes of base, holes, and figures that are withdrawn and come back.
fn any_series(edit rng: Rng, name: Str, periods: Int) -> List<Row> {
  (digits, delay) = ([1, 3, 7, 8, 10, 18][rng.below(6)], rng.below(5) - 2)
  (has_base, oddness) = (not one_in(edit rng, 3), [3, 10, 1000][rng.below(3)])
  var rows = List<Row>(), base = 2000
  var levels = List<Int?>.filled_by(periods, _ => any_figure(edit rng, digits))
  for month in rng.below(4)..periods + 3 {
    if one_in(edit rng, 9) { base = 2000 + rng.below(3) }

    revised = [0, 3, 3, 3, 12, periods][rng.below(6)]
    for edit level in levels.first_items(max(month - delay, 0)).last_items(revised) {
      level = if one_in(edit rng, 4 * oddness) { none } else { any_figure(edit rng, digits) }
    }

    var figures = copy levels
    figures.last_items(max(periods - month + delay, 0)).fill(none)
    if one_in(edit rng, oddness) { figures.first_items(rng.below(periods + 1)).fill(none) }
    if one_in(edit rng, oddness) { figures.last_items(rng.below(periods + 1)).fill(none) }
    if not one_in(edit rng, 7) {
      rows.push(Row { name, month, base: if has_base { "{base}" } else { "" }, figures })
    }
  }

  rows
}

fn file_text(edit rng: Rng, rows: [Row], start: Int, end: Int) -> Text {
  ending = if one_in(edit rng, 4) { "\r\n" } else { "\n" }
  empty = if one_in(edit rng, 8) { ",NA" } else { "," }
  var text = "series,edition,base"
  for period in start..end { text.add(",{month_name(period)}") }
  for row in rows {
    space = if one_in(edit rng, 20) { " " } else { "" }
    text.add("{ending}{row.name},{space}{month_name(row.month)}-15,{row.base}")
    for figure in row.figures[start..end] { text.add(figure.map(n => ",{n}{space}") else empty) }
  }

  if one_in(edit rng, 3) { text } else { text + ending }
}

// One or more files of editions, of up to `max_periods` periods from January 2020.
pub fn any_archive(edit rng: Rng, max_periods: Int) -> List<Text> {
  periods = rng.below(max_periods + 1)
  var rows = List<Row>()
  for name in names[rng.below(names.size)..].first_items(3) {
    rows.append(any_series(edit rng, name, periods))
  }

  match rng.below(5) {
    0 => rng.shuffle(edit rows)
    1 => rows.reverse()
    2 => rows.sort_by(row => row.month)
    else => {}
  }

  var files = List<Text>()
  for part in rows.chunks([3, 10, 1000, 1000][rng.below(4)]) {
    start = if one_in(edit rng, 5) { rng.below(periods + 1) } else { 0 }
    end = if one_in(edit rng, 5) { start + rng.below(periods - start + 1) } else { periods }
    files.push(file_text(edit rng, part, start, end))
  }

  files
}

// A sheared sheet's lines, under other columns of ages that still have all their figures.
fn with_other_ages(edit rng: Rng, header: Str, rows: [Str]) -> List<Text> {
  ages = header.split(',').filter_map(heading => heading.to_int())
  split = rows.map(row => row.split(',').list())
  filled = ages.filter(age => {
    split.any(cells => not cells.last_items(ages.size)[age - ages[0]].is_empty())
  })

  start = (filled.first() else rng.below(20)) - rng.below(3)
  end = (filled.last().map(age => age + 1) else start) + rng.below(3)
  var lines: List<Text> = ["series,edition,base,period"]
  for age in start..end { lines[0].add(",{age}") }
  for cells in split {
    labels = cells.size - ages.size
    var line = cells[..labels].join(",")
    for age in start..end {
      line.add(ages.find(age).map(at => ",{cells[labels + at]}") else ",")
    }

    lines.push(line)
  }

  lines
}

// A sheared sheet's rows in one or more files, sometimes in another order or under other columns.
pub fn rearranged(edit rng: Rng, sheet: Str) -> List<Text> {
  var rows = sheet.lines(), files = List<Text>()
  if rows.is_empty() { return [""] }

  header = rows.remove(0)
  if one_in(edit rng, 3) { rng.shuffle(edit rows) }
  ending = if one_in(edit rng, 4) { "\r\n" } else { "\n" }
  for part in rows.chunks([10, 30, 1000][rng.below(3)]) {
    if one_in(edit rng, 2) {
      files.push(with_other_ages(edit rng, header, part).join(ending))
    } else {
      files.push("{header}{ending}{part.join(ending)}")
    }
  }

  files
}

// Repeats or drops a line of a file, or changes a byte.
pub fn damage(edit rng: Rng, edit file: List<u8>) {
  var lines = file.split_inclusive('\n').map(line => copy line)
  if lines.is_empty() { return }

  index = rng.below(lines.size)
  match rng.below(4) {
    0 => lines.insert(1 + rng.below(lines.size), copy lines[index])
    1 => _ = lines.remove(index)
    else => {
      bytes = ",,\"\r\n -0159x"
      at = rng.below(lines[index].size)
      lines[index][at] = bytes[rng.below(bytes.size)]
    }
  }

  file = lines.flatten()
}

fn any_junk(edit rng: Rng, bytes: [u8]) -> List<u8> {
  List.filled_by(rng.below(6), _ => if one_in(edit rng, 10) {
    0xff
  } else {
    bytes[rng.below(bytes.size)]
  })
}

// A row whose second cell is this date. The rest is nearly always wrong, and may not be CSV.
pub fn any_row_dated(edit rng: Rng, date: Str) -> List<u8> {
  name = match rng.below(4) {
    0 => concat([["", "x"][rng.below(2)]])
    1 => concat(["x", any_junk(edit rng, "y \"\r")])
    else => {
      before = ["", "", " ", "\u{feff}"][rng.below(4)]
      inside = any_junk(edit rng, "x ,\"\r").replace("\"", "\"\"")
      concat([before, "\"", inside, "\"", ["", "", " ", "x\""][rng.below(4)]])
    }
  }

  (space, quote) = (["", "", " "][rng.below(3)], ["", "", "\""][rng.below(3)])
  var row = concat([name, ",", space, quote, date, quote, space])
  for _ in 0..rng.below(4) { row.extend(concat([",", any_junk(edit rng, "20x ,\"\r")])) }
  row
}

// One cell of CSV, which is seldom a figure. A quote only hides commas if it opens the cell.
pub fn any_cell(edit rng: Rng) -> List<u8> {
  match rng.below(6) {
    0 => concat([""])
    1 => concat(["7", any_junk(edit rng, "0. \"")])
    2 => {
      inside = any_junk(edit rng, "1,,\"").repeat(1 + rng.below(20)).replace("\"", "\"\"")
      concat([" ".repeat(rng.below(2)), "\"", inside, "\"", ["", "", " ", "x\""][rng.below(4)]])
    }
    3 => concat(["\"{rng.below(1000)}\""])
    else => concat(["{rng.below(1000)}"])
  }
}
