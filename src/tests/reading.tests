// What's accepted as input, and what's refused.
import random { Rng }
import sim
import tasks
import server/scenarios { run_command, write_file }
import ../main { editions, printed, refused, sheared, with_tool }
import ../model { Options, Release }
import ./trials { Trial, any_options }

table Inexact       | text: Str {
  exponent          | "1e+05"
  capital_exponent  | "1E5"
  fraction          | "112.4"
  whole_decimal     | "112.0"
  grouped           | "100 200"
  grouped_by_commas | "\"100,200\""
  underscored       | "100_200"
  hexadecimal       | "0x10"
  percentage        | "5%"
  footnoted         | "112p"
  bracketed         | "(5)"
  not_a_number      | "NaN"
  infinite          | "Inf"
  dots              | ".."
  too_large         | "9223372036854775808"
  too_small         | "-9223372036854775808"
}

test "every command refuses a figure that it can't read exactly" with scenarios {
  figure = each(Inexact.all).text
  jobs = "series,edition,base,2024-01,2024-02\njobs,2024-02-08,,99800,\njobs,2024-03-08,,{figure},100200\n"
  with_tool(() => {
    for (command, input) in [
      ("known", jobs),
      ("report", jobs),
      ("growth", jobs),
      ("growth --detail", jobs),
      ("shear", jobs),
      ("unshear", sheared.replace("1004", figure)),
    ] {
      result = run_command("{command} -", input: input)
      expect (result.exit_code, result.stdout) == (1, "")
    }
  })
}

test "a table may have a byte order mark, CR LF, empty lines and no last line ending"
    with scenarios {
  lines = [
    "\u{feff}series,edition,base,2024-01,2024-02,2024-03,2024-04",
    "jobs,2024-03-08,,NA,160,,170",
    "",
    "jobs,2024-02-08,,150,,,",
  ]
  with_tool(() => {
    expect run_command("known -", input: lines.join("\r\n")) == printed("""
      series,period,figure,edition,base,age
      jobs,2024-01,150,2024-02-08,,1
      jobs,2024-02,160,2024-03-08,,1
      jobs,2024-04,170,2024-03-08,,-1

      """)
  })
}

// The table with each cell rewritten, given its line and its column. No cell may hold a comma.
fn respelled(table: Str, respell: fn(Str, Int, Int) -> Text) -> Text {
  var text = ""
  for row, line in table.lines() {
    var cells = List<Text>()
    for column, cell in line.split(',').list() { cells.push(respell(cell, row, column)) }
    text.add("{cells.join(",")}\n")
  }

  text
}

// Rewriting the cells in this way mustn't change any command's answer.
fn check_respelling(releases: [Release], options: Options, respell: fn(Str, Int, Int) -> Text) {
  original = model.archive_text(releases)
  answers = Trial.of([original], options).agreed_answers()
  expect Trial.of([respelled(original, respell)], options).agreed_answers() == answers

  by_age = Trial.of([original]).agreed_answer(:shear)
  expect Trial.of([respelled(by_age, respell)]).agreed_answer(:unshear) == original
}

fn any_padding(edit rng: Rng, spaces: [Str]) -> Text {
  List.filled_by(rng.below(2) * rng.below(4), _ => spaces[rng.below(spaces.size)]).join("")
}

test "a base of NA is empty, but a series may be named NA" with scenarios {
  from_r = """
    "series","edition","base","2024-01","2024-02"
    "jobs","2024-02-08",NA,150,NA
    "jobs","2024-03-08",,155,160
    "NA","2024-03-15",#N/A,7,8

    """
  with_tool(() => {
    expect run_command("shear -", input: from_r) == printed("""
      series,edition,base,period,1,2
      jobs,2024-02-08,,,,
      jobs,2024-03-08,,,,
      jobs,,,2024-01,150,155
      jobs,,,2024-02,160,
      NA,2024-03-15,,,,
      NA,,,2024-01,,7
      NA,,,2024-02,8,

      """)
  })
}

test "a base of NA or #N/A is an empty one, in any row of any command's input" (seed: u64) {
  var rng = random.new(seed)
  releases = model.any_archive(edit rng)
    .map(release => if release.name == "x" { Release { ..release, base: none } } else { release })
  spellings = ["", "NA", "#N/A", " NA ", "\"NA\"", "\"#N/A\""]
  check_respelling(releases, Options {}, (cell, _, column) => {
    if column == 2 and cell.is_empty() { spellings[rng.below(spellings.size)] } else { cell }
  })
}

test "a no-break space at either end of a name is ignored, but one inside is kept" with scenarios {
  top = "series,edition,base,2024-01,2024-02\n"
  pasted = "{top}GDP,2024-02-15,,10,\nGDP\u{a0},2024-03-15,,11,12\n"
  padded = """
    {top}"\u{a0} real GDP\u{a0}\u{a0}",2024-02-15,,10,
    real GDP,2024-03-15,,11,12
    real\u{a0}GDP,2024-03-15,,21,22

    """
  with_tool(() => {
    expect run_command("known - --series GDP", input: pasted) == printed("""
      series,period,figure,edition,base,age
      GDP,2024-01,11,2024-03-15,,2
      GDP,2024-02,12,2024-03-15,,1

      """)
    expect run_command("shear -", input: padded) == printed("""
      series,edition,base,period,1,2
      real GDP,2024-02-15,,,,
      real GDP,2024-03-15,,,,
      real GDP,,,2024-01,10,11
      real GDP,,,2024-02,12,
      real\u{a0}GDP,2024-03-15,,,,
      real\u{a0}GDP,,,2024-01,,21
      real\u{a0}GDP,,,2024-02,22,

      """)
    expect run_command("known -", input: pasted.replace("GDP\u{a0}", "\u{a0}"))
      == refused(1, "-:3: the series has no name")
  })
}

test "no mix of plain and no-break spaces around a name changes an answer" (seed: u64) {
  var rng = random.new(seed)

  // In UTF-8, à ends as a no-break space does, and £ begins as one does.
  names = Map<Text, Text>.of_pairs([("x", "£ à"), ("y", "£\u{a0}à"), ("xy", "y")])
  var releases = model.any_archive(edit rng)
  for edit release in releases {
    release.name = names.get(release.name) else panic("it's listed")
  }

  options = any_options(edit rng, releases[rng.below(releases.size)])
  check_respelling(releases, options, (cell, row, column) => {
    if row == 0 or column > 0 { return cell }
    (quote, spaces) = (["", "\""][rng.below(2)], [" ", "\u{a0}"])
    "{quote}{any_padding(edit rng, spaces)}{cell}{any_padding(edit rng, spaces)}{quote}"
  })
}

test "a no-break space is refused in any cell but a name" with scenarios {
  (command, table) = each(("known", editions), ("unshear", sheared))
  cell = each("series", "2024-01", "2024-03-15", "2020", "1004")
  padded = table.replace(cell, each("\u{a0}{cell}", "{cell}\u{a0}"))
  with_tool(() => {
    result = run_command("{command} -", input: padded)
    expect (result.exit_code, result.stdout) == (1, "")
  })
}

test "a no-break space outside a name's quotes is refused" with scenarios {
  with_tool(() => {
    write_file(
      "e.csv",
      """
        series,edition,base,2024-01,2024-02
        GDP,2024-02-15,,10,
        "GDP"\u{a0},2024-03-15,,11,12

        """,
    )
    expect run_command("known e.csv")
      == refused(1, "e.csv:3: there's text after a cell's closing quote")
  })
}

test "a cell may have spaces outside its quotes, in either kind of table" with scenarios {
  spaced_editions = [
    `"series", "edition", "base", "2024-01" , "2024-02"`,
    ` "GDP, real" , "2024-02-15", "2015", "10", ""`,
    `"GDP, real",2024-03-15,2015, "NA" , " -12 " `,
  ]
  spaced_ages = [
    `"series", "edition", "base", "period", "1", "2"`,
    `"GDP", "2024-02-15", "2015", "", "", ""`,
    `"GDP" , "2024-03-15" , "2015" ,,,`,
    ` "GDP", "", "", "2024-01", "10", "11" `,
    "GDP\u{a0},,, \"2024-02\" ,12,",
  ]
  with_tool(() => {
    expect run_command("known -", input: spaced_editions.join("\n") + "\n") == printed("""
      series,period,figure,edition,base,age
      "GDP, real",2024-01,10,2024-02-15,2015,1
      "GDP, real",2024-02,-12,2024-03-15,2015,1

      """)
    expect run_command("unshear -", input: spaced_ages.join("\n") + "\n") == printed("""
      series,edition,base,2024-01,2024-02
      GDP,2024-02-15,2015,10,
      GDP,2024-03-15,2015,11,12

      """)
  })
}

test "plain spaces around a cell, inside or outside its quotes, never change an answer" (
  seed: u64,
) {
  var rng = random.new(seed)
  releases = model.any_archive(edit rng)
  options = any_options(edit rng, releases[rng.below(releases.size)])
  rarity = [1, 3, 50][rng.below(3)]
  check_respelling(releases, options, (cell, row, column) => {
    mark = if row == 0 and column == 0 and rng.below(4) == 0 { "\u{feff}" } else { "" }
    if rng.below(rarity) != 0 { return mark + cell }
    (quote, pads) = (["", "\""][rng.below(2)], List.filled_by(4, _ => any_padding(edit rng, [" "])))
    "{mark}{pads[0]}{quote}{pads[1]}{cell}{pads[2]}{quote}{pads[3]}"
  })
}

test "any other text outside a cell's quotes is refused" with scenarios {
  (command, table) = each(("known", editions), ("unshear", sheared))
  (cell, other) = (each("base", "output", "2020", "1004"), each("x", "\t", "\u{a0}", "\"\""))
  changed = table.replace(cell, each("{other} \"{cell}\"", "\"{cell}\" {other}"))
  with_tool(() => {
    result = run_command("{command} -", input: changed)
    expect (result.exit_code, result.stdout) == (1, "")
  })
}

test "a second edition in a month is refused at its own file and line" with scenarios {
  top = "series,edition,base,2024-01,2024-02\n"
  with_tool(() => {
    write_file("first.csv", "{top}a,2024-03-01,,10,11\n")
    write_file("again.csv", "{top}b,2024-03-28,,5,6\na,2024-03-28,,10,12\n")
    expect run_command("growth first.csv again.csv")
      == refused(1, "again.csv:3: 'a' has two editions in 2024-03 (see first.csv:2)")
  })
}

test "it makes no difference how the editions are split into files, or ordered" (seed: u64) {
  var rng = random.new(seed)
  releases = model.any_archive(edit rng)
  files = releases
    .chunks_by(release => release.name)
    .flat_map(series => series.reversed().map(release => model.archive_text([release])))
  expect Trial.of(files).agreed_answers()
    == Trial.of([model.archive_text(releases)]).agreed_answers()
}

// What a file holds when a run starts. Its writer then saves the whole table.
type Draft = last_year | shorter | longer | half_written | emptied

fn Draft.of(self, table: Str) -> Text {
  match self {
    :last_year => table.replace("2024", "2023")
    :shorter => table.replace("1004", "4")
    :longer => table.replace("1004", "100400")
    :half_written => table.first_bytes(table.size - 2)
    :emptied => ""
  }
}

const most_file_operations = 20

test "a file that's saved during a run gives its final answer, or none" with scenarios {
  (command, both_series) = each(("known", editions), ("unshear", sheared))
  table = both_series.cut_text("\"trade").0  // These editions end in a figure, which could be cut.
  (draft, operation) = (each(Draft.all), each(1..=most_file_operations))
  with_tool(() => {
    answer = run_command("{command} -", input: table)
    write_file("live.csv", draft.of(table))
    _ = tasks.sleep(1s)
    (result, saved) = sim.pause_at_file_operation(
      operation,
      1m,
      () => run_command("{command} live.csv"),
      _ => write_file("live.csv", table),
    )

    if saved is none {
      expect result == run_command("{command} live.csv")
    } else {
      expect operation < most_file_operations  // So no operation was left out.
      expect result == answer or (result.exit_code is 1 | 2 and result.stdout.is_empty())
    }
  })
}
