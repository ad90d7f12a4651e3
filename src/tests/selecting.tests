// Which editions --as-of, --series and --base choose, and what's asked of the rows that they leave
// out.
import random
import server/scenarios { run_command, write_file }
import ../main { editions, printed, refused, with_tool }
import ../model { Options, Release }
import ../samples
import ./trials { Trial, any_options }

test "a request that no edition meets is refused" with scenarios {
  option = each("--as-of 2024-02-14", "--series jobs", "--base 2010")
  with_tool(() => {
    expect run_command("shear editions.csv {option}")
      == refused(1, "no edition was found for that request")
  })
}

test "--as-of takes in that day's edition, and shows no trace of a later one" with scenarios {
  with_tool(() => {
    expect run_command("shear editions.csv --series output --as-of 2024-03-15") == printed("""
      series,edition,base,period,1,2
      output,2024-02-15,2015,,,
      output,2024-03-15,2015,,,
      output,,,2024-01,1000,1004
      output,,,2024-02,1010,

      """)
    expect not run_command("shear editions.csv --as-of 2024-03-14").stdout.contains("1004")
  })
}

test "an answer as of a date is the one that the archive of that date gave" (seed: u64) {
  var rng = random.new(seed)
  releases = model.any_archive(edit rng)
  last = releases[rng.below(releases.size)]
  options = Options { ..any_options(edit rng, last), as_of: last.date() }
  earlier = model.chosen(releases, Options { as_of: last.date() })
  expect Trial.of([model.archive_text(releases)], options).agreed_answers()
    == Trial.of([model.archive_text(earlier, model.width_of(earlier))], options).agreed_answers()
}

test "a later edition's figures aren't even read" with scenarios {
  with_tool(() => {
    damaged = editions.replace("936", "oops")
    expect run_command("report - --as-of 2024-06-13", input: damaged)
      == printed(run_command("report editions.csv --as-of 2024-06-13").stdout)
    expect run_command("report - --as-of 2024-06-14", input: damaged)
      == refused(1, "-:5: the figure under 2024-05 isn't an integer below 2^63 in size")
  })
}

test "a later edition's typo doesn't refuse a question about the past" with scenarios {
  typos = """
    series,edition,base,2024-01,2024-02
    output,2024-02-15,2015,1120,
    output,2024-03-15,20x5,1124,1126
    ,2024-03-08,,150,152

    """
  with_tool(() => {
    expect run_command("known - --as-of 2024-02-29", input: typos)
      == printed("series,period,figure,edition,base,age\noutput,2024-01,1120,2024-02-15,2015,1\n")
    expect run_command("known - --as-of 2024-03-08", input: typos)
      == refused(1, "-:4: the series has no name")
  })
}

test "a later row's date is found among any other mistakes" with scenarios {
  lines = [
    `series,edition,base,2024-01,2024-02`,
    `a,2024-02-15,,10,`,
    `"b,2024-01-15,""x"""y, "2024-03-15" ,20x5,"1`,
  ]
  with_tool(() => {
    write_file("e.csv", lines.join("\n") + "\n")
    expect run_command("known e.csv --as-of 2024-02-29")
      == printed("series,period,figure,edition,base,age\na,2024-01,10,2024-02-15,,1\n")
  })
}

test "a row dated after --as-of neither changes the answer nor prevents it" (seed: u64) {
  var rng = random.new(seed)
  releases = model.any_archive(edit rng)
  last = releases[rng.below(releases.size)]
  options = Options { ..any_options(edit rng, last), as_of: last.date() }
  text = model.archive_text(releases)

  var lines = text.lines().map(line => copy line.bytes)
  for _ in 0..20 {
    later = Release { ..last, month: last.month + rng.below(3), day: last.day + 1 }
    lines.insert(1 + rng.below(lines.size), samples.any_row_dated(edit rng, later.date()))
  }

  expect Trial.of_bytes([lines.join("\n".bytes)], options).agreed_answers()
    == Trial.of([text], options).agreed_answers()
}

test "--base keeps the editions on one base year" with scenarios {
  with_tool(() => {
    expect run_command("known editions.csv --base 2015")
      == printed(run_command("known editions.csv --series output --as-of 2024-05-15").stdout)
  })
}

test "an edition that --base leaves out is sheared like a skipped one" with scenarios {
  with_tool(() => {
    write_file(
      "e.csv",
      """
        series,edition,base,2024-01,2024-02,2024-03,2024-04
        output,2024-02-15,2015,1000,,,
        output,2024-03-15,2015,1004,1010,,
        output,2024-05-15,2020,,,510,
        output,2024-06-14,2015,1003,1016,1020,
        output,2024-07-15,2015,1003,1016,1021,1030

        """,
    )
    expect run_command("shear e.csv --base 2015 --as-of 2024-06-14") == printed("""
      series,edition,base,period,1,2,3,4,5
      output,2024-02-15,2015,,,,,,
      output,2024-03-15,2015,,,,,,
      output,2024-06-14,2015,,,,,,
      output,,,2024-01,1000,1004,,,1003
      output,,,2024-02,1010,,,1016,
      output,,,2024-03,,,1020,,

      """)
  })
}

test "a row that --series or --base leaves out still needs the header's cells" with scenarios {
  run_together = """
    series,edition,base,2024-01,2024-02
    a,2024-02-15,,10,
    b,2024-02-15,,20,a,2024-03-15,,11,12

    """
  cut_short = """
    series,edition,base,2024-01,2024-02
    a,2024-02-15,2015,10,
    a,2024-03-15,2015,11,12
    a,2024-04-15,2020,20

    """
  with_tool(() => {
    expect run_command("known - --series a", input: run_together)
      == refused(1, "-:3: the row has 9 cells, but the header has 5")
    expect run_command("report - --base 2015", input: cut_short)
      == refused(1, "-:4: the row has 4 cells, but the header has 5")
  })
}

test "a row that's left out may have bad figures, and a later one any cells" with scenarios {
  table = """
    series,edition,base,2024-01,2024-02
    a,2024-02-15,,10,
    b,2024-02-15,,"1,000",
    a,2024-03-15,,11,12
    b,2024-03-15,,2.5,x
    b,2024-04-15,,1,2,3
    a,2024-04-15,,13

    """
  with_tool(() => {
    expect run_command("known - --series a --as-of 2024-03-31", input: table) == printed("""
      series,period,figure,edition,base,age
      a,2024-01,11,2024-03-15,,2
      a,2024-02,12,2024-03-15,,1

      """)
  })
}

test "in a row that's left out, a quote that's never closed only matters before a comma"
    with scenarios {
  with_tool(() => {
    write_file(
      "e.csv",
      """
        series,edition,base,2024-01,2024-02
        a,2024-02-15,,10,
        b,2024-02-15,,20,"21
        b,2024-03-15,,"20,21

        """,
    )
    expect run_command("known e.csv --series a") == refused(1, "e.csv:4: a quote isn't closed")
  })
}

test "a row with too many or too few cells is refused, unless it's after --as-of" (seed: u64) {
  var rng = random.new(seed)
  releases = model.any_archive(edit rng)
  text = model.archive_text(releases)
  for _ in 0..5 {
    options = any_options(edit rng, releases[rng.below(releases.size)])
    extra = Release { ..releases[rng.below(releases.size)], name: "z", base: 1999 }
    count = model.periods + [0, 0, -1, 1, -model.periods, rng.below(99)][rng.below(6)]
    var row = concat(["{extra.name},{extra.date()},1999"])
    for _ in 0..count { row.extend(concat([",", samples.any_cell(edit rng)])) }

    var lines = text.lines().map(line => copy line.bytes)
    at = 1 + rng.below(lines.size)
    lines.insert(at, row)
    ending = ["\n", "\r\n"][rng.below(2)]
    answer = Trial.of_bytes([lines.join(ending.bytes)], options).answer(:known)
    is_late = extra.date() > (options.as_of else "9999")
    if count != model.periods and not is_late {
      expect answer.starts_with("in0:{at + 1}: ")
    } else if model.chosen([extra], options).is_empty() {
      expect answer == model.known(model.chosen(releases, options))
    }
  }
}
