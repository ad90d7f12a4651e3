// `shear`, `unshear` and the round trip through both.
import random
import server/scenarios { run_command, write_file }
import ../calendar
import ../main { editions, printed, refused, sheared, with_tool }
import ../model
import ../samples
import ../sheared_table { cells_per_part }
import ./trials { Trial, is_table }

test "shear lines the figures up by age" with scenarios {
  with_tool(() => {
    expect run_command("shear editions.csv") == printed(sheared)
    expect run_command("shear -", input: editions) == printed(sheared)
  })
}

test "unshear restores the editions" with scenarios {
  with_tool(() => {
    expect run_command("unshear -", input: sheared) == printed(editions)
  })
}

test "unshear joins files that have different ages, with their rows in any order" with scenarios {
  with_tool(() => {
    write_file(
      "a.csv",
      """
        series,edition,base,period,-1,0,1
        orders,2024-01-25,,,,,
        orders,2024-02-25,,,,,
        orders,,,2024-01,,100,102
        orders,,,2024-02,108,9223372036854775807,

        """,
    )
    write_file(
      "b.csv",
      """
        series,edition,base,period,2
        "trade, net",,,2024-03,-5
        "trade, net",2024-05-08,2020,,

        """,
    )
    expect run_command("unshear a.csv b.csv") == printed("""
      series,edition,base,2024-01,2024-02,2024-03
      orders,2024-01-25,,100,108,
      orders,2024-02-25,,102,9223372036854775807,
      "trade, net",2024-05-08,2020,,,-5

      """)
  })
}

test "a file that's sheared and unsheared is the same, byte for byte" (seed: u64) {
  var rng = random.new(seed)
  original = model.archive_text(model.any_archive(edit rng))
  by_age = Trial.of([original]).agreed_answer(:shear)
  expect Trial.of([by_age]).agreed_answer(:unshear) == original
}

test "series that were sheared apart, each with its own ages, come back as one table" (seed: u64) {
  var rng = random.new(seed), by_age = List<Text>()
  releases = model.any_archive(edit rng)
  for series in releases.chunks_by(release => release.name) {
    by_age.push(Trial.of([model.archive_text(series)]).agreed_answer(:shear))
  }

  expect Trial.of(by_age).agreed_answer(:unshear) == model.archive_text(releases)
}

fn month_after_may_1981(months: Int) -> Text { calendar.month_text(1981 * 12 + 4 + months) }

test "a series of 513 months, which is written in two parts, has a row for each" {
  var top = "series,edition,base", row = "prices,2024-02-15,2015"
  var header = "series,edition,base,period", rows = "prices,2024-02-15,2015,{",".repeat(513)}\n"
  for period in 0..513 {
    (month, figure) = (month_after_may_1981(period), 100 + period)
    top.add(",{month}")
    row.add(",{figure}")
    header.add(",{period + 1}")
    rows.add("prices,,,{month}{",".repeat(513 - period)}{figure}{",".repeat(period)}\n")
  }

  expect Trial.of(["{top}\n{row}\n"]).answer(:shear) == "{header}\n{rows}"
}

test "series that are written in several parts come back whole" (seed: u64) {
  var rng = random.new(seed), original = "series,edition,base"
  periods = 64 * (9 + rng.below(10)) + [-1, 0, 1, rng.below(64)][rng.below(4)]
  expect periods * (periods - 64) > cells_per_part  // So there is more than one part.

  for period in 0..periods { original.add(",{month_after_may_1981(period)}") }
  for name in ["a", "b"] {
    for month in [rng.below(periods), periods + rng.below(3), periods + 3 + rng.below(100)] {
      original.add("\n{name},{month_after_may_1981(month)}-15,")
      for period in 0..periods {
        original.add(if period >= month or rng.below(9) == 0 { "," } else { ",{rng.below(999)}" })
      }
    }
  }

  by_age = Trial.of(["{original}\n"]).answer(:shear)
  expect Trial.of([by_age]).answer(:unshear) == "{original}\n"
}

table BadRow     | text: Str                       | message: Str {
  skipped_month  | "output,,,2023-12,,,,1,"        | "the figure of age 4 is from a month that has no edition"
  after_the_last | "output,,,2024-06,1,,,,"        | "the figure of age 1 is from a month that has no edition"
  no_editions    | "jobs,,,2024-01,1,,,,"          | "the figure of age 1 is from a month that has no edition"
  repeated       | "output,,,2024-05,937,,,,"      | "the period already has a row (see -:10)"
  no_period      | "output,2024-07-15,2020,,1,,,," | "a row with figures needs a period"
  mixed          | "output,,2020,2023-12,,,,,"     | "a period's row can't have an edition or a base"
  not_a_month    | "output,,,May,,,,,"             | "the period 'May' isn't a month such as 2024-01"
}

test "unshear refuses a row that it would have to drop" with scenarios {
  bad = each(BadRow.all)
  with_tool(() => {
    expect run_command("unshear -", input: sheared + bad.text) == refused(1, "-:18: {bad.message}")
  })
}

test "unshear refuses a skipped month's figure within a run of equal ones" with scenarios {
  reprinted = """
    series,edition,base,period,1,2,3,4
    jobs,2024-02-08,,,,,,
    jobs,2024-03-08,,,,,,
    jobs,2024-05-08,,,,,,
    jobs,,,2024-01,150,150,150,150
    jobs,,,2024-02,160,,,

    """
  with_tool(() => {
    expect run_command("unshear -", input: reprinted)
      == refused(1, "-:5: the figure of age 3 is from a month that has no edition")
  })
}

// The runs of equal figures overlap in any way, and often just one passes through the missing
// month.
test "unshear refuses a table exactly when a figure has no edition" (seed: u64) {
  var rng = random.new(seed)
  for _ in 0..10 {
    ages = [4, 12, 12, 40, 600][rng.below(5)]
    (missing, periods) = (rng.below(ages + 4), 1 + rng.below(4))
    var sheet = "series,edition,base,period", is_stray = false
    for age in 0..ages { sheet.add(",{age}") }
    for month in 0..ages + 4 {
      if month != missing {
        sheet.add("\na,{month_after_may_1981(month)}-15,,{",".repeat(ages)}")
      }
    }

    for period in 0..periods {
      var cells = List<Text>.filled(ages, ",")
      for _ in 0..1 + rng.below(2) {
        cells[rng.below(ages)..].first_items(1 + rng.below(ages)).fill(",{rng.below(2)}")
      }

      if (cells.get(missing - period) else ",") != "," { is_stray = true }
      sheet.add("\na,,,{month_after_may_1981(period)}{cells.join("")}")
    }

    var trial = Trial.of(samples.rearranged(edit rng, sheet))
    trial.block_bytes = [50, 50_000][rng.below(2)]
    answer = trial.answer(:unshear)
    expect answer.ends_with("is from a month that has no edition") == is_stray
    expect is_table(answer) == not is_stray
  }
}
