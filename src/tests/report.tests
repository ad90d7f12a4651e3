// The revisions that `report` counts, and the leans that it finds.
import random
import server/scenarios { run_command, write_file }
import ../main { printed, with_tool }
import ../model { Options, Release }
import ./trials { Trial, any_options }

test "report gives the revisions by age, and leaves out the change of base" with scenarios {
  with_tool(() => {
    expect run_command("report editions.csv --max-age 3") == printed("""
      output: 4 editions, 2024-02-15 to 2024-06-14
        Skipped: 2024-04
        Base year: 2015, 2020 from 2024-06-14
        age            compared  up  down  median   mean  mean size  relative
        2                     1   1     0   +4.00  +4.00       4.00     0.40%
        3                     1   1     0   +6.00  +6.00       6.00     0.59%
        over 3                1   0     1   -1.00  -1.00       1.00     0.10%
        first to last         2   2     0   +4.50  +4.50       4.50     0.45%
        First estimates show no clear lean: 2 revised up, 0 down, p = 0.5000.

      trade, net: 2 editions, 2024-03-08 to 2024-04-09
        age            compared  up  down  median   mean  mean size  relative
        3                     1   1     0   +5.00  +5.00       5.00   100.00%
        first to last         1   1     0   +5.00  +5.00       5.00   100.00%
        First estimates show no clear lean: 1 revised up, 0 down, p = 1.0000.

      First estimates lean in 0 of 2 series, at p <= 0.05.

      """)
  })
}

test "figures on one base are compared across an edition on another that left them blank"
    with scenarios {
  table = """
    series,edition,base,2024-01,2024-02,2024-03
    output,2024-02-15,2015,1000,,
    output,2024-03-15,2015,1004,1010,
    output,2024-05-15,2020,,,510
    output,2024-06-14,2015,1003,1016,1020

    """
  with_tool(() => {
    write_file("e.csv", table)
    expect run_command("report e.csv --max-age 3") == printed("""
      output: 4 editions, 2024-02-15 to 2024-06-14
        Skipped: 2024-04
        Base year: 2015, 2020 from 2024-05-15, 2015 from 2024-06-14
        age            compared  up  down  median   mean  mean size  relative
        2                     1   1     0   +4.00  +4.00       4.00     0.40%
        over 3                2   1     1   +2.50  +2.50       3.50     0.35%
        first to last         2   2     0   +4.50  +4.50       4.50     0.45%
        First estimates show no clear lean: 2 revised up, 0 down, p = 0.5000.

      First estimates lean in 0 of 1 series, at p <= 0.05.

      """)
  })
}

test "one edition has nothing to compare" with scenarios {
  with_tool(() => {
    expect run_command("report editions.csv --as-of 2024-02-15").stdout.starts_with("""
      output: 1 edition, 2024-02-15 to 2024-02-15
        Base year: 2015
        No first estimate has a later figure to compare with.
      """)
  })
}

test "report ends with the series that lean" with scenarios {
  with_tool(() => {
    expect run_command("report editions.csv --significance 0.5").stdout.ends_with("""
      First estimates lean in 1 of 2 series, at p <= 0.5.
        series  lean  up  down   sign test
        output   low   2     0  p = 0.5000

      """)
    expect run_command("report editions.csv --significance 5").exit_code == 2
  })
}

test "a stray figure for a future period doesn't hide a lean" with scenarios {
  stray = """
    series,edition,base,2024-01,2024-02,2024-03,2024-04,2024-05,2024-06,2024-07,2024-08,2024-09
    output,2024-02-15,,100,,,,,,,,0
    output,2024-03-15,,101,100,,,,,,,
    output,2024-04-15,,101,101,100,,,,,,
    output,2024-05-15,,101,101,101,100,,,,,
    output,2024-06-15,,101,101,101,101,100,,,,
    output,2024-07-15,,101,101,101,101,101,100,,,
    output,2024-08-15,,101,101,101,101,101,101,100,,

    """
  with_tool(() => {
    expect run_command("report - --max-age 2", input: stray) == printed("""
      output: 7 editions, 2024-02-15 to 2024-08-15
        age            compared  up  down  median   mean  mean size  relative
        2                     6   6     0   +1.00  +1.00       1.00     1.00%
        over 2               15   0     0    0.00   0.00       0.00     0.00%
        first to last         6   6     0   +1.00  +1.00       1.00     1.00%
        First estimates LEAN LOW: 6 revised up, 0 down, p = 0.0313.

      First estimates lean in 1 of 1 series, at p <= 0.05.
        series  lean  up  down   sign test
        output   low   6     0  p = 0.0313

      """)
  })
}

test "a forecast is revised by age, but the first estimate is that of its own month"
    with scenarios {
  forecasts = """
    series,edition,base,2024-01,2024-02,2024-03,2024-04
    orders,2024-01-25,,100,108,,
    orders,2024-02-25,,102,100,106,
    orders,2024-03-25,,103,104,100,109

    """
  with_tool(() => {
    expect run_command("report -", input: forecasts) == printed("""
      orders: 3 editions, 2024-01-25 to 2024-03-25
        age            compared  up  down  median   mean  mean size  relative
        0                     2   0     2   -7.00  -7.00       7.00     6.54%
        1                     2   2     0   +3.00  +3.00       3.00     3.00%
        2                     1   1     0   +1.00  +1.00       1.00     0.98%
        first to last         2   2     0   +3.50  +3.50       3.50     3.50%
        First estimates show no clear lean: 2 revised up, 0 down, p = 0.5000.

      First estimates lean in 0 of 1 series, at p <= 0.05.

      """)
  })
}

// The report's words, without its rows by age.
fn on_first_estimates(releases: [Release], options: Options) -> List<Text> {
  report =
    Trial.of([model.archive_text(releases)], options).agreed_answers(significance: 0.5).report
  report.lines()
    .map(line => line.words().list().join(" "))
    .filter(line => not line.starts_with("age ") and line.cut(' ').0.to_int() is none)
}

test "figures for future periods never affect `first to last` or the lean" (seed: u64) {
  var rng = random.new(seed)
  releases = model.any_archive(edit rng)
  options = any_options(edit rng, releases[rng.below(releases.size)])
  rarity = [1, 3, 40][rng.below(3)]
  var with_future = copy releases, without = copy releases
  for index, release in releases {
    for period in release.month + 1..model.periods {
      if rng.below(rarity) == 0 { with_future[index].figures[period] = rng.below(2) }
      without[index].figures[period] = none
    }
  }

  expect on_first_estimates(with_future, options) == on_first_estimates(without, options)
}
