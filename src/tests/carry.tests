// The figures that `growth --carry` takes from earlier editions.
import random
import server/scenarios { run_command, write_file }
import ../main { printed, with_tool }
import ../model { Options }
import ../studies { Design }
import ./growth { any_design, any_layout, any_releases, details_of }

test "growth only finds rates in press releases with --carry" with scenarios {
  table = """
    series,edition,base,2023-01,2023-02,2023-03,2023-04,2023-05,2023-06,2023-07,2023-08,2023-09,2023-10,2023-11,2023-12,2024-01,2024-02,2024-03,2024-04,2024-05,2024-06
    output,2024-02-15,2015,1000,1000,1250,1250,1000,1000,1000,1000,1000,1000,1000,1000,1020,,,,,
    output,2024-03-15,2015,,,,,,,,,,,,,1025,1030,,,,
    output,2024-04-15,2015,,,,,,,,,,,,,,1010,1300,,,
    output,2024-05-15,2015,,,,,,,,,,,,,,,1290,1275,,
    output,2024-06-14,2015,,,,,,,,,,,,,,,,1275,1040,
    output,2024-07-15,2015,,,,,,,,,,,,,,,,,1040,1050

    """
  with_tool(() => {
    expect run_command("growth - --carry --detail", input: table) == printed("""
      series,period,first_edition,first_rate,later_edition,later_rate,revision,status
      output,2024-01,2024-02-15,2.00,2024-05-15,2.50,0.50,compared
      output,2024-02,2024-03-15,3.00,2024-06-14,1.00,-2.00,compared
      output,2024-03,2024-04-15,4.00,2024-07-15,3.20,-0.80,compared
      output,2024-04,2024-05-15,2.00,,,,pending
      output,2024-05,2024-06-14,4.00,,,,pending
      output,2024-06,2024-07-15,5.00,,,,pending

      """)
    expect run_command("growth - --detail", input: table) == printed("""
      series,period,first_edition,first_rate,later_edition,later_rate,revision,status
      output,2024-01,2024-02-15,2.00,2024-05-15,,,no_rate
      output,2024-02,2024-03-15,,2024-06-14,,,no_rate
      output,2024-03,2024-04-15,,2024-07-15,,,no_rate
      output,2024-04,2024-05-15,,,,,pending
      output,2024-05,2024-06-14,,,,,pending
      output,2024-06,2024-07-15,,,,,pending

      """)
  })
}

test "growth --carry sums up the rates that it carried figures for" with scenarios {
  table = """
    series,edition,base,2024-01,2024-02,2024-03,2024-04,2024-05,2024-06,2024-07
    up,2024-03-15,,1000,1000,,,,,
    up,2024-04-15,,,1010,1010,,,,
    up,2024-05-15,,,,1020,1020,,,
    up,2024-06-15,,,,,1030,1030,,
    up,2024-07-15,,,,,,1040,1040,
    up,2024-08-15,,,,,,,1050,1050
    up,2024-09-15,,,,,,,,1060
    steady,2024-03-15,,100,102,,,,,
    steady,2024-04-15,,,,105,,,,
    steady,2024-05-15,,,,,104,,,

    """
  with_tool(() => {
    expect run_command("growth - --carry --lag 1 --after 1", input: table) == printed("""
      series,compared,pending,rebased,no_rate,up,down,reversed,mean,mean_size,p,lean
      up,6,0,0,0,6,0,0,0.98,0.98,0.031250,low
      steady,2,1,0,0,0,0,0,0.00,0.00,,

      """)
  })
}

test "--carry only fills in rates, and changes no row that has both" (seed: u64) {
  var rng = random.new(seed)
  releases = any_releases(edit rng)
  files = any_layout(edit rng, releases)
  design = Design { lag: 1 + rng.below(3), after: 1 + rng.below(3) }
  without = details_of(files, Options {}, design)
  carried = details_of(files, Options {}, Design { ..design, carry: true })
  rows = carried.lines()
  expect rows.size == without.lines().size
  for index, row in without.lines() {
    (before, now) = (row.split(',').list(), rows[index].split(',').list())
    for column in 0..6 {
      expect now[column] == before[column] or (column is 3 | 5 and before[column] == "")
    }

    if before[3] != "" and before[5] != "" { expect now == before }
  }
}

test "--carry takes the last figure that was printed, however old, and no later one"
    with scenarios {
  table = """
    series,edition,base,2024-01,2024-02
    zero,2024-02-15,,100,
    zero,2024-03-15,,0,110
    zero,2024-04-15,,,120
    gap,2024-03-15,,200,210
    gap,2026-06-15,,168,
    late,2024-03-15,,,110
    late,2024-04-15,,100,
    empty,2024-03-15,,400,404
    empty,2024-04-15,,NA,NA

    """
  with_tool(() => {
    expect run_command("growth - --carry --lag 1 --after 1 --detail", input: table) == printed("""
      series,period,first_edition,first_rate,later_edition,later_rate,revision,status
      zero,2024-01,2024-02-15,,2024-03-15,,,no_rate
      zero,2024-02,2024-03-15,,2024-04-15,,,no_rate
      gap,2024-02,2024-03-15,5.00,2026-06-15,25.00,20.00,compared
      late,2024-02,2024-03-15,,2024-04-15,10.00,,no_rate
      empty,2024-02,2024-03-15,1.00,2024-04-15,1.00,0.00,compared

      """)
  })
}

test "--carry fills in the periods that a file has no column for" with scenarios {
  with_tool(() => {
    write_file("june.csv", "series,edition,base,2024-01,2024-02\njobs,2024-06-07,,250,999\n")
    write_file("may.csv", "series,edition,base,2024-03,2024-04\njobs,2024-05-08,,530,540\n")
    write_file("april.csv", "series,edition,base,2024-02,2024-03\njobs,2024-04-08,,408,520\n")
    write_file(
      "march.csv",
      "series,edition,base,2023-12,2024-01,2024-02\njobs,2024-03-08,,400,500,404\n",
    )
    options = "--carry --lag 2 --after 2 --as-of 2024-05-31 --detail"
    expect run_command("growth june.csv may.csv april.csv march.csv {options}") == printed("""
      series,period,first_edition,first_rate,later_edition,later_rate,revision,status
      jobs,2024-02,2024-03-08,1.00,2024-05-08,2.00,1.00,compared
      jobs,2024-03,2024-04-08,4.00,,,,pending
      jobs,2024-04,2024-05-08,32.35,,,,pending

      """)
  })
}

test "--carry takes no figure from another base year" with scenarios {
  table = """
    series,edition,base,2024-01,2024-02
    mixed,2024-02-15,2015,1000,
    mixed,2024-03-15,2020,,505
    mixed,2024-04-15,2020,500,
    rebased,2024-03-15,2015,1000,1010
    rebased,2024-04-15,2020,,505
    back,2024-01-15,2015,1000,
    back,2024-02-15,2020,,
    back,2024-03-15,2015,,1010
    replaced,2024-01-15,2015,1000,
    replaced,2024-02-15,2020,500,
    replaced,2024-03-15,2015,,1010
    reprinted,2024-01-15,2015,1000,
    reprinted,2024-02-15,2020,1000,
    reprinted,2024-03-15,2020,,1010

    """
  with_tool(() => {
    expect run_command("growth - --carry --lag 1 --after 1 --detail", input: table) == printed("""
      series,period,first_edition,first_rate,later_edition,later_rate,revision,status
      mixed,2024-01,2024-02-15,,2024-03-15,,,rebased
      mixed,2024-02,2024-03-15,,2024-04-15,1.00,,no_rate
      rebased,2024-02,2024-03-15,1.00,2024-04-15,,,rebased
      back,2024-01,2024-01-15,,2024-02-15,,,rebased
      back,2024-02,2024-03-15,1.00,,,,pending
      replaced,2024-01,2024-01-15,,2024-02-15,,,rebased
      replaced,2024-02,2024-03-15,,,,,pending
      reprinted,2024-01,2024-01-15,,2024-02-15,,,rebased
      reprinted,2024-02,2024-03-15,1.00,,,,pending

      """)
  })
}

test "--carry takes no forecast, unless it was reprinted once its month had come" with scenarios {
  table = """
    series,edition,base,2024-01,2024-02,2024-03
    dropped,2024-01-25,,100,200,
    dropped,2024-03-25,,,,210
    reprinted,2024-01-25,,100,200,300
    reprinted,2024-02-25,,100,200,301
    reprinted,2024-03-25,,,,210

    """
  with_tool(() => {
    expect run_command("growth - --carry --lag 1 --after 1 --detail", input: table) == printed("""
      series,period,first_edition,first_rate,later_edition,later_rate,revision,status
      dropped,2024-01,2024-01-25,,2024-03-25,,,no_rate
      dropped,2024-03,2024-03-25,,,,,pending
      reprinted,2024-01,2024-01-25,,2024-02-25,,,no_rate
      reprinted,2024-02,2024-02-25,100.00,2024-03-25,100.00,0.00,compared
      reprinted,2024-03,2024-03-25,5.00,,,,pending

      """)
  })
}

test "no figure is carried from another series" (seed: u64) {
  var rng = random.new(seed)
  releases = model.any_press_archive(edit rng).sorted_by(release => release.month)
  (name, design) = (releases[0].name, any_design(edit rng))
  own = model.chosen(releases, Options { series: name })
  together = details_of([model.archive_text(releases)], Options {}, design)
  alone = details_of([model.archive_text(own)], Options {}, design)
  expect together.lines().filter(row => row.starts_with("{name},")) == alone.lines()[1..]
}
