// These tests run the real main on a simulated machine.
import sim
import tasks
import server/scenarios { CommandResult, run_command, write_file }

// April's edition of output is skipped, and June's is on a new base.
pub const editions = """
  series,edition,base,2024-01,2024-02,2024-03,2024-04,2024-05
  output,2024-02-15,2015,1000,,,,
  output,2024-03-15,2015,1004,1010,,,
  output,2024-05-15,2015,1003,1016,1020,1030,
  output,2024-06-14,2020,903,914,918,927,936
  "trade, net",2024-03-08,,-5,,,,
  "trade, net",2024-04-09,,0,7,,,

  """

pub const sheared = """
  series,edition,base,period,1,2,3,4,5
  output,2024-02-15,2015,,,,,,
  output,2024-03-15,2015,,,,,,
  output,2024-05-15,2015,,,,,,
  output,2024-06-14,2020,,,,,,
  output,,,2024-01,1000,1004,,1003,903
  output,,,2024-02,1010,,1016,914,
  output,,,2024-03,,1020,918,,
  output,,,2024-04,1030,927,,,
  output,,,2024-05,936,,,,
  "trade, net",2024-03-08,,,,,,,
  "trade, net",2024-04-09,,,,,,,
  "trade, net",,,2024-01,,-5,0,,
  "trade, net",,,2024-02,,7,,,
  "trade, net",,,2024-03,,,,,
  "trade, net",,,2024-04,,,,,
  "trade, net",,,2024-05,,,,,

  """

pub fn with_tool(scene: fn()) {
  scenarios.run(main, autostart: false, files: [("editions.csv", editions)], scene)
}

pub fn printed(stdout: Str) -> CommandResult { CommandResult { stdout } }

pub fn refused(exit_code: u8, message: Str) -> CommandResult {
  CommandResult { exit_code, stderr: "triangles: {message}\n" }
}

test "a mistake has an exit code and a message, and nothing is printed" with scenarios {
  with_tool(() => {
    expect run_command("shear -", input: "{editions}jobs,2024-02-01,,1,2\n")
      == refused(1, "-:8: the row has 5 cells, but the header has 8")
    expect run_command("shear editions.csv x") == refused(2, "\"x\": no such file or folder")
    expect run_command("shear").exit_code == 2
  })
}

test "an option that's given twice is a wrong command line" with scenarios {
  (command, option, first, second) = each(
    ("known", "--series", "a", "b"),
    ("shear", "--series", "a", "b"),
    ("known", "--as-of", "2024-02-15", "2024-03-15"),
    ("shear", "--base", "2015", "2020"),
    ("report", "--series", "a", "b"),
    ("report", "--max-age", "12", "2"),
    ("report", "--significance", "0.05", "0.5"),
    ("growth", "--significance", "0.05", "0.5"),
    ("growth", "--lag", "12", "1"),
    ("growth", "--after", "3", "1"),
  )
  again = option + each(" ", "=") + each(first, second)
  two_series = "series,edition,base,2024-01\na,2024-02-15,2015,1\nb,2024-02-15,2020,2\n"
  with_tool(() => {
    expect run_command("{command} - {again}", input: two_series).exit_code == 0
    result = run_command("{command} - {option} {first} {again}", input: two_series)
    expect (result.exit_code, result.stdout) == (2, "")
    expect result.stderr.contains("{option} was given twice")
  })
}

test "a flag can't be given twice either" with scenarios {
  flag = each("--detail", "--carry")
  with_tool(() => {
    result = run_command("growth editions.csv {flag} {flag}")
    expect (result.exit_code, result.stdout) == (2, "")
    expect result.stderr.contains("{flag} was given twice")
  })
}

test "only growth takes --carry, and with no value" with scenarios {
  line =
    each("report --carry", "known --carry", "shear --carry", "unshear --carry", "growth --carry=1")
  with_tool(() => {
    result = run_command("{line} editions.csv")
    expect (result.exit_code, result.stdout) == (2, "")
    expect result.stderr.contains("carry")
  })
}

test "a --lag or an --after below 1 is a wrong command line" with scenarios {
  (option, months) = (each("--lag", "--after"), each(0, -1))
  with_tool(() => {
    result = run_command("growth editions.csv {option} {months}")
    expect (result.exit_code, result.stdout) == (2, "")
    expect result.stderr.contains(option)
  })
}

test "growth takes the same significances as report" with scenarios {
  (value, exit_code) = each((".5", 0), ("1e-8", 0), ("0", 2), ("1", 2), ("5%", 2), ("nan", 2))
  with_tool(() => {
    for command in ["report", "growth", "growth --detail"] {
      expect run_command("{command} editions.csv --significance {value}").exit_code == exit_code
    }
  })
}

test "growth only finds rates in press releases with --carry" with scenarios {
  table = """
    series,edition,base,2023-01,2023-02,2023-03,2023-04,2023-05,2023-06,2023-07,2023-08,2023-09,2023-10,2023-11,2023-12,2024-01,2024-02,2024-03,2024-04,2024-05,2024-06
    output,2024-02-15,2015,1000,1000,1250,1250,1000,1000,1000,1000,1000,1000,1000,1000,1020,,,,,
    output,2024-03-15,2015,,,,,,,,,,,,,1025,1030,,,,
    output,2024-04-15,2015,,,,,,,,,,,,,,1010,1300,,,
    output,2024-05-15,2015,,,,,,,,,,,,,,,1290,1275,,
    output,2024-06-14,2015,,,,,,,,,,,,,,,,1275,1040,
    output,2024-07-15,2015,,,,,,,,,,,,,,,,,1040,1050

    """
  with_tool(() => {
    expect run_command("growth - --carry --detail", input: table) == printed("""
      series,period,first_edition,first_rate,later_edition,later_rate,revision,status
      output,2024-01,2024-02-15,2.00,2024-05-15,2.50,0.50,compared
      output,2024-02,2024-03-15,3.00,2024-06-14,1.00,-2.00,compared
      output,2024-03,2024-04-15,4.00,2024-07-15,3.20,-0.80,compared
      output,2024-04,2024-05-15,2.00,,,,pending
      output,2024-05,2024-06-14,4.00,,,,pending
      output,2024-06,2024-07-15,5.00,,,,pending

      """)
    expect run_command("growth - --detail", input: table) == printed("""
      series,period,first_edition,first_rate,later_edition,later_rate,revision,status
      output,2024-01,2024-02-15,2.00,2024-05-15,,,no_rate
      output,2024-02,2024-03-15,,2024-06-14,,,no_rate
      output,2024-03,2024-04-15,,2024-07-15,,,no_rate
      output,2024-04,2024-05-15,,,,,pending
      output,2024-05,2024-06-14,,,,,pending
      output,2024-06,2024-07-15,,,,,pending

      """)
  })
}

test "growth --carry sums up the rates that it carried figures for" with scenarios {
  table = """
    series,edition,base,2024-01,2024-02,2024-03,2024-04,2024-05,2024-06,2024-07
    up,2024-03-15,,1000,1000,,,,,
    up,2024-04-15,,,1010,1010,,,,
    up,2024-05-15,,,,1020,1020,,,
    up,2024-06-15,,,,,1030,1030,,
    up,2024-07-15,,,,,,1040,1040,
    up,2024-08-15,,,,,,,1050,1050
    up,2024-09-15,,,,,,,,1060
    steady,2024-03-15,,100,102,,,,,
    steady,2024-04-15,,,,105,,,,
    steady,2024-05-15,,,,,104,,,

    """
  with_tool(() => {
    expect run_command("growth - --carry --lag 1 --after 1", input: table) == printed("""
      series,compared,pending,rebased,no_rate,up,down,reversed,mean,mean_size,p,lean
      up,6,0,0,0,6,0,0,0.98,0.98,0.031250,low
      steady,2,1,0,0,0,0,0,0.00,0.00,,

      """)
  })
}

test "--carry takes the last figure that was printed, however old, and no later one"
    with scenarios {
  table = """
    series,edition,base,2024-01,2024-02
    zero,2024-02-15,,100,
    zero,2024-03-15,,0,110
    zero,2024-04-15,,,120
    gap,2024-03-15,,200,210
    gap,2026-06-15,,168,
    late,2024-03-15,,,110
    late,2024-04-15,,100,
    empty,2024-03-15,,400,404
    empty,2024-04-15,,NA,NA

    """
  with_tool(() => {
    expect run_command("growth - --carry --lag 1 --after 1 --detail", input: table) == printed("""
      series,period,first_edition,first_rate,later_edition,later_rate,revision,status
      zero,2024-01,2024-02-15,,2024-03-15,,,no_rate
      zero,2024-02,2024-03-15,,2024-04-15,,,no_rate
      gap,2024-02,2024-03-15,5.00,2026-06-15,25.00,20.00,compared
      late,2024-02,2024-03-15,,2024-04-15,10.00,,no_rate
      empty,2024-02,2024-03-15,1.00,2024-04-15,1.00,0.00,compared

      """)
  })
}

test "--carry fills in the periods that a file has no column for" with scenarios {
  with_tool(() => {
    write_file("june.csv", "series,edition,base,2024-01,2024-02\njobs,2024-06-07,,250,999\n")
    write_file("may.csv", "series,edition,base,2024-03,2024-04\njobs,2024-05-08,,530,540\n")
    write_file("april.csv", "series,edition,base,2024-02,2024-03\njobs,2024-04-08,,408,520\n")
    write_file(
      "march.csv",
      "series,edition,base,2023-12,2024-01,2024-02\njobs,2024-03-08,,400,500,404\n",
    )
    options = "--carry --lag 2 --after 2 --as-of 2024-05-31 --detail"
    expect run_command("growth june.csv may.csv april.csv march.csv {options}") == printed("""
      series,period,first_edition,first_rate,later_edition,later_rate,revision,status
      jobs,2024-02,2024-03-08,1.00,2024-05-08,2.00,1.00,compared
      jobs,2024-03,2024-04-08,4.00,,,,pending
      jobs,2024-04,2024-05-08,32.35,,,,pending

      """)
  })
}

test "--carry takes no figure from another base year" with scenarios {
  table = """
    series,edition,base,2024-01,2024-02
    mixed,2024-02-15,2015,1000,
    mixed,2024-03-15,2020,,505
    mixed,2024-04-15,2020,500,
    rebased,2024-03-15,2015,1000,1010
    rebased,2024-04-15,2020,,505
    back,2024-01-15,2015,1000,
    back,2024-02-15,2020,,
    back,2024-03-15,2015,,1010
    replaced,2024-01-15,2015,1000,
    replaced,2024-02-15,2020,500,
    replaced,2024-03-15,2015,,1010
    reprinted,2024-01-15,2015,1000,
    reprinted,2024-02-15,2020,1000,
    reprinted,2024-03-15,2020,,1010

    """
  with_tool(() => {
    expect run_command("growth - --carry --lag 1 --after 1 --detail", input: table) == printed("""
      series,period,first_edition,first_rate,later_edition,later_rate,revision,status
      mixed,2024-01,2024-02-15,,2024-03-15,,,rebased
      mixed,2024-02,2024-03-15,,2024-04-15,1.00,,no_rate
      rebased,2024-02,2024-03-15,1.00,2024-04-15,,,rebased
      back,2024-01,2024-01-15,,2024-02-15,,,rebased
      back,2024-02,2024-03-15,1.00,,,,pending
      replaced,2024-01,2024-01-15,,2024-02-15,,,rebased
      replaced,2024-02,2024-03-15,,,,,pending
      reprinted,2024-01,2024-01-15,,2024-02-15,,,rebased
      reprinted,2024-02,2024-03-15,1.00,,,,pending

      """)
  })
}

test "--carry takes no forecast, unless it was reprinted once its month had come" with scenarios {
  table = """
    series,edition,base,2024-01,2024-02,2024-03
    dropped,2024-01-25,,100,200,
    dropped,2024-03-25,,,,210
    reprinted,2024-01-25,,100,200,300
    reprinted,2024-02-25,,100,200,301
    reprinted,2024-03-25,,,,210

    """
  with_tool(() => {
    expect run_command("growth - --carry --lag 1 --after 1 --detail", input: table) == printed("""
      series,period,first_edition,first_rate,later_edition,later_rate,revision,status
      dropped,2024-01,2024-01-25,,2024-03-25,,,no_rate
      dropped,2024-03,2024-03-25,,,,,pending
      reprinted,2024-01,2024-01-25,,2024-02-25,,,no_rate
      reprinted,2024-02,2024-02-25,100.00,2024-03-25,100.00,0.00,compared
      reprinted,2024-03,2024-03-25,5.00,,,,pending

      """)
  })
}
