// Tests of the command line, and the helpers that run the real main on a simulated machine. The
// tests of what the commands read and print are in src/tests, with a file for each subject.
import server/scenarios { CommandResult, run_command }

// April's edition of output is skipped, and June's is on a new base.
pub const editions = """
  series,edition,base,2024-01,2024-02,2024-03,2024-04,2024-05
  output,2024-02-15,2015,1000,,,,
  output,2024-03-15,2015,1004,1010,,,
  output,2024-05-15,2015,1003,1016,1020,1030,
  output,2024-06-14,2020,903,914,918,927,936
  "trade, net",2024-03-08,,-5,,,,
  "trade, net",2024-04-09,,0,7,,,

  """

pub const sheared = """
  series,edition,base,period,1,2,3,4,5
  output,2024-02-15,2015,,,,,,
  output,2024-03-15,2015,,,,,,
  output,2024-05-15,2015,,,,,,
  output,2024-06-14,2020,,,,,,
  output,,,2024-01,1000,1004,,1003,903
  output,,,2024-02,1010,,1016,914,
  output,,,2024-03,,1020,918,,
  output,,,2024-04,1030,927,,,
  output,,,2024-05,936,,,,
  "trade, net",2024-03-08,,,,,,,
  "trade, net",2024-04-09,,,,,,,
  "trade, net",,,2024-01,,-5,0,,
  "trade, net",,,2024-02,,7,,,
  "trade, net",,,2024-03,,,,,
  "trade, net",,,2024-04,,,,,
  "trade, net",,,2024-05,,,,,

  """

pub fn with_tool(scene: fn()) {
  scenarios.run(main, autostart: false, files: [("editions.csv", editions)], scene)
}

pub fn printed(stdout: Str) -> CommandResult { CommandResult { stdout } }

pub fn refused(exit_code: u8, message: Str) -> CommandResult {
  CommandResult { exit_code, stderr: "triangles: {message}\n" }
}

test "a mistake has an exit code and a message, and nothing is printed" with scenarios {
  with_tool(() => {
    expect run_command("shear -", input: "{editions}jobs,2024-02-01,,1,2\n")
      == refused(1, "-:8: the row has 5 cells, but the header has 8")
    expect run_command("shear editions.csv x") == refused(2, "\"x\": no such file or folder")
    expect run_command("shear").exit_code == 2
  })
}

test "an option that's given twice is a wrong command line" with scenarios {
  (command, option, first, second) = each(
    ("known", "--series", "a", "b"),
    ("shear", "--series", "a", "b"),
    ("known", "--as-of", "2024-02-15", "2024-03-15"),
    ("shear", "--base", "2015", "2020"),
    ("report", "--series", "a", "b"),
    ("report", "--max-age", "12", "2"),
    ("report", "--significance", "0.05", "0.5"),
    ("growth", "--significance", "0.05", "0.5"),
    ("growth", "--lag", "12", "1"),
    ("growth", "--after", "3", "1"),
  )
  again = option + each(" ", "=") + each(first, second)
  two_series = "series,edition,base,2024-01\na,2024-02-15,2015,1\nb,2024-02-15,2020,2\n"
  with_tool(() => {
    expect run_command("{command} - {again}", input: two_series).exit_code == 0
    result = run_command("{command} - {option} {first} {again}", input: two_series)
    expect (result.exit_code, result.stdout) == (2, "")
    expect result.stderr.contains("{option} was given twice")
  })
}

test "a flag can't be given twice either" with scenarios {
  flag = each("--detail", "--carry")
  with_tool(() => {
    result = run_command("growth editions.csv {flag} {flag}")
    expect (result.exit_code, result.stdout) == (2, "")
    expect result.stderr.contains("{flag} was given twice")
  })
}

test "`flags` has every option that takes no value" with scenarios {
  with_tool(() => {
    var found = List<Text>()
    for command in ["report", "growth", "known", "shear", "unshear"] {
      for line in run_command("{command} --help").stdout.lines() {
        usage = line.trim().cut_text("  ").0
        if usage.starts_with("--") and not usage.contains(" ") { found.push(usage) }
      }
    }

    expect found == flags.map(flag => "{flag}")
  })
}

test "only growth takes --carry, and with no value" with scenarios {
  line =
    each("report --carry", "known --carry", "shear --carry", "unshear --carry", "growth --carry=1")
  with_tool(() => {
    result = run_command("{line} editions.csv")
    expect (result.exit_code, result.stdout) == (2, "")
    expect result.stderr.contains("carry")
  })
}

test "a --lag or an --after below 1 is a wrong command line" with scenarios {
  (option, months) = (each("--lag", "--after"), each(0, -1))
  with_tool(() => {
    result = run_command("growth editions.csv {option} {months}")
    expect (result.exit_code, result.stdout) == (2, "")
    expect result.stderr.contains(option)
  })
}

test "growth takes the same significances as report" with scenarios {
  (value, exit_code) = each((".5", 0), ("1e-8", 0), ("0", 2), ("1", 2), ("5%", 2), ("nan", 2))
  with_tool(() => {
    for command in ["report", "growth", "growth --detail"] {
      expect run_command("{command} editions.csv --significance {value}").exit_code == exit_code
    }
  })
}
