// The figures that `known` gives.
import server/scenarios { run_command }
import ../main { printed, with_tool }

test "known gives the figures as they stood on a date" with scenarios {
  with_tool(() => {
    expect run_command("known editions.csv --as-of 2024-04-08") == printed("""
      series,period,figure,edition,base,age
      output,2024-01,1004,2024-03-15,2015,2
      output,2024-02,1010,2024-03-15,2015,1
      "trade, net",2024-01,-5,2024-03-08,,2

      """)
  })
}

test "a figure that a later edition leaves out is still known" with scenarios {
  with_tool(() => {
    july = "series,edition,base,2024-06\noutput,2024-07-15,2020,940\n"
    expect run_command("known editions.csv - --series output", input: july).stdout
      .ends_with("output,2024-05,936,2024-06-14,2020,1\noutput,2024-06,940,2024-07-15,2020,1\n")
  })
}
