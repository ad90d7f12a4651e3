import ./grid { blank }
import ./sheets { Input }

fn series_of(files: [Str]) -> Series {
  inputs = files.map(text => Input { name: "in", bytes: concat(["series,edition,base,", text]) })
  var entries = List<Entry>()
  for input in inputs {
    for row in sheets.read(:editions, input) { entries.push(Entry.parse(row)) }
  }

  Series.read(entries)
}

test "editions from several files, in any order, make one grid" {
  series = series_of(["2024-02,2024-03\na,2024-04-30,,21,30", "2024-01\na,2024-02-01,,10"])
  expect series.schedule.editions().map(each => "{each.date}") == ["2024-02-01", "2024-04-30"]
  expect series.grid.cells == [10, blank, blank, blank, blank, blank, blank, 21, 30]
}

fn refusal(rows: Str) -> Text {
  series_of(["2024-01\n{rows}"]).name catch e { e.message }
}

test "an edition's labels are checked" {
  expect refusal("a,2024-02-30,,1")
    == "in:2: the edition '2024-02-30' isn't a date such as 2024-02-15"
  expect refusal("a,2024-02-15,20,1") == "in:2: the base '20' isn't a year such as 2020"
}

test "editions that conflict are refused" {
  expect refusal("a,2024-02-01,,1\na,2024-02-28,,2")
    == "in:3: 'a' has two editions in 2024-02 (see in:2)"
  expect refusal("a,2024-02-15,2020,1\na,2024-03-15,,2")
    == "in:3: 'a' needs a base year in every edition or in none (see in:2)"
}
