import ./grid { blank }

// Reads a sheet, and writes it out again.
fn rewritten(kind: Kind, text: [u8]) -> Text {
  input = Input { name: "in", bytes: text }
  lines = read(kind, input).map(row => {
    var cells = List.filled(row.columns.size(), blank)
    row.read_figures(edit cells)
    Line(row.labels, row.columns, cells)
  })

  written(kind, lines)
}

fn written(kind: Kind, lines: [Line]) -> Text {
  var out = List<u8>()
  write(kind, lines, bytes => out.extend(bytes))
  out.utf8_lossy()
}

fn refusal(text: [u8]) -> Text {
  rewritten(:editions, text) catch e { e.message }
}

test "a spreadsheet's byte-order mark, quotes and line endings are understood" {
  expect rewritten(
    :editions,
    "\u{feff}\"series\",edition,base,\"2023-12\",2024-01\r\n\r\n\"a, \"\"b\"\"\", x ,,1,\r\n",
  ) == "series,edition,base,2023-12,2024-01\n\"a, \"\"b\"\"\",x,,1,\n"
}

test "lines are padded to one header" {
  lines = [
    Line(["a", "", "", ""], Span.only(2), [7]),
    Line(["b", "", "", ""], Span.only(-1), [8]),
    Line(["c", "", "", ""], span.empty, []),
  ]
  text = "series,edition,base,period,-1,0,1,2\na,,,,,,,7\nb,,,,8,,,\nc,,,,,,,\n"
  expect written(:sheared, lines) == text
  expect rewritten(:sheared, text) == text
}

const header = "series,edition,base,2024-01,2024-02"

test refusal {
  ""                    => "in:1: the file is empty"
  "series,base"         => "in:1: the header has to begin with series,edition,base"
  "{header},March"      => "in:1: the heading 'March' isn't a month such as 2024-01"
  "{header},2024-04"    => "in:1: the heading '2024-04' isn't one month after the one before it"
  "{header}\na"         => "in:2: the row has 1 cell, but the header has 5"
  "{header}\n\na,,,1"   => "in:3: the row has 4 cells, but the header has 5"
  "{header}\n,,,1,2"    => "in:2: the series has no name"
  "{header}\na,,,1,2.5" => "in:2: the figure under 2024-02 isn't an integer below 2^63 in size"
}
