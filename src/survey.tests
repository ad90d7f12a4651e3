import system { FakeDisk }

with Fs, Disk, FileInfo, FileControl = FakeDisk.new()

test "a file's order is guessed from its first two names, commas and all" {
  (second, is_mixed) = each(("0", false), ("1", true), ("01", true))
  Fs.write_file("in", "\"GDP, region 0\",2024-02-15,\n\"GDP, region {second}\",2024-03-15,\n")
  var stream = io.reader("in")
  expect mixes_series(edit stream) == is_mixed
}

test "the end is found from any guess" (end: u16, guess: u16) {
  expect end < find_end(0, guess, 70_000, 10, at => at <= end) <= Int(end) + 10
}
