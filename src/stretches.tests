import ./buffer { slack }

const labels = "a,2024-01-15,"

fn row_with(cell: [u8]) -> List<u8> {
  concat([labels, ",12,", cell, ",-345".repeat(20), "\n", ",".repeat(slack)])
}

test "a cell is read as it would be singly, or not at all, whatever byte is in each place" {
  plain = each("", "-") + "9081726354"[..each(1..=9)]
  var cells = [0; batch]
  expect (read(row_with(plain), labels.size, edit cells)?.0 == batch) == (plain.size <= 8)

  var text = row_with(plain)
  for place in labels.size + 4..labels.size + 4 + plain.size {
    original = text[place]
    for byte in 0..256 {
      text[place] = u8(byte)
      (count, end) = read(text, labels.size, edit cells) else continue
      var at: Size = labels.size
      for cell in cells[..count] {
        (figure, after) = figures.read(text, at) else panic("a bad cell was accepted")
        expect cell == figure
        at = after
      }

      expect at == end
    }

    text[place] = original
  }
}
