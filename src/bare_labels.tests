import ./calendar

fn each_variant(labels: Str, check: fn([u8])) {
  for place in 0..labels.size {
    var text = concat([labels, "1,2,3,4,5"])
    for byte in 0..256 {
      text[place] = u8(byte)
      check(text)
    }
  }
}

test "any edition and period are read" (published: Edition) {
  labels = "{published.date},{published.base_text()}"
  expect edition_at("{labels},1,2,3,4", 0) == (published, labels.size)
  expect period_at(",,{calendar.month_text(published.month())},", 0) == (published.month(), 9)
}

test "what's read was written just so, whatever byte is in each place" {
  each_variant(each("2024-02-29,2015,", "2023-11-30,,", ",,2024-10,"), text => {
    if edition_at(text, 0) is some((published, comma)) {
      expect text[..comma + 1] == "{published.date},{published.base_text()},"
    }

    if period_at(text, 0) is some((month, comma)) {
      expect text[..comma + 1] == ",,{calendar.month_text(month)},"
    }
  })
}
