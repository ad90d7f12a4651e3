fn written(add: fn(edit Buffer)) -> Text {
  var out = Buffer {}
  out.make_room(max_cell_bytes)
  add(edit out)
  out.written().utf8_lossy()
}

test "any figure is written as the library writes it" (figure: Figure) {
  expect written((edit out) => add_cell(edit out, figure))
    == if figure == blank { "," } else { ",{figure}" }
}

test "figures on each side of a power of ten" {
  figure = each(-1, 1) * (10.pow(each(0..=18)) - each(0, 1))
  expect written((edit out) => add_cell(edit out, figure)) == ",{figure}"

  text = ",{figure}"
  expect short_cell(figure) == if text.size <= 8 { text.bytes.load_le64_padded() } else { 0 }
}

test "every group of four digits is spread exactly" {
  for group in 0..10_000 {
    expect spread(group * 10_001) ^ zeros == group.zero_pad(4).repeat(2).bytes.load_le64(0)
  }
}

test "months and editions" (published: Edition) {
  expect written((edit out) => add_month(edit out, published.month()))
    == calendar.month_text(published.month())
  expect written((edit out) => add_edition(edit out, published))
    == "{published.date},{published.base_text()}"
}
