import ./buffer { slack }

fn padded(row: [u8]) -> List<u8> { concat([row, "\n", ",".repeat(slack)]) }

test "the fast path agrees with the plain one, whatever byte is in each place" {
  (sign, ending) = (each("", "-"), each(",", "", "\r"))
  for size in 1..=9 {
    var text = padded(",{sign}{"9081726354"[..size]}{ending}")
    for place in 1..=size + sign.size {
      original = text[place]
      for byte in 0..256 {
        text[place] = u8(byte)
        expect read(text, 0) == read_any(text, 0)
        if read_exactly(text, 0, size + 1) is some(figure) {
          expect read_any(text, 0) == (figure, size + 1)
        }
      }

      text[place] = original
    }
  }
}

test "any figure is read exactly" (figure: Int) {
  text = ",{figure}"
  expect read(padded(text), 0) == if figure == blank { none } else { (figure, text.size) }
}

test "a cell is refused if any other byte is put before, inside or after its digits" {
  (quote, sign, digits) = (each("", "\""), each("", "-"), each("105", "1050000005"))
  for place in 0..=digits.size {
    for byte in 0..256 {
      extra = u8(byte)
      is_outside = place == digits.size or (place == 0 and sign.is_empty())
      is_sign = place == 0 and sign.is_empty() and extra is '+' | '-'
      if extra is '0'..='9' | ',' | '\n' or is_sign or (is_outside and extra.is_space()) {
        continue
      }

      cell = concat([",", quote, sign, digits[..place], [extra], digits[place..], quote])
      expect read(padded(cell), 0) is none
    }
  }
}

test "empty cells are counted up to a figure or the end of the line" {
  ending = each("", "\r", ",5", ", ")
  for count in 1..140 {
    expect count_empty(padded(",".repeat(count) + ending), 0) == count
  }
}

test "a comma in a figure's quotes is counted as the end of a cell" {
  expect problem(:editions, Span.only(1), padded(`,"1,000"`), 0).message
    == "the row has 5 cells, but the header has 4"
}

test "a wrong number of cells is reported before a bad figure" {
  text = padded(",1,x")
  expect problem(:sheared, Span { start: 1, end: 3 }, text, 0).message
    == "the figure under 2 isn't an integer below 2^63 in size"
  expect problem(:sheared, Span.only(1), text, 0).message
    == "the row has 6 cells, but the header has 5"
}
