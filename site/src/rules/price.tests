test "a price reads back, as it's shown or as plain digits" (euros: Price) {
  expect read(show(euros)) == euros and read("{euros}") == euros
}

test "a price can be pasted with its sign and its thousands" {
  expect read(each(" 4000 ", "4,000", "€ 4 000", "4\u{a0}000\u{a0}€")) == 4000
  expect read("0") == 0 and read("1000000") == 1_000_000
}

test "anything but whole euros within the limits is refused" {
  for typed in ["", " ", "€", "-", "12.5", "12,5", "12,50", "0,500", "1.000", "1 2", "1e3", "+5"] {
    expect read(typed) fails Misread.not_whole_euros
  }

  for typed in ["-1", "1000001", "1,000,001", "99999999999999999999999"] {
    expect read(typed) fails Misread.out_of_range
  }
}
