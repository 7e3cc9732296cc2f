test "a percentage can be typed in the usual ways" {
  expect read("99.95") == 99.95
  expect read(" 99,95 % ") == 99.95
  expect read("99.") == 99
  expect read(".5") == 0.5
  expect read("100.000000") == 100
  expect read("0") == 0
}

test "what isn't a percentage is refused, with the reason" {
  for typed in ["", "%", ".", "high", "-1", "+5", "9 9", "1e2", "99.9.9"] {
    expect read(typed) fails Misread.not_a_number
  }

  expect read("99.99999") fails Misread.too_precise
  expect read("100.0001") fails Misread.over_100
  expect read("9".repeat(40)) fails Misread.over_100
}

test "a percentage is shown without trailing zeros" {
  expect show(100) == "100%" and show(90) == "90%" and show(0) == "0%"
  expect show(99.9) == "99.9%" and show(0.0001) == "0.0001%"
}

test "what is shown reads back" (count: Steps) {
  expect read(show(from_steps(count))) == from_steps(count)
}
