test "a fraction is in lowest terms" {
  expect fraction(0, 44) == "0"
  expect fraction(11, 44) == "1/4"
  expect fraction(6, 20) == "3/10"
  expect fraction(44, 44) == "1"
}

test "a percentage is 0 or 100 only if that's exact" {
  most = 895_014_631_192_902_121
  expect percent(0, most) == "0.0%"
  expect percent(1, most) == "<0.1%"
  expect percent(2, 3) == "66.7%"
  expect percent(most - 1, most) == ">99.9%"
  expect percent(most, most) == "100.0%"
}
