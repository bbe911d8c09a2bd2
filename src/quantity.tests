test "a unit starts at the first letter" {
  expect split_unit(" 98.5 MHz ") == ("98.5", "MHz")
  expect split_unit("1e3 W") == ("1", "e3 W")
  expect split_unit("-3") == ("-3", "")
}

test "a number needs a digit on one side of its point" {
  expect digits_of("98.5") == Digits { whole: "98", fraction: "5" }
  expect digits_of(each("7", "7.")) == Digits { whole: "7", fraction: "" }
  expect digits_of(".5") == Digits { whole: "", fraction: "5" }
  expect digits_of(each("", ".", "1.2.3", "-1", "1,5", "1 0")) is none
}
