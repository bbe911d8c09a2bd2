test "a guard is read as its value, however it's padded" (channels: Size) {
  expect Guard.read("{each("", "+", "00", "+0")}{channels}")
    == Guard { channels, digits: "{channels}" }
}

test "a guard that's too large for an Int keeps its digits" {
  digits = each("9223372036854775808", "1{"0".repeat(10_000)}")
  expect Guard.read("0{digits}") == Guard { channels: Size.largest(), digits }
}

test "anything else is refused" {
  expect Guard.read(each("", "+", "++1", "-1", "-0", "2.0", "1e3", "1,000", " 2", "0x2", "٢"))
    is none
}
