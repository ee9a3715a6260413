expect read_whole("12'345") == 12_345 and read_whole(" 12’345 ") == 12_345
expect read_whole("12 345") == 12_345 and read_whole("0") == 0
expect read_whole(each("", "'", "-5", "1.234", "1,234", "12a", "99999999999999999999")) is none

expect whole(1_234_567) == "1’234’567" and signed(-1200) == "−1’200" and signed(3) == "+3"
expect counted(1, "seat") == "1 seat" and counted(0, "seat") == "0 seats"
expect percent(2, 3) == "66.7%" and percent(5, 5) == "100.0%"
expect divisor(14) == "1.4" and divisor(30) == "3"
expect decimal(Quotient { votes: 2000, divisor: 30 }, 2) == "666.66"
expect listed(["SP"]) == "SP" and listed(["SP", "FDP", "SVP"]) == "SP, FDP and SVP"

test "a number that's written can be read back" (number: u32) {
  expect read_whole(whole(number)) == Int(number)
}

test "close quotients get more decimals, and equal ones don't" {
  close = [Quotient { votes: 199_001, divisor: 1990 }, Quotient { votes: 200_001, divisor: 2000 }]
  expect close.map(it => decimal(it, places_to_tell_apart(close))) == ["1’000.00502", "1’000.00500"]
  equal = [Quotient { votes: 200, divisor: 20 }, Quotient { votes: 100, divisor: 10 }]
  expect places_to_tell_apart(equal) == 2
}
