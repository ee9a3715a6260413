expect read_whole("12'345") == 12_345 and read_whole(" 12’345 ") == 12_345
expect read_whole("12 345") == 12_345 and read_whole("0") == 0
expect read_whole(each("", "'", "-5", "1.234", "1,234", "12a", "99999999999999999999")) is none

test "every kind of separator is read between thousands" {
  mark = each("'", "’", "‘", " ", "\u{a0}", "\u{202f}")
  expect read_whole("1{mark}234") == 1234 and read_whole("\t999{mark}000{mark}001 ") == 999_000_001
}

// That happens when a figure that the page wrote is corrected from a keyboard.
expect read_whole("1’234'567") == 1_234_567

test "a separator that's out of place is refused, since a digit may be missing or doubled" {
  expect read_whole(each("4'21", "4'2122", "42'12", "4 21", "1'23'456", "1'234'56")) is none
  expect read_whole(each("'421", "421'", "4''212", "4  212", "4' 212", "0'421", "04'212")) is none
}

test "two numbers in one field aren't run together" {
  expect read_whole(each("4212 1875", "4212 187", "4'212 187", "421 1'875", "4212\t187")) is none
}

test "of all short texts, only plain digits and numbers that are written properly are read" {
  for size in 1..=7 {
    for code in 0..4.pow(size) {
      var text = ""
      for place in 0..size { text.add(["0", "7", "'", " "][code / 4.pow(place) % 4]) }
      digits = text.replace("'", "").replace(" ", "")
      number = digits.to_int() else {
        expect read_whole(text) is none
        continue
      }

      written = number.with_commas()
      is_proper = [digits, written.replace(",", "'"), written.replace(",", " ")].has(text.trim())
      expect read_whole(text) == if is_proper { some(number) } else { none }
    }
  }
}

expect whole(1_234_567) == "1’234’567" and signed(-1200) == "−1’200" and signed(3) == "+3"
expect counted(1, "seat") == "1 seat" and counted(0, "seat") == "0 seats"
expect percent(2, 3) == "66.7%" and percent(5, 5) == "100.0%"
expect from_tenths(14) == "1.4" and from_tenths(30) == "3"
expect decimal(Quotient { votes: 2000, divisor: 30 }, 2) == "666.66"
expect listed(["SP"]) == "SP" and listed(["SP", "FDP", "SVP"]) == "SP, FDP and SVP"

test "a number that's written can be read back" (number: u32) {
  expect read_whole(whole(number)) == Int(number)
}

test "close quotients get more decimals, and equal ones don't" {
  close = [Quotient { votes: 199_001, divisor: 1990 }, Quotient { votes: 200_001, divisor: 2000 }]
  expect close.map(it => decimal(it, places_to_tell_apart(close))) == ["1’000.00502", "1’000.00500"]
  equal = [Quotient { votes: 200, divisor: 20 }, Quotient { votes: 100, divisor: 10 }]
  expect places_to_tell_apart(equal) == 2
}

test "the closest quotients of all need six decimals" {
  close = [Quotient { votes: 199, divisor: 3990 }, Quotient { votes: 198, divisor: 3970 }]
  expect close.map(it => decimal(it, places_to_tell_apart(close))) == ["0.498746", "0.498740"]
}
