fn first_divisors(method: Method) -> List<Int> {
  List.filled_by(4, held => Int(method.divisor(held)))
}

expect first_divisors(:hagenbach_bischoff) == [10, 20, 30, 40]
expect first_divisors(:sainte_lague) == [10, 30, 50, 70]
expect first_divisors(:modified_sainte_lague) == [14, 30, 50, 70]

test "21 ÷ 1.4 ties with 45 ÷ 3, though floats say otherwise" {
  method = Method.modified_sainte_lague
  expect 21.0 / 1.4 != 45.0 / 3.0
  expect method.quotient(21, 0).ties(method.quotient(45, 1))
}

test "quotients that agree to four decimals are still told apart" {
  method = Method.hagenbach_bischoff
  (higher, lower) = (method.quotient(199_001, 198), method.quotient(200_001, 199))
  expect higher.beats(lower) and not lower.beats(higher) and not higher.ties(lower)
}
