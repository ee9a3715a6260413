// Reads and writes numbers in the Swiss way, as in 12’345.67.
import unicode
import ./quotient { Quotient, Tenths }

// A point or a comma is refused, since it could mark either thousands or decimals.
pub fn read_whole(text: Str) -> Int? {
  var digits = ""
  for char in text.chars {
    if char is not ('\'' | '’' | '‘' | ' ' | '\u{a0}' | '\u{202f}') { digits.push_char(char) }
  }

  unicode.trim(digits).parse_digits(10)
}

pub fn whole(number: Int) -> Text { number.with_commas().replace(",", "’") }

pub fn counted(number: Int, noun: Str) -> Text {
  if number == 1 { "1 {noun}" } else { "{whole(number)} {noun}s" }
}

pub fn signed(number: Int) -> Text {
  if number < 0 { "−{whole(-number)}" } else { "+{whole(number)}" }
}

pub fn percent(part: Int, all: Int) -> Text {
  require all > 0

  tenths = (2000 * part + all) / (2 * all)
  "{tenths / 10}.{tenths % 10}%"
}

pub fn divisor(tenths: Tenths) -> Text {
  if tenths % 10 == 0 { "{tenths / 10}" } else { "{tenths / 10}.{tenths % 10}" }
}

pub fn division(quotient: Quotient) -> Text {
  "{whole(quotient.votes)} ÷ {divisor(quotient.divisor)}"
}

// The digits are cut off and never rounded up, as in a long division.
pub fn decimal(quotient: Quotient, places: Int) -> Text {
  scale = 10.pow(places)
  scaled = quotient.votes * 10 * scale / quotient.divisor
  "{whole(scaled / scale)}.{(scaled % scale).zero_pad(places)}"
}

// Two unequal quotients differ by more than a millionth, since no divisor is above 401.
const max_places = 6

// The fewest decimals, from two up, with which only equal quotients look equal.
pub fn places_to_tell_apart(ranked: [Quotient]) -> Int {
  var places = 2
  for i in 1..ranked.size {
    (above, below) = (ranked[i - 1], ranked[i])
    if above.ties(below) { continue }
    while places < max_places and decimal(above, places) == decimal(below, places) { places += 1 }
  }

  places
}

// Joins names as a sentence does, as in "SP, FDP and SVP".
pub fn listed(names: [Text]) -> Text {
  if names.size < 2 { return names.join("") }
  "{names[..names.size - 1].join(", ")} and {names[names.size - 1]}"
}
