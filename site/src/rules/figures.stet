// Reads and writes numbers in the Swiss way, as in 12’345.67.
import unicode
import ./quotient { Quotient, Seats, Votes }

// A blank counts as no votes, so that the result can grow as the sheet is filled in.
pub fn read_votes(text: Str) -> Votes? {
  claim every votes: Votes {
    (result == votes) == if text.is_blank() { votes == 0 } else { read_whole(text) == votes }
  }

  if text.is_blank() { 0 } else { Votes.of(try read_whole(text)) }
}

pub fn read_seats(text: Str) -> Seats? {
  claim every number: Seats {
    (result == number) == (number > 0 and read_whole(text) == number)
  }

  seats = try read_whole(text)
  if seats == 0 { none } else { Seats.of(seats) }
}

// A point or a comma is refused, since it could mark either thousands or decimals.
pub fn read_whole(text: Str) -> Int? {
  claim never panics
  claim terminates

  plain = unicode.trim(text).replace("’", "'").replace("‘", "'")
  read_plain(plain.replace("\u{a0}", " ").replace("\u{202f}", " "))
}

// Reads a number whose separators are all apostrophes or all spaces. One that's out of place is
// refused, since it points to a digit too few or too many, or to two numbers in one field.
fn read_plain(text: [u8]) -> Int? {
  spec digits = text.filter(byte => byte.is_digit())
  spec is_proper = (every byte in text { byte.is_digit() })
    or is_in_thousands(text, '\'')
    or is_in_thousands(text, ' ')
  claim result == if is_proper { digits.parse_digits(10) } else { none }

  if text.first_where(byte => not byte.is_digit()) is some(mark) {
    if mark is not ('\'' | ' ') or text[0] is not '1'..='9' { return none }
    for at, byte in text {
      fits = if (text.size - at) % 4 == 0 { byte == mark } else { byte.is_digit() }
      if not fits { return none }
    }
  }

  text.filter(byte => byte.is_digit()).parse_digits(10)
}

// One to three digits with no leading zero, and then groups of the mark and three digits.
spec fn is_in_thousands(text: [u8], mark: u8) -> Bool {
  lead = text.size % 4
  lead > 0 and text[0] != '0' and every at, byte in text {
    if at % 4 == lead { byte == mark } else { byte.is_digit() }
  }
}

pub fn whole(number: Int) -> Text { number.with_commas().replace(",", "’") }

pub fn counted(number: Int, noun: Str) -> Text {
  amount = whole(number)
  "{amount} {noun_after(amount, noun)}"
}

// The noun is plural after anything but a plain 1, as in "0 or 1 seats".
pub fn noun_after(amount: Str, noun: Str) -> Text {
  if amount == "1" { noun } else { "{noun}s" }
}

pub fn signed(number: Int) -> Text {
  if number < 0 { "−{whole(-number)}" } else { "+{whole(number)}" }
}

pub fn percent(part: Int, all: Int) -> Text {
  require all > 0

  tenths = (2000 * part + all) / (2 * all)
  "{tenths / 10}.{tenths % 10}%"
}

// Writes 14 as 1.4, and 30 as 3.
pub fn from_tenths(tenths: Size) -> Text {
  if tenths % 10 == 0 { "{tenths / 10}" } else { "{tenths / 10}.{tenths % 10}" }
}

pub fn division(quotient: Quotient) -> Text {
  "{whole(quotient.votes)} ÷ {from_tenths(quotient.divisor)}"
}

// The digits are cut off and never rounded up, as in a long division.
pub fn decimal(quotient: Quotient, places: Int) -> Text {
  scale = 10.pow(places)
  scaled = quotient.votes * 10 * scale / quotient.divisor
  "{whole(scaled / scale)}.{(scaled % scale).zero_pad(places)}"
}

// Two unequal quotients differ by more than a millionth, since no divisor is above 401.
const max_places = 6

// The fewest decimals, from two up, with which only equal quotients look equal.
pub fn places_to_tell_apart(ranked: [Quotient]) -> Int {
  var places = 2
  for i in 1..ranked.size {
    (above, below) = (ranked[i - 1], ranked[i])
    if above.ties(below) { continue }
    while places < max_places and decimal(above, places) == decimal(below, places) { places += 1 }
  }

  places
}

// Joins names as a sentence does, as in "SP, FDP and SVP".
pub fn listed(names: [Text]) -> Text {
  claim every name in names { result.contains(name) }

  if names.size < 2 { return names.join("") }
  "{names[..names.size - 1].join(", ")} and {names[names.size - 1]}"
}
