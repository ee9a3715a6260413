// The share of all the votes that a list, or an alliance, needs before it can have a seat.
import unicode
import ./figures
import ./quotient { Total, max_lists, max_votes }

pub const max_percent = 20

// It's kept in tenths of a percent, so that 7.5% is a whole number too. With 0, there's no quorum.
pub type Quorum = Int where 0 <= it <= 10 * max_percent

// The votes of all the blocs together.
pub type AllVotes = Int where 0 <= it <= max_lists * max_lists * max_votes

// The shares are compared by cross-multiplying, so nothing is ever rounded.
pub fn reaches(quorum: Quorum, votes: Total, all: AllVotes) -> Bool { 1000 * votes >= quorum * all }

// The fewest votes that reach the quorum.
pub fn in_votes(quorum: Quorum, all: AllVotes) -> Int {
  claim every votes: Total { reaches(quorum, votes, all) == (votes >= result) }
  claim 1000 * (result - 1) < quorum * all <= 1000 * result

  (quorum * all).ceil_div(1000)
}

// The fewest extra votes with which a bloc reaches the quorum, which they raise too.
pub fn shortfall(quorum: Quorum, votes: Total, all: AllVotes) -> Int {
  claim result >= 0
  claim every gain: Size {
    (1000 * (votes + gain) >= quorum * (all + gain)) == (gain >= result)
  }

  if reaches(quorum, votes, all) { return 0 }
  (quorum * all - 1000 * votes).ceil_div(1000 - quorum)
}

// The fewest votes whose loss takes a bloc below the quorum, which it lowers too. It's none if no
// loss would, since there's no quorum or the bloc has all the votes.
pub fn votes_to_miss(quorum: Quorum, votes: Total, all: AllVotes) -> Int? {
  require reaches(quorum, votes, all) and votes <= all
  claim (result is none) == (quorum == 0 or votes == all)
  claim if result is some(loss) {
    0 < loss <= votes
      and 1000 * (votes - loss) < quorum * (all - loss)
      and 1000 * (votes - loss + 1) >= quorum * (all - loss + 1)
  }

  if quorum == 0 or votes == all { return none }
  (1000 * votes - quorum * all) / (1000 - quorum) + 1
}

// As in "7.5% is 751 votes".
pub fn describe(quorum: Quorum, all: AllVotes) -> Text {
  "{figures.from_tenths(quorum)}% is {figures.counted(in_votes(quorum, all), "vote")}"
}

pub fn read_quorum(text: Str) -> Quorum? {
  claim if text.is_blank() { result == 0 }
  claim never panics
  claim terminates

  if text.is_blank() { 0 } else { read_percent(unicode.trim(text)) }
}

fn read_percent(text: [u8]) -> Quorum? {
  claim every quorum: Quorum { (result == quorum) == is_written_as(quorum, text) }

  has_decimal = text.size >= 2 and text[text.size - 2] is '.' | ','
  percent = try (if has_decimal { text[..text.size - 2] } else { text }).parse_digits(10)
  tenths = if has_decimal { try text[text.size - 1].to_digit(10) } else { 0 }
  if percent > max_percent { none } else { Quorum.of(10 * percent + tenths) }
}

// Plain digits, and then perhaps a point or a comma and one more digit.
spec fn is_written_as(quorum: Quorum, text: [u8]) -> Bool {
  (percent, tenths, size) = (quorum / 10, quorum % 10, text.size)
  (tenths == 0 and text.parse_digits(10) == percent)
    or (size >= 3
      and text[..size - 2].parse_digits(10) == percent
      and (text[size - 2] == '.' or text[size - 2] == ',')
      and Int(text[size - 1]) == Int('0') + tenths)
}
