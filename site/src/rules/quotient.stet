// The allocation methods, and the exact fractions that they rank.

// These limits are well above any commune's figures, and keep every product exact.
pub const max_seats = 200
pub const max_lists = 30
pub const max_votes = 999_999_999

pub type Seats = Int where 0 <= it <= max_seats
pub type Votes = Int where 0 <= it <= max_votes

// The votes of one list, or of several together.
pub type Total = Int where 0 <= it <= max_lists * max_votes

// A divisor is kept in tenths, so that 1.4 is a whole number too.
pub type Tenths = Int where 10 <= it <= 20 * max_seats + 10

pub table Method        | title: Str {
  hagenbach_bischoff    | "Hagenbach-Bischoff"
  sainte_lague          | "Sainte-Laguë"
  modified_sainte_lague | "Modified Sainte-Laguë"
}

// The divisor with which a list that holds this many seats competes for its next one.
pub fn Method.divisor(self, held: Seats) -> Tenths {
  match self {
    :hagenbach_bischoff => 10 * held + 10
    :modified_sainte_lague if held == 0 => 14
    :sainte_lague | :modified_sainte_lague => 20 * held + 10
  }
}

// Votes over a divisor. Quotients are compared by cross-multiplying, so nothing is ever rounded.
pub data Quotient { votes: Total, divisor: Tenths }

pub fn Method.quotient(self, votes: Total, held: Seats) -> Quotient {
  Quotient { votes, divisor: @divisor(held) }
}

pub fn Quotient.beats(self, other: Quotient) -> Bool {
  @votes * other.divisor > other.votes * @divisor
}

pub fn Quotient.ties(self, other: Quotient) -> Bool {
  claim result == (not @beats(other) and not other.beats(self))

  @votes * other.divisor == other.votes * @divisor
}

// The other claims are stated in quotients, so these two say what a quotient and its order are.
pub proof fn divisors_are_the_methods(votes: Total, seat: Seats) {
  require seat >= 1

  spec plain = Method.hagenbach_bischoff.quotient(votes, seat - 1)
  spec odd = Method.sainte_lague.quotient(votes, seat - 1)
  spec modified = Method.modified_sainte_lague.quotient(votes, seat - 1)
  claim plain.votes == votes and plain.divisor == 10 * seat
  claim odd.votes == votes and odd.divisor == 10 * (2 * seat - 1)
  claim modified == if seat == 1 { Quotient { votes, divisor: 14 } } else { odd }
}

pub proof fn comparison_is_exact(a: Quotient, b: Quotient) {
  // At this scale, neither division leaves a remainder.
  spec scale = a.divisor * b.divisor
  claim a.beats(b) == (a.votes * scale / a.divisor > b.votes * scale / b.divisor)
}

// If a is at least b, and b is at least c, then a is at least c. It's more if either step is.
pub proof fn order_is_transitive(a: Quotient, b: Quotient, c: Quotient) {
  require not b.beats(a) and not c.beats(b)
  claim not c.beats(a)
  claim if a.beats(b) or b.beats(c) { a.beats(c) }
}
