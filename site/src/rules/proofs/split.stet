part of split

// The share has a seat for each quotient that reaches the bar, and for no other.
spec fn is_cut_below(method: Method, share: Share, bar: Quotient) -> Bool {
  bar.beats(share.next(method))
    and (share.seats == 0 or not bar.beats(method.quotient(share.votes, share.seats - 1)))
}

// How many of a share's quotients are at or above the bar.
pub spec fn reach(method: Method, share: Share, bar: Quotient) -> Int {
  share.seats + if share.next(method).ties(bar) { 1 } else { 0 }
}

pub proof fn is_at_least(a: Quotient, b: Quotient) {
  require a.votes >= b.votes and a.divisor <= b.divisor
  claim not b.beats(a)
}

pub proof fn sum_of_reaches(method: Method, was: [Share], now: [Share], bar: Quotient) {
  require now.size == was.size
  require every i in 0..now.size { reach(method, now[i], bar) <= was[i].seats }
  claim now.sum(share => share.seats) + now.count(share => share.next(method).ties(bar))
    <= was.sum(share => share.seats)

  if now.size > 0 {
    sum_of_reaches(method, was[..was.size - 1], now[..now.size - 1], bar)
  }
}
