part of split

// The share has a seat for each quotient that reaches the bar, and for no other.
spec fn is_cut_below(method: Method, share: Share, bar: Quotient) -> Bool {
  bar.beats(share.next(method))
    and (share.seats == 0 or not bar.beats(method.quotient(share.votes, share.seats - 1)))
}

// Once the quotients at the bar have their seats, the next bar is lower, so they beat it.
proof fn bar_falls(method: Method, shares: [Share], passed: Quotient, bar: Quotient) {
  require passed.votes > 0 and every share in shares { is_cut_below(method, share, passed) }
  require every share in shares { not share.next(method).beats(bar) }
  require bar.votes == 0 or any share in shares { share.next(method) == bar }
  claim every share in shares { is_cut_at(method, share, bar) }

  prove passed.beats(bar)
  prove every share in shares { is_cut_at(method, share, bar) } by {
    if share.seats > 0 {
      order_is_transitive(method.quotient(share.votes, share.seats - 1), passed, bar)
    }
  }
}
