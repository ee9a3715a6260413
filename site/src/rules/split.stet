// One round of allocation: seats go to the highest quotients, until they run out or a tie decides.
import ./quotient { Method, Quotient, Seats, Total, max_seats }

part proofs/split

// A list or an alliance, with the seats that it has been awarded.
pub data Share { votes: Total, seats: Seats }

pub type Split {
  pub readonly method: Method,
  pub readonly seats: Seats,
  pub readonly shares: List<Share>,
  // The seats that await a tie-break.
  pub readonly open: Seats,
  // The highest quotient that wasn't awarded a seat.
  pub readonly bar: Quotient,
}
  // Seats awarded plus seats awaiting a tie-break equal the seats available.
  claim @shares.sum(share => share.seats) + @open == @seats
  // A quotient has a seat just if it beats the bar, so equal quotients always fare the same.
  claim every share in @shares { is_cut_at(@method, share, @bar) }
  // Seats are only left open if there are too few for those who tie, or if nobody has a vote.
  claim @bar.votes == 0 or @shares.count(share => share.next(@method).ties(@bar)) > @open

// The quotient with which it competes for another seat.
pub fn Share.next(self, method: Method) -> Quotient { method.quotient(@votes, @seats) }

pub spec fn is_cut_at(method: Method, share: Share, bar: Quotient) -> Bool {
  not share.next(method).beats(bar)
    and (share.seats == 0 or method.quotient(share.votes, share.seats - 1).beats(bar))
}

// All who share the highest quotient get a seat together or not at all, so their order never
// counts.
pub fn Split.new(method: Method, seats: Seats, votes: [Total]) -> Split {
  claim result.method == method and result.seats == seats and result.shares.size == votes.size
  claim every i in 0..votes.size { result.shares[i].votes == votes[i] }
  claim never panics
  claim terminates

  var shares = votes.map(own => Share { votes: own, seats: 0 })
  var open = seats
  var bar = highest_next(method, shares)
  loop {
    invariant shares.sum(share => share.seats) + open == seats

    // The bar only falls, so a quotient that has a seat stays above it.
    invariant every share in shares { is_cut_at(method, share, bar) }
    invariant bar.votes == 0 or any share in shares { share.next(method).ties(bar) }
    decreases open

    leaders = shares.count(share => share.next(method).ties(bar))
    if bar.votes == 0 or leaders > open { return Split { method, seats, shares, open, bar } }
    shares = award(method, shares, bar)
    open -= leaders
    bar = highest_next(method, shares)
  }
}

// Whether the contender at this position has the highest quotient that has no seat.
pub fn Split.is_next_in_line(self, at: Size) -> Bool {
  require at < @shares.size

  @shares[at].next(@method).ties(@bar)
}

// How many are next in line.
pub fn Split.leaders(self) -> Int { @shares.count(share => share.next(@method).ties(@bar)) }

// Whether the contender at this position takes part in a tie-break.
pub fn Split.is_tied(self, at: Size) -> Bool {
  require at < @shares.size

  @open > 0 and @is_next_in_line(at)
}

pub fn Split.total_votes(self) -> Int { @shares.sum(share => Int(share.votes)) }

// Nobody is awarded fewer seats than a rival who has no more votes, wherever they stand in the
// list.
pub proof fn is_never_overtaken(split: Split, own: Share, rival: Share) {
  require split.shares.has(own) and split.shares.has(rival) and own.votes >= rival.votes
  claim own.seats >= rival.seats
}

fn highest_next(method: Method, shares: [Share]) -> Quotient {
  claim every share in shares { not share.next(method).beats(result) }
  claim result.votes == 0 or any share in shares { share.next(method) == result }

  var best = method.quotient(0, 0)
  for share in shares {
    if share.next(method).beats(best) { best = share.next(method) }
  }

  best
}

fn award(method: Method, shares: [Share], bar: Quotient) -> List<Share> {
  proved require bar.votes > 0 and every share in shares { is_cut_at(method, share, bar) }
  proved require shares.sum(share => share.seats)
      + shares.count(share => share.next(method).ties(bar))
    <= max_seats
  claim every share in result { is_cut_below(method, share, bar) }
  claim result.sum(share => share.seats)
    == shares.sum(share => share.seats) + shares.count(share => share.next(method).ties(bar))
  claim never panics
  claim terminates

  shares.map(share => {
    if share.next(method).ties(bar) { Share { ..share, seats: share.seats + 1 } } else { share }
  })
}
