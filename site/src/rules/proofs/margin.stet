part of margin

spec fn falls_short_below(count: Count, at: Position, seats: Int, votes: Int) -> Bool {
  every other: Count {
    if differ_only_at(count.election, other.election, at) and other.election.votes(at) < votes {
      other.seats(at) < seats
    }
  }
}

spec fn is_enough_from(count: Count, at: Position, seats: Int, votes: Int) -> Bool {
  every other: Count {
    if differ_only_at(count.election, other.election, at) and other.election.votes(at) >= votes {
      other.seats(at) >= seats
    }
  }
}

proof fn one_recount_settles_a_side(count: Count, tried: Count, at: Position, seats: Int) {
  require differ_only_at(count.election, tried.election, at)

  spec votes = tried.election.votes(at)
  claim if tried.seats(at) >= seats { is_enough_from(count, at, seats, votes) }
  claim if tried.seats(at) < seats { falls_short_below(count, at, seats, votes + 1) }

  prove every other: Count {
    if differ_only_at(count.election, other.election, at) and other.election.votes(at) >= votes {
      other.seats(at) >= tried.seats(at)
    }
  } by {
    more_votes_never_hurt(tried, other, at)
  }

  prove every other: Count {
    if differ_only_at(count.election, other.election, at) and other.election.votes(at) <= votes {
      other.seats(at) <= tried.seats(at)
    }
  } by {
    more_votes_never_hurt(other, tried, at)
  }
}

// Extra votes raise the quorum, but by less than they raise their own bloc.
proof fn rivals_can_only_drop_out(before: Election, after: Election, at: Position) {
  require differ_only_at(before, after, at) and after.votes(at) >= before.votes(at)
  claim total(after.blocs[at.bloc]) >= total(before.blocs[at.bloc])
  claim if after.shuts_out(at.bloc) { before.shuts_out(at.bloc) }
  claim every i in 0..before.blocs.size {
    if i != at.bloc and before.shuts_out(i) { after.shuts_out(i) }
  }

  gain = after.votes(at) - before.votes(at)
  prove after.total_votes() == before.total_votes() + gain
}

// A contender loses nothing when its votes grow, when its rivals' shrink, or when there are more
// seats to share. If it did, the bar would have risen, and then too few quotients would reach the
// bar to fill the seats.
proof fn split_is_monotone(before: Split, after: Split, at: Size) {
  require after.method == before.method and after.seats >= before.seats
  require at < before.shares.size and after.shares.size == before.shares.size
  require after.shares[at].votes >= before.shares[at].votes
  require every i, share in before.shares { i == at or after.shares[i].votes <= share.votes }
  claim after.shares[at].seats >= before.shares[at].seats

  method = before.method
  if after.shares[at].seats < before.shares[at].seats {
    prove every i in 0..after.shares.size {
      reach(method, after.shares[i], after.bar) <= before.shares[i].seats
    } by {
      if i != at {
        fewer_reach(method, before.shares[i], after.shares[i], before.bar, after.bar)
      }
    }

    // So those that reach the bar add up to fewer than the seats.
    sum_of_reaches(method, before.shares, after.shares, after.bar)
  }
}

proof fn fewer_reach(method: Method, was: Share, now: Share, old_bar: Quotient, bar: Quotient) {
  require is_cut_at(method, was, old_bar) and is_cut_at(method, now, bar)
  require now.votes <= was.votes and bar.beats(old_bar)
  claim reach(method, now, bar) <= was.seats
}
