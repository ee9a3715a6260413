part of closest

// If these two have a contest, it's no closer than `closest`.
spec fn is_covered(split: Split, holder: Size, rival: Size, closest: Contest?) -> Bool {
  require holder < split.shares.size and rival < split.shares.size

  held = split.shares[holder]
  if holder == rival or held.seats == 0 { return true }
  last = split.method.quotient(held.votes, held.seats - 1)
  closest is some(best) and best.votes <= distance(last, split.shares[rival].next(split.method))
}

spec fn is_no_closer(split: Split, closest: Contest?) -> Bool {
  every i in 0..split.shares.size {
    every j in 0..split.shares.size { is_covered(split, i, j, closest) }
  }
}

proof fn smaller_errors_are_harmless(count: Count, closest: Contest?) {
  require is_no_closer(count.among, closest)
  require every inner in count.within { is_no_closer(inner, closest) }
  claim if closest is some(contest) { withstands(count, contest.votes - 1) }

  if closest is some(contest) {
    prove every other: Count {
      every at: Position {
        if count.election.has(at) and is_within(count.election, other.election, contest.votes - 1) {
          other.seats(at) >= count.seats(at)
        }
      }
    } by {
      list_keeps_seats(count, other, at, contest)
    }
  }
}

proof fn list_keeps_seats(count: Count, other: Count, at: Position, contest: Contest) {
  require count.election.has(at)
  require is_no_closer(count.among, contest) and is_no_closer(count.within[at.bloc], contest)
  require is_within(count.election, other.election, contest.votes - 1)
  claim other.seats(at) >= count.seats(at)

  (was, now) = (count.election.blocs, other.election.blocs)
  prove every i in 0..was.size {
    shift(count.among, other.among, i) <= errors(was[i], now[i]).sum()
  } by {
    total_moves_less(was[i], now[i], was[i].size)
  }

  two_terms(bloc_errors(count.election, other.election), at.bloc)
  share_keeps_seats(count.among, other.among, at.bloc, contest)
  two_terms(errors(was[at.bloc], now[at.bloc]), at.member)
  share_keeps_seats(count.within[at.bloc], other.within[at.bloc], at.member, contest)
}

spec fn shift(before: Split, after: Split, at: Size) -> Int {
  require at < before.shares.size and at < after.shares.size

  (before.shares[at].votes - after.shares[at].votes).abs()
}

// The holder's last quotient still beats each rival's next. If it missed out all the same, too few
// quotients would reach the bar to fill the seats.
proof fn share_keeps_seats(before: Split, after: Split, at: Size, contest: Contest) {
  require after.method == before.method and after.seats >= before.seats
  require at < before.shares.size and after.shares.size == before.shares.size
  require is_no_closer(before, contest)
  require every i in 0..before.shares.size {
    i == at or shift(before, after, at) + shift(before, after, i) < contest.votes
  }

  require before.shares.size > 1 or before.shares[at].seats == 0 or after.shares[at].votes > 0
  claim after.shares[at].seats >= before.shares[at].seats

  method = before.method
  if after.shares[at].seats < before.shares[at].seats {
    held = before.shares[at]
    last = method.quotient(after.shares[at].votes, held.seats - 1)
    is_at_least(after.shares[at].next(method), last)
    prove every i in 0..after.shares.size {
      i == at
        or (after.bar.votes > 0
          and reach(method, after.shares[i], after.bar) <= before.shares[i].seats)
    } by {
      if i != at {
        next = method.quotient(after.shares[i].votes, before.shares[i].seats)
        stays_ahead(
          method.quotient(held.votes, held.seats - 1),
          before.shares[i].next(method),
          last,
          next,
        )
        stops_short(method, after.shares[i], before.shares[i], after.bar)
      }
    }

    sum_of_reaches(method, before.shares, after.shares, after.bar)
  }
}

proof fn stays_ahead(ahead: Quotient, behind: Quotient, new_ahead: Quotient, new_behind: Quotient) {
  require new_ahead.divisor == ahead.divisor and new_behind.divisor == behind.divisor

  spec fall = (ahead.votes - new_ahead.votes).abs()
  spec rise = (behind.votes - new_behind.votes).abs()

  require fall + rise < distance(ahead, behind)

  claim new_ahead.beats(new_behind)

  larger = max(ahead.divisor, behind.divisor)
  prove (fall + rise) * larger < ahead.votes * behind.divisor - behind.votes * ahead.divisor
}

proof fn stops_short(method: Method, now: Share, was: Share, bar: Quotient) {
  require is_cut_at(method, now, bar) and bar.beats(method.quotient(now.votes, was.seats))
  claim reach(method, now, bar) <= was.seats
}

proof fn total_moves_less(was: Bloc, now: Bloc, size: Size) {
  require size <= was.size and was.size == now.size
  claim (was[..size].sum(votes => votes) - now[..size].sum(votes => votes)).abs()
    <= errors(was, now)[..size].sum()

  if size > 0 { total_moves_less(was, now, size - 1) }
}

// If no term is negative, a sum is at least any one or two of its terms.
proof fn two_terms(terms: [Int], at: Size) {
  require at < terms.size and every term in terms { term >= 0 }
  claim terms[at] <= terms.sum()
  claim every i in 0..terms.size { i == at or terms[at] + terms[i] <= terms.sum() }
}
