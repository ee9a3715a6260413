part of closest

// If these two have a contest, it's no closer than `closest`.
spec fn is_covered(
  count: Count,
  round: Round,
  holder: Size,
  rival: Size,
  closest: Contest?,
) -> Bool {
  require count.has(round)

  if not are_rivals(count.split(round), holder, rival) { return true }
  closest is some(best) and best.votes <= votes_between(count, round, holder, rival)
}

spec fn is_no_closer(count: Count, round: Round, closest: Contest?) -> Bool {
  require count.has(round)

  every i in 0..count.split(round).shares.size {
    every j in 0..count.split(round).shares.size { is_covered(count, round, i, j, closest) }
  }
}

spec fn has_no_fall_within(count: Count, error: Int) -> Bool {
  every bloc in 0..count.within.size {
    if fall_of(count, bloc) is some(fall) { error < fall.votes }
  }
}

proof fn smaller_errors_are_harmless(count: Count, contest: Contest, error: Int) {
  require is_no_closer(count, :among, contest)
  require every bloc in 0..count.within.size { is_no_closer(count, :within(bloc), contest) }
  require error < contest.votes and has_no_fall_within(count, error)
  claim withstands(count, error)

  prove every other: Count {
    every at: Position {
      if count.election.has(at) and is_within(count.election, other.election, error) {
        other.seats(at) >= count.seats(at)
      }
    }
  } by {
    list_keeps_seats(count, other, at, contest, error)
  }
}

proof fn list_keeps_seats(count: Count, other: Count, at: Position, contest: Contest, error: Int) {
  require count.election.has(at)
  require is_no_closer(count, :among, contest) and is_no_closer(count, :within(at.bloc), contest)
  require error < contest.votes and has_no_fall_within(count, error)
  require is_within(count.election, other.election, error)
  claim other.seats(at) >= count.seats(at)

  (was, now) = (count.election.blocs, other.election.blocs)
  (before, after) = (count.within[at.bloc], other.within[at.bloc])
  errors_move_totals_less(count.election, other.election, error)
  bloc_keeps_seats(count, other, at.bloc, contest, error)
  two_terms(bloc_errors(count.election, other.election), at.bloc)
  two_terms(errors(was[at.bloc], now[at.bloc]), at.member)
  if count.seats(at) > 0 {
    prove every i in 0..before.shares.size {
      i == at.member or still_leads(before, after, at.member, i)
    } by {
      if i != at.member {
        prove is_covered(count, :within(at.bloc), at.member, i, contest)
        stays_ahead(
          last_won(before, at.member),
          challenge(count, :within(at.bloc), i),
          before.method.quotient(after.shares[at.member].votes, count.seats(at) - 1),
          before.method.quotient(after.shares[i].votes, before.shares[i].seats),
        )
      }
    }

    share_keeps_seats(before, after, at.member)
  }
}

// With their new votes, the holder's last quotient still beats the rival's next.
spec fn still_leads(before: Split, after: Split, holder: Size, rival: Size) -> Bool {
  require are_rivals(before, holder, rival) and after.shares.size == before.shares.size

  before.method.quotient(after.shares[holder].votes, before.shares[holder].seats - 1)
    .beats(before.method.quotient(after.shares[rival].votes, before.shares[rival].seats))
}

// If the holder missed out all the same, too few quotients would reach the bar to fill the seats.
proof fn share_keeps_seats(before: Split, after: Split, at: Size) {
  require after.method == before.method and after.seats >= before.seats
  require at < before.shares.size and after.shares.size == before.shares.size
  require before.shares[at].seats > 0
  require every i in 0..before.shares.size { i == at or still_leads(before, after, at, i) }
  require before.shares.size > 1 or after.shares[at].votes > 0
  claim after.shares[at].seats >= before.shares[at].seats

  method = before.method
  if after.shares[at].seats < before.shares[at].seats {
    last = method.quotient(after.shares[at].votes, before.shares[at].seats - 1)
    is_at_least(after.shares[at].next(method), last)
    prove every i in 0..after.shares.size {
      i == at
        or (after.bar.votes > 0
          and reach(method, after.shares[i], after.bar) <= before.shares[i].seats)
    } by {
      if i != at {
        stops_short(method, after.shares[i], before.shares[i], after.bar)
      }
    }

    sum_of_reaches(method, before.shares, after.shares, after.bar)
  }
}

proof fn stays_ahead(ahead: Quotient, behind: Quotient, new_ahead: Quotient, new_behind: Quotient) {
  require new_ahead.divisor == ahead.divisor and new_behind.divisor == behind.divisor

  spec fall = (ahead.votes - new_ahead.votes).abs()
  spec rise = (behind.votes - new_behind.votes).abs()

  require fall + rise < distance(ahead, behind)

  claim new_ahead.beats(new_behind)

  larger = max(ahead.divisor, behind.divisor)
  prove (fall + rise) * larger < ahead.votes * behind.divisor - behind.votes * ahead.divisor
}

proof fn stops_short(method: Method, now: Share, was: Share, bar: Quotient) {
  require is_cut_at(method, now, bar) and bar.beats(method.quotient(now.votes, was.seats))
  claim reach(method, now, bar) <= was.seats
}

proof fn total_moves_less(was: Bloc, now: Bloc, size: Size) {
  require size <= was.size and was.size == now.size
  claim (was[..size].sum(votes => votes) - now[..size].sum(votes => votes)).abs()
    <= errors(was, now)[..size].sum()

  if size > 0 { total_moves_less(was, now, size - 1) }
}

// If no term is negative, a sum is at least any one or two of its terms.
proof fn two_terms(terms: [Int], at: Size) {
  require at < terms.size and every term in terms { term >= 0 }
  claim terms[at] <= terms.sum()
  claim every i in 0..terms.size { i == at or terms[at] + terms[i] <= terms.sum() }
}
