part of closest

spec fn is_measured(count: Count, contest: Contest) -> Bool {
  is_contest(count, contest)
    and contest.votes == votes_between(count, contest.round, contest.holder, contest.rival)
}

spec fn is_better_find(known: Contest?, count: Count, round: Round, found: Contest?) -> Bool {
  found is some(now)
    and now.round == round
    and is_measured(count, now)
    and (if known is some(was) { now.votes < was.votes })
}

// If these two have a contest that takes the same votes as `closest`, its exact gap is no smaller.
spec fn is_ahead(count: Count, round: Round, holder: Size, rival: Size, closest: Contest?) -> Bool {
  best = closest else return true
  if best.round == round
      and is_measured(count, best)
      and is_measured(count, Contest { ..best, holder, rival }) {
    not gap_between(count, round, holder, rival)
      .is_below(gap_between(count, round, best.holder, best.rival))
  } else {
    true
  }
}

spec fn is_ahead_of_all(count: Count, round: Round, closest: Contest?) -> Bool {
  require count.has(round)

  every i in 0..count.split(round).shares.size {
    every j in 0..count.split(round).shares.size { is_ahead(count, round, i, j, closest) }
  }
}

spec fn is_narrowest(count: Count, contest: Contest) -> Bool {
  is_measured(count, contest)
    and is_no_closer(count, contest.round, contest)
    and is_ahead_of_all(count, contest.round, contest)
}

// A contest within a bloc is only chosen if its error is too small to move a seat among the blocs.
spec fn is_closest(count: Count, contest: Contest) -> Bool {
  is_narrowest(count, contest)
    and (contest.round == :among
      or is_no_closer(count, :among, Contest { ..contest, votes: contest.votes + 1 }))
}

proof fn stays_the_narrowest(count: Count, closest: Contest?, contest: Contest) {
  require is_measured(count, contest)
  require if closest is some(best) {
    (best.round != contest.round or is_measured(count, best)) and is_closer(count, contest, best)
  }

  spec round = contest.round
  claim every i in 0..count.split(round).shares.size {
    every j in 0..count.split(round).shares.size {
      if is_covered(count, round, i, j, closest) and is_ahead(count, round, i, j, closest) {
        is_ahead(count, round, i, j, contest)
      }
    }
  }
}

proof fn closest_is_enough(count: Count, contest: Contest) {
  require is_closest(count, contest) and has_no_fall_within(count, contest.votes)
  claim contest.votes > 0
  claim if count.open() == 0 { is_enough(count, contest) }

  split = count.split(contest.round)
  last = last_won(split, contest.holder)
  order_is_transitive(last, split.bar, split.shares[contest.rival].next(split.method))
  distance_closes_gap(last, challenge(count, contest.round, contest.rival))
  if count.open() == 0 {
    prove every other: Count {
      if has_error(count, other, contest) {
        other.split(contest.round).shares[contest.holder].seats < split.shares[contest.holder].seats
      }
    } by {
      error_costs_holder(count, other, contest)
    }
  }
}

// Those who have seats compete with the same votes as before, apart from the one at this position.
spec fn keeps_other_holders(before: Split, after: Split, at: Size) -> Bool {
  after.method == before.method
    and after.seats <= before.seats
    and after.shares.size == before.shares.size
    and every i, share in before.shares {
      i == at or share.seats == 0 or after.shares[i].votes == share.votes
    }
}

proof fn error_costs_holder(count: Count, other: Count, contest: Contest) {
  require is_closest(count, contest) and contest.votes > 0 and count.open() == 0
  require has_no_fall_within(count, contest.votes) and has_error(count, other, contest)
  claim other.split(contest.round).shares[contest.holder].seats
    < count.split(contest.round).shares[contest.holder].seats

  (before, after) = (count.split(contest.round), other.split(contest.round))
  is_gain = contest.is_rivals_gain(count)
  at = if is_gain { contest.rival } else { contest.holder }
  change = if is_gain { contest.votes } else { -contest.votes }
  prove count.among.open == 0 and before.open == 0
  if contest.round is :within(bloc) {
    // Every bloc keeps its seats, so this one has no more to share than it had.
    shift_moves_one_total(count.election, other.election, bloc, change)
    prove every i in 0..count.among.shares.size {
      i == bloc or other.among.shares[i].seats >= count.among.shares[i].seats
    } by {
      if i != bloc {
        bloc_keeps_seats(
          count,
          other,
          i,
          Contest { ..contest, votes: contest.votes + 1 },
          contest.votes,
        )
      }
    }

    gains_at_a_cost(count.among, other.among, bloc)
  } else {
    // Nobody who has a seat falls below the quorum.
    shift_moves_one_total(count.election, other.election, at, change)
    prove every i, share in before.shares {
      share.seats == 0 or (not count.election.shuts_out(i) and not other.election.shuts_out(i))
    } by {
      if share.seats > 0 { holder_stays_in(count, other, i, contest, contest.votes) }
    }
  }

  if is_gain {
    gain_costs_holder(count, after, contest)
  } else {
    loss_costs_holder(before, after, contest)
  }
}

// No seat has a lower quotient than the holder's last. So if the holder kept that one, everybody
// would keep theirs, and the rival would have one more than there are.
proof fn gain_costs_holder(count: Count, after: Split, contest: Contest) {
  require is_narrowest(count, contest) and contest.is_rivals_gain(count)

  spec before = count.split(contest.round)
  spec next = challenge(count, contest.round, contest.rival)

  require before.open == 0 and keeps_other_holders(before, after, contest.rival)
  require after.shares[contest.rival].votes == next.votes + contest.votes

  claim after.shares[contest.holder].seats < before.shares[contest.holder].seats

  (method, held, rival) =
    (before.method, before.shares[contest.holder], before.shares[contest.rival])
  last = method.quotient(held.votes, held.seats - 1)
  raised = method.quotient(after.shares[contest.rival].votes, rival.seats)
  if after.shares[contest.holder].seats >= held.seats {
    against_bar(method, after.shares[contest.holder], after.bar, held.seats - 1)
    distance_closes_gap(last, next)
    order_is_transitive(raised, last, after.bar)
    against_bar(method, after.shares[contest.rival], after.bar, rival.seats)
    prove every i, share in before.shares {
      i == contest.rival or after.shares[i].seats >= share.seats
    } by {
      if are_rivals(before, i, contest.rival) {
        holder_is_last(count, contest, i)
        order_is_transitive(method.quotient(share.votes, share.seats - 1), last, after.bar)
      }
    }

    gains_at_a_cost(before, after, contest.rival)
  }
}

// If the holder kept its seat, the bar would have fallen below the rival's next quotient.
proof fn loss_costs_holder(before: Split, after: Split, contest: Contest) {
  require are_rivals(before, contest.holder, contest.rival) and before.open == 0
  require contest.votes
    == distance(last_won(before, contest.holder), before.shares[contest.rival].next(before.method))
  require before.shares[contest.rival].seats >= before.shares[contest.holder].seats
  require keeps_other_holders(before, after, contest.holder)
  require after.shares[contest.holder].votes == before.shares[contest.holder].votes - contest.votes
  claim after.shares[contest.holder].seats < before.shares[contest.holder].seats

  (method, held, rival) =
    (before.method, before.shares[contest.holder], before.shares[contest.rival])
  lowered = method.quotient(after.shares[contest.holder].votes, held.seats - 1)
  if after.shares[contest.holder].seats >= held.seats {
    against_bar(method, after.shares[contest.holder], after.bar, held.seats - 1)
    distance_closes_gap(method.quotient(held.votes, held.seats - 1), rival.next(method))
    order_is_transitive(rival.next(method), lowered, after.bar)
    order_is_transitive(before.bar, rival.next(method), after.bar)
    against_bar(method, after.shares[contest.rival], after.bar, rival.seats)
    prove every i, share in before.shares { after.shares[i].seats >= share.seats } by {
      if i != contest.holder and share.seats > 0 {
        order_is_transitive(method.quotient(share.votes, share.seats - 1), before.bar, after.bar)
        against_bar(method, after.shares[i], after.bar, share.seats - 1)
      }
    }

    // Everybody keeps their seats, so there's none for the rival to have gained.
    gains_at_a_cost(before, after, contest.rival)
  }
}

proof fn gains_at_a_cost(before: Split, after: Split, at: Size) {
  require at < before.shares.size and after.shares.size == before.shares.size
  require before.open == 0 and after.seats <= before.seats
  require every i, share in before.shares { i == at or after.shares[i].seats >= share.seats }
  claim after.shares[at].seats <= before.shares[at].seats
}

// A seat with a lower quotient than the holder's would have been the closer contest.
proof fn holder_is_last(count: Count, contest: Contest, at: Size) {
  require is_narrowest(count, contest) and contest.is_rivals_gain(count)
  require are_rivals(count.split(contest.round), at, contest.rival)

  spec last = last_won(count.split(contest.round), contest.holder)
  spec other = last_won(count.split(contest.round), at)
  claim not last.beats(other)

  if last.beats(other) {
    near = gap_between(count, contest.round, at, contest.rival)
    far = gap_between(count, contest.round, contest.holder, contest.rival)
    split = count.split(contest.round)
    order_is_transitive(other, split.bar, split.shares[contest.rival].next(split.method))
    if contest.is_from_outside(count) { prove split.shares[contest.rival].seats == 0 }
    lower_is_nearer(last, other, challenge(count, contest.round, contest.rival), near, far)
  }
}

proof fn lower_is_nearer(high: Quotient, low: Quotient, behind: Quotient, near: Gap, far: Gap) {
  require high.beats(low) and behind.divisor <= high.divisor
  require low.beats(behind) or behind.divisor <= low.divisor
  require near == Gap(low, behind) and far == Gap(high, behind)
  claim near.is_below(far) and distance(low, behind) <= distance(high, behind)

  rounding_keeps_order(near, far)
  distance_is_rounded_gap(low, behind, near)
}

proof fn distance_is_rounded_gap(ahead: Quotient, behind: Quotient, gap: Gap) {
  require gap == Gap(ahead, behind)
  claim distance(ahead, behind) == gap.numerator.ceil_div(gap.denominator)
}

proof fn rounding_keeps_order(near: Gap, far: Gap) {
  require near.is_below(far)
  claim near.numerator.ceil_div(near.denominator) <= far.numerator.ceil_div(far.denominator)

  rounded = far.numerator.ceil_div(far.denominator)
  prove far.numerator * near.denominator <= rounded * far.denominator * near.denominator
}

proof fn distance_closes_gap(ahead: Quotient, behind: Quotient) {
  spec votes = distance(ahead, behind)
  claim if ahead.beats(behind) { votes > 0 }
  claim if behind.divisor <= ahead.divisor {
    (behind.votes + votes) * ahead.divisor >= ahead.votes * behind.divisor
  } else {
    votes <= ahead.votes and behind.votes * ahead.divisor >= (ahead.votes - votes) * behind.divisor
  }
}
