part of closest

spec fn is_measured(split: Split, contest: Contest) -> Bool {
  if not are_rivals(split, contest.holder, contest.rival) { return false }
  held = split.shares[contest.holder]
  last = split.method.quotient(held.votes, held.seats - 1)
  contest.votes == distance(last, split.shares[contest.rival].next(split.method))
}

spec fn is_better_find(known: Contest?, round: Round, split: Split, found: Contest?) -> Bool {
  found is some(now)
    and now.round == round
    and is_measured(split, now)
    and (if known is some(was) { now.votes < was.votes })
}

// If these two have a contest that takes the same votes as `closest`, its exact gap is no smaller.
spec fn is_ahead(split: Split, round: Round, holder: Size, rival: Size, closest: Contest?) -> Bool {
  best = closest else return true
  if best.round == round
      and is_measured(split, best)
      and is_measured(split, Contest { ..best, holder, rival }) {
    not gap_between(split, holder, rival).is_below(gap_between(split, best.holder, best.rival))
  } else {
    true
  }
}

spec fn is_ahead_of_all(split: Split, round: Round, closest: Contest?) -> Bool {
  every i in 0..split.shares.size {
    every j in 0..split.shares.size { is_ahead(split, round, i, j, closest) }
  }
}

spec fn is_narrowest(split: Split, contest: Contest) -> Bool {
  is_measured(split, contest)
    and is_no_closer(split, contest)
    and is_ahead_of_all(split, contest.round, contest)
}

// A contest within a bloc is only chosen if its error is too small to move a seat among the blocs.
spec fn is_closest(count: Count, contest: Contest) -> Bool {
  count.has(contest.round)
    and is_narrowest(count.split(contest.round), contest)
    and (contest.round == :among
      or is_no_closer(count.among, Contest { ..contest, votes: contest.votes + 1 }))
}

proof fn stays_the_narrowest(split: Split, closest: Contest?, contest: Contest) {
  require is_measured(split, contest)
  require if closest is some(best) {
    (best.round != contest.round or is_measured(split, best)) and is_closer(split, contest, best)
  }

  claim every i in 0..split.shares.size {
    every j in 0..split.shares.size {
      if is_covered(split, i, j, closest) and is_ahead(split, contest.round, i, j, closest) {
        is_ahead(split, contest.round, i, j, contest)
      }
    }
  }
}

proof fn closest_is_enough(count: Count, closest: Contest?) {
  require if closest is some(contest) { is_closest(count, contest) }
  claim if closest is some(contest) { contest.votes > 0 }
  claim if closest is some(contest) and count.open() == 0 { is_enough(count, contest) }

  if closest is some(contest) {
    split = count.split(contest.round)
    held = split.shares[contest.holder]
    last = split.method.quotient(held.votes, held.seats - 1)
    next = split.shares[contest.rival].next(split.method)
    order_is_transitive(last, split.bar, next)
    distance_closes_gap(last, next)
    if count.open() == 0 {
      prove every other: Count {
        if has_error(count, other, contest) {
          other.split(contest.round).shares[contest.holder].seats < held.seats
        }
      } by {
        error_costs_holder(count, other, contest)
      }
    }
  }
}

proof fn error_costs_holder(count: Count, other: Count, contest: Contest) {
  require is_closest(count, contest) and contest.votes > 0 and count.open() == 0
  require has_error(count, other, contest)
  claim other.split(contest.round).shares[contest.holder].seats
    < count.split(contest.round).shares[contest.holder].seats

  (before, after) = (count.split(contest.round), other.split(contest.round))
  prove count.among.open == 0 and before.open == 0
  if contest.round is :within(bloc) {
    // Every bloc keeps its seats, so this one has no more to share than it had.
    prove every i in 0..count.among.shares.size {
      i == bloc or other.among.shares[i].seats >= count.among.shares[i].seats
    } by {
      if i != bloc {
        share_keeps_seats(count.among, other.among, i, Contest {
          ..contest,
          votes: contest.votes + 1,
        })
      }
    }

    gains_at_a_cost(count.among, other.among, bloc)
  }

  if contest.is_rivals_gain(count) {
    gain_costs_holder(before, after, contest)
  } else {
    loss_costs_holder(before, after, contest)
  }
}

// No seat has a lower quotient than the holder's last. So if the holder kept that one, everybody
// would keep theirs, and the rival would have one more than there are.
proof fn gain_costs_holder(before: Split, after: Split, contest: Contest) {
  require is_narrowest(before, contest) and before.open == 0 and after.seats <= before.seats
  require before.shares[contest.rival].seats < before.shares[contest.holder].seats
  require is_shifted(before, after, contest.rival, contest.votes)
  claim after.shares[contest.holder].seats < before.shares[contest.holder].seats

  (method, held, rival) =
    (before.method, before.shares[contest.holder], before.shares[contest.rival])
  last = method.quotient(held.votes, held.seats - 1)
  raised = method.quotient(after.shares[contest.rival].votes, rival.seats)
  if after.shares[contest.holder].seats >= held.seats {
    against_bar(method, after.shares[contest.holder], after.bar, held.seats - 1)
    distance_closes_gap(last, rival.next(method))
    order_is_transitive(raised, last, after.bar)
    against_bar(method, after.shares[contest.rival], after.bar, rival.seats)
    prove every i, share in before.shares {
      i == contest.rival or after.shares[i].seats >= share.seats
    } by {
      if are_rivals(before, i, contest.rival) {
        holder_is_last(before, contest, i)
        order_is_transitive(method.quotient(share.votes, share.seats - 1), last, after.bar)
      }
    }

    gains_at_a_cost(before, after, contest.rival)
  }
}

// If the holder kept its seat, the bar would have fallen below the rival's next quotient.
proof fn loss_costs_holder(before: Split, after: Split, contest: Contest) {
  require is_measured(before, contest) and before.open == 0 and after.seats <= before.seats
  require before.shares[contest.rival].seats >= before.shares[contest.holder].seats
  require is_shifted(before, after, contest.holder, -contest.votes)
  claim after.shares[contest.holder].seats < before.shares[contest.holder].seats

  (method, held, rival) =
    (before.method, before.shares[contest.holder], before.shares[contest.rival])
  lowered = method.quotient(after.shares[contest.holder].votes, held.seats - 1)
  if after.shares[contest.holder].seats >= held.seats {
    against_bar(method, after.shares[contest.holder], after.bar, held.seats - 1)
    distance_closes_gap(method.quotient(held.votes, held.seats - 1), rival.next(method))
    order_is_transitive(rival.next(method), lowered, after.bar)
    order_is_transitive(before.bar, rival.next(method), after.bar)
    against_bar(method, after.shares[contest.rival], after.bar, rival.seats)
    prove every i, share in before.shares { after.shares[i].seats >= share.seats } by {
      if i != contest.holder and share.seats > 0 {
        order_is_transitive(method.quotient(share.votes, share.seats - 1), before.bar, after.bar)
        against_bar(method, after.shares[i], after.bar, share.seats - 1)
      }
    }

    // Everybody keeps their seats, so there's none for the rival to have gained.
    gains_at_a_cost(before, after, contest.rival)
  }
}

proof fn gains_at_a_cost(before: Split, after: Split, at: Size) {
  require at < before.shares.size and after.shares.size == before.shares.size
  require before.open == 0 and after.seats <= before.seats
  require every i, share in before.shares { i == at or after.shares[i].seats >= share.seats }
  claim after.shares[at].seats <= before.shares[at].seats
}

// A seat with a lower quotient than the holder's would have been the closer contest.
proof fn holder_is_last(split: Split, contest: Contest, at: Size) {
  require is_narrowest(split, contest) and are_rivals(split, at, contest.rival)

  spec held = split.shares[contest.holder]
  spec last = split.method.quotient(held.votes, held.seats - 1)
  spec other = split.method.quotient(split.shares[at].votes, split.shares[at].seats - 1)

  require split.shares[contest.rival].seats < held.seats

  claim not last.beats(other)

  next = split.shares[contest.rival].next(split.method)
  if last.beats(other) {
    near = gap_between(split, at, contest.rival)
    far = gap_between(split, contest.holder, contest.rival)
    lower_is_nearer(last, other, next, near, far)
  }
}

proof fn lower_is_nearer(high: Quotient, low: Quotient, behind: Quotient, near: Gap, far: Gap) {
  require high.beats(low) and low.beats(behind) and behind.divisor <= high.divisor
  require near == Gap(low, behind) and far == Gap(high, behind)
  claim near.is_below(far) and distance(low, behind) <= distance(high, behind)

  rounding_keeps_order(near, far)
  distance_is_rounded_gap(low, behind, near)
}

proof fn distance_is_rounded_gap(ahead: Quotient, behind: Quotient, gap: Gap) {
  require gap == Gap(ahead, behind)
  claim distance(ahead, behind) == gap.numerator.ceil_div(gap.denominator)
}

proof fn rounding_keeps_order(near: Gap, far: Gap) {
  require near.is_below(far)
  claim near.numerator.ceil_div(near.denominator) <= far.numerator.ceil_div(far.denominator)

  rounded = far.numerator.ceil_div(far.denominator)
  prove far.numerator * near.denominator <= rounded * far.denominator * near.denominator
}

proof fn distance_closes_gap(ahead: Quotient, behind: Quotient) {
  spec votes = distance(ahead, behind)
  claim if ahead.beats(behind) { votes > 0 }
  claim if behind.divisor <= ahead.divisor {
    (behind.votes + votes) * ahead.divisor >= ahead.votes * behind.divisor
  } else {
    votes <= ahead.votes and behind.votes * ahead.divisor >= (ahead.votes - votes) * behind.divisor
  }
}
