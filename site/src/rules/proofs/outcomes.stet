part of outcomes

pub proof fn outcomes_of_list(count: Count, at: Position) {
  require count.election.has(at) and count.election.has_votes()

  spec inner = count.within[at.bloc]
  spec has_chance =
    inner.is_next_in_line(at.member) and (inner.open > 0 or count.among.is_tied(at.bloc))
  claim every own: Int {
    can_end_with(count.election, at, own)
      == (own == count.seats(at) or (has_chance and own == count.seats(at) + 1))
  }

  allies = count.election.blocs[at.bloc].map(votes => Total(votes))
  totals = count.election.competing_votes()
  seats_need_votes(count, at.bloc)
  outcomes_of_round(count.among, totals, count.among.seats, at.bloc)
  outcomes_of_round(inner, allies, inner.seats, at.member)
  if count.among.is_tied(at.bloc) {
    bloc_has_room(count, at.bloc)
    outcomes_of_round(inner, allies, inner.seats + 1, at.member)
  }

  (method, seats, sure) = (count.election.method, count.election.seats, count.seats(at))
  prove every shared: Int {
    every own: Int {
      if can_win(method, seats, totals, at.bloc, shared)
          and can_win(method, shared, allies, at.member, own) {
        own == sure or (has_chance and own == sure + 1)
      }
    }
  }

  both_rounds(count.election, at, inner.seats, sure)
  if has_chance {
    both_rounds(
      count.election,
      at,
      if inner.open > 0 { inner.seats } else { inner.seats + 1 },
      sure + 1,
    )
  }
}

proof fn both_rounds(election: Election, at: Position, shared: Int, own: Int) {
  require election.has(at) and 0 <= shared <= max_seats
  require can_win(election.method, election.seats, election.competing_votes(), at.bloc, shared)
  require can_win(
    election.method,
    shared,
    election.blocs[at.bloc].map(votes => Total(votes)),
    at.member,
    own,
  )
  claim can_end_with(election, at, own)
}

pub proof fn who_is_undecided(split: Split, seats: Int) {
  spec spare = seats - split.seats + split.open

  require seats <= max_seats
  require spare == 0 or (split.bar.votes > 0 and 0 < spare <= split.leaders())

  claim every at in 0..split.shares.size {
    is_undecided(split, seats, at) == (split.is_next_in_line(at) and 0 < spare < split.leaders())
  } by {
    votes = split.shares.map(share => share.votes)
    outcomes_of_round(split, votes, seats, at)
    if split.is_next_in_line(at) and 0 < spare < split.leaders() {
      prove can_win(split.method, seats, votes, at, split.shares[at].seats)
      prove can_win(split.method, seats, votes, at, split.shares[at].seats + 1)
    }
  }
}

pub proof fn bloc_has_room(count: Count, bloc: Size) {
  require bloc < count.within.size
  claim count.within[bloc].seats + count.among.open <= count.election.seats
}

// A bloc with no votes has no seat to share, and no chance of one.
pub proof fn seats_need_votes(count: Count, bloc: Size) {
  require bloc < count.within.size and count.election.has_votes()

  spec inner = count.within[bloc]
  claim count.among.bar.votes > 0
  claim inner.bar.votes > 0
    or (inner.seats == 0 and inner.open == 0 and not count.among.is_tied(bloc))

  if inner.bar.votes == 0 {
    prove every votes in count.election.blocs[bloc] { votes == 0 }
  }
}

// The seats beyond those awarded go to any of those who are next in line, one each.
proof fn outcomes_of_round(split: Split, votes: [Total], seats: Int, at: Size) {
  require has_same_votes(split, votes) and at < votes.size and seats <= max_seats

  spec spare = seats - split.seats + split.open

  require spare == 0 or (split.bar.votes > 0 and 0 < spare <= split.leaders())

  spec awarded = split.shares[at].seats
  spec fewest = awarded + if split.is_next_in_line(at) and spare == split.leaders() { 1 } else { 0 }
  spec most = awarded + if split.is_next_in_line(at) and spare > 0 { 1 } else { 0 }
  claim every own: Int {
    can_win(split.method, seats, votes, at, own) == (fewest <= own <= most)
  }

  (low, high) = (floors(split), ceilings(split))
  sums_of_bounds(split)
  prove every it: Allocation {
    if is_fair(split.method, seats, votes, it.won) { fewest <= it.won[at] <= most }
  } by {
    fair_keeps_awards(split, votes, seats, it.won)
    gap_of_sums(low, it.won, at)
    if spare > 0 {
      fair_stays_in_reach(split, votes, seats, it.won)
      gap_of_sums(it.won, high, at)
    }
  }

  prove every own: Int {
    if fewest <= own <= most { can_win(split.method, seats, votes, at, own) }
  } by {
    won = filled(low.with_item_at(at, own), high.with_item_at(at, own), seats)
    bounded_is_fair(split, votes, won)
  }
}

spec fn has_same_votes(split: Split, votes: [Total]) -> Bool {
  votes.size == split.shares.size and every i, share in split.shares { share.votes == votes[i] }
}

spec fn floors(split: Split) -> List<Int> { split.shares.map(share => Int(share.seats)) }

spec fn ceilings(split: Split) -> List<Int> {
  split.shares.map(share => reach(split.method, share, split.bar))
}

proof fn sums_of_bounds(split: Split) {
  claim floors(split).sum() == split.seats - split.open
  claim ceilings(split).sum() == split.seats - split.open + split.leaders()
}

spec fn is_nowhere_above(low: [Int], high: [Int]) -> Bool {
  low.size == high.size and every i in 0..low.size { low[i] <= high[i] }
}

proof fn gap_of_sums(low: [Int], high: [Int], at: Size) {
  require is_nowhere_above(low, high) and at < low.size
  claim high[at] - low[at] <= high.sum() - low.sum()
}

// If one contender had less than its award, another would have more, with a lower quotient.
proof fn fair_keeps_awards(split: Split, votes: [Total], seats: Int, won: [Int]) {
  require has_same_votes(split, votes) and is_fair(split.method, seats, votes, won)
  require seats >= floors(split).sum()
  claim is_nowhere_above(floors(split), won)

  (method, low) = (split.method, floors(split))
  prove every i in 0..won.size { low[i] <= won[i] } by {
    if won[i] < low[i] {
      prove every j in 0..won.size { won[j] <= low[j] } by {
        if won[j] > low[j] {
          against_bar(method, split.shares[j], split.bar, won[j] - 1)
          order_is_transitive(
            split.bar,
            method.quotient(votes[j], won[j] - 1),
            method.quotient(votes[i], won[i]),
          )
        }
      }

      // So nobody has more, and the seats fall short of their sum.
      gap_of_sums(won, low, i)
    }
  }
}

// If one contender had a seat below the bar, another would lack one that reaches it.
proof fn fair_stays_in_reach(split: Split, votes: [Total], seats: Int, won: [Int]) {
  require has_same_votes(split, votes) and is_fair(split.method, seats, votes, won)
  require seats <= ceilings(split).sum() and split.bar.votes > 0
  claim is_nowhere_above(won, ceilings(split))

  (method, high) = (split.method, ceilings(split))
  prove every i in 0..won.size { won[i] <= high[i] } by {
    if won[i] > high[i] {
      against_bar(method, split.shares[i], split.bar, won[i] - 1)
      prove every j in 0..won.size { high[j] <= won[j] } by {
        against_bar(method, split.shares[j], split.bar, won[j])
        order_is_transitive(
          split.bar,
          method.quotient(votes[i], won[i] - 1),
          method.quotient(votes[j], won[j]),
        )
      }

      // So nobody lacks one, and the seats go over their sum.
      gap_of_sums(high, won, i)
    }
  }
}

proof fn bounded_is_fair(split: Split, votes: [Total], won: [Int]) {
  require has_same_votes(split, votes) and won.sum() <= max_seats
  require is_nowhere_above(floors(split), won) and is_nowhere_above(won, ceilings(split))
  claim is_fair(split.method, won.sum(), votes, won)

  method = split.method
  prove every own in won { 0 <= own }
  prove every i in 0..won.size {
    every j in 0..won.size {
      won[i] == 0
        or not method.quotient(votes[j], won[j]).beats(method.quotient(votes[i], won[i] - 1))
    }
  } by {
    if won[i] > 0 {
      against_bar(method, split.shares[i], split.bar, won[i] - 1)
      against_bar(method, split.shares[j], split.bar, won[j])
    }
  }
}

// Where each of a share's quotients stands against the bar.
pub proof fn against_bar(method: Method, share: Share, bar: Quotient, held: Int) {
  require is_cut_at(method, share, bar) and 0 <= held <= max_seats

  spec own = method.quotient(share.votes, held)
  claim own.beats(bar) == (held < share.seats)
  claim if held < reach(method, share, bar) { not bar.beats(own) }
  claim if held >= reach(method, share, bar) and bar.votes > 0 { bar.beats(own) }
}

// Some numbers between the two bounds that add up to `sum`.
spec fn filled(low: [Int], high: [Int], sum: Int) -> List<Int> {
  require is_nowhere_above(low, high) and low.sum() <= sum <= high.sum()
  claim is_nowhere_above(low, result) and is_nowhere_above(result, high) and result.sum() == sum

  if low.size == 0 { return [] }
  last = low.size - 1
  own = min(high[last], sum - low[..last].sum())
  filled(low[..last], high[..last], sum - own) + [own]
}
