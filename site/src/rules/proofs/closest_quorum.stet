part of closest

spec fn moved(a: Election, b: Election, bloc: Size) -> Int {
  require have_same_rules(a, b) and bloc < a.blocs.size

  total(b.blocs[bloc]) - total(a.blocs[bloc])
}

// No bloc's total moves by more than the error, together with one other's or with all the others'.
spec fn moves_within(a: Election, b: Election, error: Int) -> Bool {
  have_same_rules(a, b) and every i in 0..a.blocs.size {
    own = moved(a, b, i)
    own.abs() + (b.total_votes() - a.total_votes() - own).abs() <= error
      and every j in 0..a.blocs.size { i == j or own.abs() + moved(a, b, j).abs() <= error }
  }
}

proof fn errors_move_totals_less(a: Election, b: Election, error: Int) {
  require is_within(a, b, error)
  claim moves_within(a, b, error)

  bounds = bloc_errors(a, b)
  prove every i in 0..a.blocs.size { moved(a, b, i).abs() <= bounds[i] } by {
    total_moves_less(a.blocs[i], b.blocs[i], a.blocs[i].size)
  }

  bounds_hold_moves(a, b, bounds)
}

proof fn shift_moves_one_total(a: Election, b: Election, at: Size, change: Int) {
  require at < a.blocs.size and has_shifted_total(a, b, at, change)
  claim moves_within(a, b, change.abs()) and b.total_votes() == a.total_votes() + change

  bounds = range_list(0, a.blocs.size).map(_ => 0).with_item_at(at, change.abs())
  bounds_hold_moves(a, b, bounds)
}

proof fn bounds_hold_moves(a: Election, b: Election, bounds: [Int]) {
  require have_same_rules(a, b) and bounds.size == a.blocs.size
  require every i in 0..a.blocs.size { moved(a, b, i).abs() <= bounds[i] }
  claim moves_within(a, b, bounds.sum())

  prove every i in 0..a.blocs.size {
    own = moved(a, b, i)
    own.abs() + (b.total_votes() - a.total_votes() - own).abs() <= bounds.sum()
      and every j in 0..a.blocs.size { i == j or own.abs() + moved(a, b, j).abs() <= bounds.sum() }
  } by {
    others_move_less(a, b, bounds, i, a.blocs.size)
    two_terms(bounds, i)
  }
}

proof fn others_move_less(a: Election, b: Election, bounds: [Int], at: Size, size: Size) {
  require have_same_rules(a, b) and bounds.size == a.blocs.size and size <= bounds.size
  require at < bounds.size and every i in 0..a.blocs.size { moved(a, b, i).abs() <= bounds[i] }

  spec all = b.blocs[..size].sum(bloc => total(bloc)) - a.blocs[..size].sum(bloc => total(bloc))
  claim if at < size {
    (all - moved(a, b, at)).abs() <= bounds[..size].sum() - bounds[at]
  } else {
    all.abs() <= bounds[..size].sum()
  }

  if size > 0 { others_move_less(a, b, bounds, at, size - 1) }
}

// A bloc's own votes move it further against the quorum than any others do.
proof fn own_votes_count_most(quorum: Quorum, own: Int, others: Int, error: Int) {
  require own.abs() + others.abs() <= error
  claim (1000 * own - quorum * (own + others)).abs() <= (1000 - quorum) * error
}

proof fn holder_stays_in(count: Count, other: Count, at: Size, contest: Contest, error: Int) {
  require at < count.within.size and count.among.shares[at].seats > 0
  require is_no_closer(count, :among, contest) and error <= contest.votes
  require has_no_fall_within(count, error) and moves_within(count.election, other.election, error)
  claim not count.election.shuts_out(at) and not other.election.shuts_out(at)

  (a, b) = (count.election, other.election)
  (votes, all, own) = (total(a.blocs[at]), a.total_votes(), moved(a, b, at))
  if a.quorum > 0 and a.blocs.size > 1 {
    if votes == all {
      // It can't fall by its own loss, but a rival would catch up before that came to all its
      // votes.
      rival = if at == 0 { 1 } else { 0 }
      prove is_covered(count, :among, at, rival, contest)
      prove total(a.blocs[rival]) == 0
      prove shortfall_of(a, rival) <= votes
      prove distance(last_won(count.among, at), challenge(count, :among, rival)) <= votes
      prove error <= votes
    }

    prove 1000 * (votes - error) >= a.quorum * (all - error)
    own_votes_count_most(a.quorum, own, b.total_votes() - all - own, error)
  }
}

proof fn rival_stays_out(a: Election, b: Election, at: Size, error: Int) {
  require at < a.blocs.size and moves_within(a, b, error) and error < shortfall_of(a, at)
  claim b.shuts_out(at)

  own = moved(a, b, at)
  own_votes_count_most(a.quorum, own, b.total_votes() - a.total_votes() - own, error)
}

// It still reaches the quorum, and each rival either stays below that or stays behind.
proof fn bloc_keeps_seats(count: Count, other: Count, at: Size, contest: Contest, error: Int) {
  require at < count.within.size and is_no_closer(count, :among, contest) and error < contest.votes
  require has_no_fall_within(count, error) and moves_within(count.election, other.election, error)
  require count.within.size > 1 or total(other.election.blocs[at]) > 0
  claim other.among.shares[at].seats >= count.among.shares[at].seats

  (before, after) = (count.among, other.among)
  if before.shares[at].seats > 0 {
    holder_stays_in(count, other, at, contest, error)
    prove every i in 0..before.shares.size { i == at or still_leads(before, after, at, i) } by {
      if i != at and not other.election.shuts_out(i) {
        prove is_covered(count, :among, at, i, contest)
        if error < shortfall_of(count.election, i) {
          rival_stays_out(count.election, other.election, i, error)
        }

        stays_ahead(
          last_won(before, at),
          challenge(count, :among, i),
          before.method.quotient(after.shares[at].votes, before.shares[at].seats - 1),
          before.method.quotient(after.shares[i].votes, before.shares[i].seats),
        )
      }
    }

    share_keeps_seats(before, after, at)
  }
}

proof fn fall_is_enough(count: Count, fall: Fall) {
  require fall.bloc < count.within.size and fall_of(count, fall.bloc) == fall
  claim costs_every_seat(count, fall)

  prove every other: Count {
    if has_shifted_total(count.election, other.election, fall.bloc, -fall.votes) {
      other.election.shuts_out(fall.bloc) and other.among.shares[fall.bloc].seats == 0
    }
  } by {
    shift_moves_one_total(count.election, other.election, fall.bloc, -fall.votes)
  }
}
