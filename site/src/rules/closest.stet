// The smallest counting error that could change the result. A list's own margins can miss it, since
// an error in one list's votes may move only its ally's seat.
import ./count { Bloc, Count, Election, Position, Round, total }
import ./quotient { Method, Quotient }
import ./split { Share, Split, is_at_least, is_cut_at, reach, sum_of_reaches }

part proofs/closest

// An error of this many votes brings the rival's next quotient up to the holder's last.
pub data Contest { round: Round, holder: Size, rival: Size, votes: Int }

// It's none if there's only one list.
pub fn closest_contest(count: Count) -> Contest? {
  // A smaller error costs no list a seat, however it's spread over the lists.
  claim if result is some(contest) { withstands(count, contest.votes - 1) }

  var closest = closer_of(none, :among, count.among)
  for bloc, inner in count.within {
    invariant is_no_closer(count.among, closest)
    invariant every i in 0..bloc { is_no_closer(count.within[i], closest) }

    closest = closer_of(closest, :within(bloc), inner)
  }

  proof smaller_errors_are_harmless(count, closest)
  closest
}

// A vote moves the quotient with the smaller divisor furthest. So the error is in extra votes for
// the rival if that's the rival's quotient, and otherwise in fewer votes for the holder.
pub fn Contest.is_rivals_gain(self, count: Count) -> Bool {
  split = count.split(@round)
  split.shares[@rival].seats < split.shares[@holder].seats
}

pub spec fn withstands(count: Count, error: Int) -> Bool {
  every other: Count {
    every at: Position {
      if count.election.has(at) and is_within(count.election, other.election, error) {
        other.seats(at) >= count.seats(at)
      }
    }
  }
}

// The second election has some votes, and differs from the first by no more than `error` of them.
pub spec fn is_within(a: Election, b: Election, error: Int) -> Bool {
  a.method == b.method
    and a.seats == b.seats
    and a.blocs.size == b.blocs.size
    and (every i in 0..a.blocs.size { a.blocs[i].size == b.blocs[i].size })
    and (any bloc in b.blocs { total(bloc) > 0 })
    and bloc_errors(a, b).sum() <= error
}

pub spec fn bloc_errors(a: Election, b: Election) -> List<Int> {
  range_list(0, min(a.blocs.size, b.blocs.size)).map(i => errors(a.blocs[i], b.blocs[i]).sum())
}

pub spec fn errors(a: Bloc, b: Bloc) -> List<Int> {
  range_list(0, min(a.size, b.size)).map(i => (a[i] - b[i]).abs())
}

// Returns this round's closest contest, unless the one that's known already is as close.
fn closer_of(known: Contest?, round: Round, split: Split) -> Contest? {
  claim is_no_closer(split, result)
  claim if known is some(was) { result is some(now) and now.votes <= was.votes }

  var closest = known
  for holder, held in split.shares {
    for rival, other in split.shares {
      invariant if known is some(was) { closest is some(now) and now.votes <= was.votes }
      invariant every i in 0..holder {
        every j in 0..split.shares.size { is_covered(split, i, j, closest) }
      }

      invariant every j in 0..rival { is_covered(split, holder, j, closest) }

      if rival == holder or held.seats == 0 { continue }
      votes = distance(split.method.quotient(held.votes, held.seats - 1), other.next(split.method))
      contest = Contest { round, holder, rival, votes }
      if closest is some(best) and not is_closer(split, contest, best) { continue }
      closest = contest
    }
  }

  closest
}

// Two contests can take the same whole number of votes, and yet only one of their seats would move.
// That's the one in the earlier round, or within a round, the one whose exact gap is smaller.
fn is_closer(split: Split, contest: Contest, best: Contest) -> Bool {
  if contest.votes != best.votes or contest.round != best.round {
    return contest.votes < best.votes
  }

  (own, other) = (contest.gap_in(split), best.gap_in(split))
  own.numerator * other.denominator < other.numerator * own.denominator
}

// The votes that bring two quotients level, as an exact fraction.
data Gap { numerator: Int, denominator: Int }

fn Gap.new(ahead: Quotient, behind: Quotient) -> Gap {
  Gap {
    numerator: ahead.votes * behind.divisor - behind.votes * ahead.divisor,
    denominator: max(ahead.divisor, behind.divisor),
  }
}

fn Contest.gap_in(self, split: Split) -> Gap {
  held = split.shares[@holder]
  Gap(split.method.quotient(held.votes, held.seats - 1), split.shares[@rival].next(split.method))
}

// The fewest whole votes that close the gap.
fn distance(ahead: Quotient, behind: Quotient) -> Int {
  gap = Gap(ahead, behind)
  gap.numerator.ceil_div(gap.denominator)
}
