// The smallest counting error that could change the result. A list's own margins can miss it, since
// an error in one list's votes may move only its ally's seat.
import ./count { Bloc, Count, Election, Position, Round, total }
import ./outcomes { against_bar }
import ./quotient { Method, Quotient, Tenths, max_lists, max_seats, max_votes, order_is_transitive }
import ./split { Share, Split, is_at_least, is_cut_at, reach, sum_of_reaches }

part proofs/closest
part proofs/closest_is_enough

// An error of this many votes brings the rival's next quotient up to the holder's last.
pub data Contest { round: Round, holder: Size, rival: Size, votes: Int }

// It's none if there's only one list.
pub fn closest_contest(count: Count) -> Contest? {
  // A smaller error costs no list a seat, however it's spread over the lists.
  claim if result is some(contest) { withstands(count, contest.votes - 1) }

  // And that error is enough, so the number is neither too large nor too small.
  claim if result is some(contest) { is_contest(count, contest) and contest.votes > 0 }
  claim if result is some(contest) and count.open() == 0 { is_enough(count, contest) }
  claim (result is none)
    == (is_uncontested(count.among) and every inner in count.within { is_uncontested(inner) })
  claim never panics
  claim terminates

  var closest = closer_of(none, :among, count.among)
  for bloc, inner in count.within {
    invariant is_no_closer(count.among, closest)
    invariant every i in 0..bloc { is_no_closer(count.within[i], closest) }
    invariant if closest is some(best) {
      is_closest(count, best) and (if best.round is :within(earlier) { earlier < bloc })
    }

    closest = closer_of(closest, :within(bloc), inner)
  }

  proof smaller_errors_are_harmless(count, closest)
  proof closest_is_enough(count, closest)
  closest
}

// A vote moves the quotient with the smaller divisor furthest. So the error is in extra votes for
// the rival if that's the rival's quotient, and otherwise in fewer votes for the holder.
pub fn Contest.is_rivals_gain(self, count: Count) -> Bool {
  require count.has(@round) and max(@holder, @rival) < count.split(@round).shares.size

  split = count.split(@round)
  split.shares[@rival].seats < split.shares[@holder].seats
}

// The two compete in the same round, where the holder has a seat.
pub spec fn is_contest(count: Count, contest: Contest) -> Bool {
  count.has(contest.round) and are_rivals(count.split(contest.round), contest.holder, contest.rival)
}

pub spec fn are_rivals(split: Split, holder: Size, rival: Size) -> Bool {
  holder < split.shares.size
    and rival < split.shares.size
    and holder != rival
    and split.shares[holder].seats > 0
}

pub spec fn is_uncontested(split: Split) -> Bool {
  split.shares.size < 2 or every share in split.shares { share.seats == 0 }
}

// Every recount with the contest's error costs the holder a seat.
pub spec fn is_enough(count: Count, contest: Contest) -> Bool {
  require is_contest(count, contest)

  held = count.split(contest.round).shares[contest.holder]
  (contest.is_rivals_gain(count) or contest.votes <= held.votes) and every other: Count {
    if has_error(count, other, contest) {
      other.split(contest.round).shares[contest.holder].seats < held.seats
    }
  }
}

// The second count differs just by the rival's extra votes, or by the holder's missing ones.
pub spec fn has_error(count: Count, other: Count, contest: Contest) -> Bool {
  require is_contest(count, contest)

  is_gain = contest.is_rivals_gain(count)
  at = if is_gain { contest.rival } else { contest.holder }
  change = if is_gain { contest.votes } else { -contest.votes }
  other.election.seats == count.election.seats and match contest.round {
    :among => is_shifted(count.among, other.among, at, change)
    :within(bloc) => is_shifted(count.among, other.among, bloc, change)
      and is_shifted(count.within[bloc], other.within[bloc], at, change)
  }
}

pub spec fn is_shifted(before: Split, after: Split, at: Size, change: Int) -> Bool {
  after.method == before.method
    and after.shares.size == before.shares.size
    and every i, share in before.shares {
      after.shares[i].votes == share.votes + if i == at { change } else { 0 }
    }
}

pub spec fn withstands(count: Count, error: Int) -> Bool {
  every other: Count {
    every at: Position {
      if count.election.has(at) and is_within(count.election, other.election, error) {
        other.seats(at) >= count.seats(at)
      }
    }
  }
}

// The second election has some votes, and differs from the first by no more than `error` of them.
pub spec fn is_within(a: Election, b: Election, error: Int) -> Bool {
  a.method == b.method
    and a.seats == b.seats
    and a.blocs.size == b.blocs.size
    and (every i in 0..a.blocs.size { a.blocs[i].size == b.blocs[i].size })
    and (any bloc in b.blocs { total(bloc) > 0 })
    and bloc_errors(a, b).sum() <= error
}

pub spec fn bloc_errors(a: Election, b: Election) -> List<Int> {
  range_list(0, min(a.blocs.size, b.blocs.size)).map(i => errors(a.blocs[i], b.blocs[i]).sum())
}

pub spec fn errors(a: Bloc, b: Bloc) -> List<Int> {
  range_list(0, min(a.size, b.size)).map(i => (a[i] - b[i]).abs())
}

// Returns this round's closest contest, unless the one that's known already is as close.
fn closer_of(known: Contest?, round: Round, split: Split) -> Contest? {
  proved require if known is some(was) { was.round != round }
  claim is_no_closer(split, result)
  claim if known is some(was) { result is some(now) and now.votes <= was.votes }
  claim result == known or is_better_find(known, round, split, result)
  claim is_ahead_of_all(split, round, result)
  claim never panics
  claim terminates

  var closest = known
  for holder, held in split.shares {
    for rival, other in split.shares {
      invariant every i in 0..holder {
        every j in 0..split.shares.size {
          is_covered(split, i, j, closest) and is_ahead(split, round, i, j, closest)
        }
      }

      invariant every j in 0..rival {
        is_covered(split, holder, j, closest) and is_ahead(split, round, holder, j, closest)
      }

      invariant closest == known or is_better_find(known, round, split, closest)

      if rival == holder or held.seats == 0 { continue }
      votes = distance(split.method.quotient(held.votes, held.seats - 1), other.next(split.method))
      contest = Contest { round, holder, rival, votes }
      if closest is some(best) and not is_closer(split, contest, best) { continue }
      proof stays_the_narrowest(split, closest, contest)
      closest = contest
    }
  }

  closest
}

// Two contests can take the same whole number of votes, and yet only one of their seats would move.
// That's the one in the earlier round, or within a round, the one whose exact gap is smaller.
fn is_closer(split: Split, contest: Contest, best: Contest) -> Bool {
  proved require are_rivals(split, contest.holder, contest.rival)
  proved require best.round != contest.round or are_rivals(split, best.holder, best.rival)

  if contest.votes != best.votes or contest.round != best.round {
    return contest.votes < best.votes
  }

  gap_between(split, contest.holder, contest.rival)
    .is_below(gap_between(split, best.holder, best.rival))
}

// The most that votes times a divisor can be.
const max_product = max_lists * max_votes * (20 * max_seats + 10)

type Difference = Int where -max_product <= it <= max_product

// The votes that bring two quotients level, as an exact fraction.
data Gap { numerator: Difference, denominator: Tenths }

fn Gap.new(ahead: Quotient, behind: Quotient) -> Gap {
  Gap {
    numerator: ahead.votes * behind.divisor - behind.votes * ahead.divisor,
    denominator: max(ahead.divisor, behind.divisor),
  }
}

fn Gap.is_below(self, other: Gap) -> Bool {
  @numerator * other.denominator < other.numerator * @denominator
}

fn gap_between(split: Split, holder: Size, rival: Size) -> Gap {
  proved require are_rivals(split, holder, rival)

  held = split.shares[holder]
  Gap(split.method.quotient(held.votes, held.seats - 1), split.shares[rival].next(split.method))
}

// The fewest whole votes that close the gap.
fn distance(ahead: Quotient, behind: Quotient) -> Int {
  gap = Gap(ahead, behind)
  gap.numerator.ceil_div(gap.denominator)
}
