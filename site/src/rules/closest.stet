// The smallest counting error that could change the result. A list's own margins can miss it, since
// an error in one list's votes may move only its ally's seat.
import ./count { Bloc, Count, Election, Position, Round, total }
import ./outcomes { against_bar }
import ./quorum { Quorum, shortfall, votes_to_miss }
import ./quotient { Method, Quotient, Tenths, max_lists, max_seats, max_votes, order_is_transitive }
import ./split { Share, Split, is_at_least, is_cut_at, reach, sum_of_reaches }

part proofs/closest
part proofs/closest_is_enough
part proofs/closest_quorum

// An error of this many votes brings the rival's next quotient up to the holder's last. If the
// rival is below the quorum, it's enough to reach that too.
pub data Contest { round: Round, holder: Size, rival: Size, votes: Int }

// An error of this many votes takes a bloc that has seats below the quorum.
pub data Fall { bloc: Size, votes: Int }

// The two ways of losing a seat.
pub type Upset = contest(Contest) | fall(Fall)

pub fn Upset.votes(self) -> Int {
  match self {
    :contest(contest) => contest.votes
    :fall(fall) => fall.votes
  }
}

// It's none if there's only one list.
pub fn smallest_upset(count: Count) -> Upset? {
  // A smaller error costs no list a seat, however it's spread over the lists.
  claim if result is some(upset) { withstands(count, upset.votes() - 1) }

  // And that error is enough, so the number is neither too large nor too small.
  claim if result is some(upset) { is_upset(count, upset) and upset.votes() > 0 }
  claim if result is some(:contest(contest)) and count.open() == 0 { is_enough(count, contest) }
  claim if result is some(:fall(fall)) { costs_every_seat(count, fall) }
  claim (result is none)
    == (is_uncontested(count.among) and every inner in count.within { is_uncontested(inner) })
  claim never panics
  claim terminates

  contest = try closest_contest(count)

  // If both take the same votes, the fall would free seats, and the contest's holder might keep
  // its.
  if closest_fall(count) is some(fall) and fall.votes <= contest.votes {
    proof smaller_errors_are_harmless(count, contest, fall.votes - 1)
    proof fall_is_enough(count, fall)
    return :fall(fall)
  }

  proof smaller_errors_are_harmless(count, contest, contest.votes - 1)
  proof closest_is_enough(count, contest)
  :contest(contest)
}

fn closest_fall(count: Count) -> Fall? {
  claim if result is some(fall) { fall_of(count, fall.bloc) == fall }
  claim every bloc in 0..count.within.size {
    if fall_of(count, bloc) is some(own) { result is some(fall) and fall.votes <= own.votes }
  }

  var closest: Fall? = none
  for bloc in 0..count.within.size {
    invariant if closest is some(fall) { fall_of(count, fall.bloc) == fall }
    invariant every done in 0..bloc {
      if fall_of(count, done) is some(own) { closest is some(fall) and fall.votes <= own.votes }
    }

    fall = fall_of(count, bloc) else continue
    if closest is some(best) and best.votes <= fall.votes { continue }
    closest = fall
  }

  closest
}

// A bloc with no seat has none to lose, and moves no other's by missing the quorum.
fn fall_of(count: Count, bloc: Size) -> Fall? {
  require bloc < count.within.size

  (election, held) = (count.election, count.among.shares[bloc])
  if held.seats == 0 { return none }
  Fall { bloc, votes: try votes_to_miss(election.quorum, held.votes, election.total_votes()) }
}

fn closest_contest(count: Count) -> Contest? {
  claim is_no_closer(count, :among, result)
  claim every bloc in 0..count.within.size { is_no_closer(count, :within(bloc), result) }
  claim if result is some(contest) { is_closest(count, contest) }
  claim (result is none)
    == (is_uncontested(count.among) and every inner in count.within { is_uncontested(inner) })

  var closest = closer_of(none, count, :among)
  for bloc in 0..count.within.size {
    invariant is_no_closer(count, :among, closest)
    invariant every i in 0..bloc { is_no_closer(count, :within(i), closest) }
    invariant if closest is some(best) {
      is_closest(count, best) and (if best.round is :within(earlier) { earlier < bloc })
    }

    closest = closer_of(closest, count, :within(bloc))
  }

  closest
}

// A vote moves the quotient with the smaller divisor furthest. So the error is in extra votes for
// the rival if that's the rival's quotient, and otherwise in fewer votes for the holder.
pub fn Contest.is_rivals_gain(self, count: Count) -> Bool {
  require count.has(@round) and max(@holder, @rival) < count.split(@round).shares.size

  split = count.split(@round)
  split.shares[@rival].seats < split.shares[@holder].seats
}

// Whether the rival has the quorum to reach as well.
pub fn Contest.is_from_outside(self, count: Count) -> Bool {
  require count.has(@round) and @rival < count.split(@round).shares.size

  @round == :among and count.election.shuts_out(@rival)
}

pub spec fn is_upset(count: Count, upset: Upset) -> Bool {
  match upset {
    :contest(contest) => is_contest(count, contest)
    :fall(fall) => fall.bloc < count.within.size and count.among.shares[fall.bloc].seats > 0
  }
}

// The two compete in the same round, where the holder has a seat.
pub spec fn is_contest(count: Count, contest: Contest) -> Bool {
  count.has(contest.round) and are_rivals(count.split(contest.round), contest.holder, contest.rival)
}

pub spec fn are_rivals(split: Split, holder: Size, rival: Size) -> Bool {
  holder < split.shares.size
    and rival < split.shares.size
    and holder != rival
    and split.shares[holder].seats > 0
}

pub spec fn is_uncontested(split: Split) -> Bool {
  split.shares.size < 2 or every share in split.shares { share.seats == 0 }
}

// Every recount with the contest's error costs the holder a seat.
pub spec fn is_enough(count: Count, contest: Contest) -> Bool {
  require is_contest(count, contest)

  held = count.split(contest.round).shares[contest.holder]
  (contest.is_rivals_gain(count) or contest.votes <= held.votes) and every other: Count {
    if has_error(count, other, contest) {
      other.split(contest.round).shares[contest.holder].seats < held.seats
    }
  }
}

// Every recount without those votes shuts the bloc out, and leaves it no seat.
pub spec fn costs_every_seat(count: Count, fall: Fall) -> Bool {
  require fall.bloc < count.within.size

  fall.votes <= total(count.election.blocs[fall.bloc]) and every other: Count {
    if has_shifted_total(count.election, other.election, fall.bloc, -fall.votes) {
      other.election.shuts_out(fall.bloc) and other.among.shares[fall.bloc].seats == 0
    }
  }
}

// The second count differs just by the rival's extra votes, or by the holder's missing ones.
pub spec fn has_error(count: Count, other: Count, contest: Contest) -> Bool {
  require is_contest(count, contest)

  is_gain = contest.is_rivals_gain(count)
  at = if is_gain { contest.rival } else { contest.holder }
  change = if is_gain { contest.votes } else { -contest.votes }
  match contest.round {
    :among => has_shifted_total(count.election, other.election, at, change)
    :within(bloc) => has_shifted_total(count.election, other.election, bloc, change)
      and is_shifted(count.within[bloc], other.within[bloc], at, change)
  }
}

pub spec fn has_shifted_total(a: Election, b: Election, at: Size, change: Int) -> Bool {
  have_same_rules(a, b) and every i, bloc in a.blocs {
    total(b.blocs[i]) == total(bloc) + if i == at { change } else { 0 }
  }
}

pub spec fn have_same_rules(a: Election, b: Election) -> Bool {
  a.method == b.method
    and a.seats == b.seats
    and a.quorum == b.quorum
    and a.blocs.size == b.blocs.size
}

pub spec fn is_shifted(before: Split, after: Split, at: Size, change: Int) -> Bool {
  after.method == before.method
    and after.shares.size == before.shares.size
    and every i, share in before.shares {
      after.shares[i].votes == share.votes + if i == at { change } else { 0 }
    }
}

pub spec fn withstands(count: Count, error: Int) -> Bool {
  every other: Count {
    every at: Position {
      if count.election.has(at) and is_within(count.election, other.election, error) {
        other.seats(at) >= count.seats(at)
      }
    }
  }
}

// The second election has some votes, and differs from the first by no more than `error` of them.
pub spec fn is_within(a: Election, b: Election, error: Int) -> Bool {
  have_same_rules(a, b)
    and (every i in 0..a.blocs.size { a.blocs[i].size == b.blocs[i].size })
    and (any bloc in b.blocs { total(bloc) > 0 })
    and bloc_errors(a, b).sum() <= error
}

pub spec fn bloc_errors(a: Election, b: Election) -> List<Int> {
  range_list(0, min(a.blocs.size, b.blocs.size)).map(i => errors(a.blocs[i], b.blocs[i]).sum())
}

pub spec fn errors(a: Bloc, b: Bloc) -> List<Int> {
  range_list(0, min(a.size, b.size)).map(i => (a[i] - b[i]).abs())
}

// Returns this round's closest contest, unless the one that's known already is as close.
fn closer_of(known: Contest?, count: Count, round: Round) -> Contest? {
  proved require count.has(round) and if known is some(was) { was.round != round }
  claim is_no_closer(count, round, result)
  claim if known is some(was) { result is some(now) and now.votes <= was.votes }
  claim result == known or is_better_find(known, count, round, result)
  claim is_ahead_of_all(count, round, result)
  claim never panics
  claim terminates

  split = count.split(round)
  var closest = known
  for holder, held in split.shares {
    for rival in 0..split.shares.size {
      invariant every i in 0..holder {
        every j in 0..split.shares.size {
          is_covered(count, round, i, j, closest) and is_ahead(count, round, i, j, closest)
        }
      }

      invariant every j in 0..rival {
        is_covered(count, round, holder, j, closest) and is_ahead(count, round, holder, j, closest)
      }

      invariant closest == known or is_better_find(known, count, round, closest)

      if rival == holder or held.seats == 0 { continue }
      contest = Contest { round, holder, rival, votes: votes_between(count, round, holder, rival) }
      if closest is some(best) and not is_closer(count, contest, best) { continue }
      proof stays_the_narrowest(count, closest, contest)
      closest = contest
    }
  }

  closest
}

// Two contests can take the same whole number of votes, and yet only one of their seats would move.
// That's the one in the earlier round, or within a round, the one whose exact gap is smaller.
fn is_closer(count: Count, contest: Contest, best: Contest) -> Bool {
  proved require is_contest(count, contest)
  proved require best.round != contest.round or is_contest(count, best)

  if contest.votes != best.votes or contest.round != best.round {
    return contest.votes < best.votes
  }

  gap_between(count, contest.round, contest.holder, contest.rival)
    .is_below(gap_between(count, best.round, best.holder, best.rival))
}

// The most that votes times a divisor can be.
const max_product = max_lists * max_votes * (20 * max_seats + 10)

type Difference = Int where -max_product <= it <= max_product

// The votes that bring two quotients level, as an exact fraction.
data Gap { numerator: Difference, denominator: Tenths }

fn Gap.new(ahead: Quotient, behind: Quotient) -> Gap {
  Gap {
    numerator: ahead.votes * behind.divisor - behind.votes * ahead.divisor,
    denominator: max(ahead.divisor, behind.divisor),
  }
}

fn Gap.is_below(self, other: Gap) -> Bool {
  @numerator * other.denominator < other.numerator * @denominator
}

fn gap_between(count: Count, round: Round, holder: Size, rival: Size) -> Gap {
  proved require count.has(round) and are_rivals(count.split(round), holder, rival)

  Gap(last_won(count.split(round), holder), challenge(count, round, rival))
}

// A rival that's below the quorum has the smallest divisor. So its own extra votes are the quickest
// way both to the quorum and to the holder's quotient, and the same votes serve for both.
fn votes_between(count: Count, round: Round, holder: Size, rival: Size) -> Int {
  proved require count.has(round) and are_rivals(count.split(round), holder, rival)

  votes = distance(last_won(count.split(round), holder), challenge(count, round, rival))
  if round == :among { max(votes, shortfall_of(count.election, rival)) } else { votes }
}

fn shortfall_of(election: Election, bloc: Size) -> Int {
  proved require bloc < election.blocs.size

  shortfall(election.quorum, total(election.blocs[bloc]), election.total_votes())
}

fn last_won(split: Split, holder: Size) -> Quotient {
  proved require holder < split.shares.size and split.shares[holder].seats > 0

  split.method.quotient(split.shares[holder].votes, split.shares[holder].seats - 1)
}

// The rival's next quotient, or the first that it would have if it weren't below the quorum.
fn challenge(count: Count, round: Round, rival: Size) -> Quotient {
  proved require count.has(round) and rival < count.split(round).shares.size

  share = count.split(round).shares[rival]
  votes = if round == :among { total(count.election.blocs[rival]) } else { share.votes }
  count.election.method.quotient(votes, share.seats)
}

// The fewest whole votes that close the gap.
fn distance(ahead: Quotient, behind: Quotient) -> Int {
  gap = Gap(ahead, behind)
  gap.numerator.ceil_div(gap.denominator)
}
